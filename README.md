# The Dollhouse Plumber

This is a puzzle game about drains. You stack rooms into a dollhouse, and a tiny plumber threads their pipes through the walls and floors. The dolls tell you what they think of it. Then one of them loses her wedding ring down the sink, and you follow it to the trap.

It's a page of HTML and SVG, written in Stet. Stet's pages are experimental, and this one has been tried only in Chromium.

    stet run --watch    # serves the page, and needs Node 22.15 or later
    stet prove
    stet test           # some of the tests need Chromium
    stet release        # writes the site to site/dist

## A first game

On a first visit, you find a house of five rooms with a bill of **100¢**. Winnie and Posy hear gurgling in bed, and Ottilie objects to a second downpipe.

1. Press **Refit**, choose **Bedroom**, and pick Posy's bedroom, at the right of the ground floor. It's mirrored, which moves her bed away from the pipe. The bill is **105¢**.
2. Choose **Kitchen**, press **Flip**, and pick Clara's bathroom, upstairs on the right. The pipe from her bath runs dry, and all five dolls now admire the house. The bill is **110¢**.
3. Press **Lose a ring**. The view follows Clara's ring down the pipes, until the page says "Clara's ring is safe in the trap."
4. Press **Open the trap**, and she has it back. The bill is still **110¢**.

From there, press Refit again to build on, or take a commission under **Jobs**. **Help** has the prices and the keys.

## The rules

### Rooms and doorways

- A room goes on an empty plot, on the ground or on another room. Plots are named from 1A, at the bottom left, to 4E. **Flip** mirrors the room in hand, which moves its bed or its drains.
- Neighboring rooms get a doorway, unless a pipe was in that wall first, wet or dry. **Brick up** closes a doorway, so that the plumber can use the wall.
- **Knock through** opens a bricked wall between two rooms, at once and for nothing, and changes no room or pipe. It's then a doorway like any other. A wall with a pipe in it, wet or dry, can't be knocked through, even if a doll goes on complaining of it.
- **Refit** makes a built room the chosen kind, facing as Flip says, or mirrors one that's already of that kind. Its doll stays, and so does every doorway, brick and pipe. It costs 5¢ plus any new pipe.

### Pipes

- Pipes always slope and never cross a doorway, so a floor carries one for just a room and a half. A fixture that can't reach a solid wall is out of order until it has a way down.
- The plumber takes the fixtures in turn, dearest first. He lays the cheapest run for each, which may join an old pipe, though the whole house might have been plumbed for less. A new fixture uses any open pipe top that it stands over.
- No move shifts a pipe, takes one out or gives a refund. **Undo** rebuilds the house without its last move, and so without that move's pipes or fee. **Start over** asks first, and then takes the whole house down.
- A pipe runs dry when no fixture drains through it. It's drawn dull, with a cap on each unused top. When the plumber joins it, it's wet again from that joint down.

### Dolls

- A doll complains if one of her fixtures doesn't drain, or if there's a wet pipe behind her headboard or under her upstairs bed.
- A doll in a parlor complains of a missing doorway, whether a pipe or your bricks kept it out, and of a second downpipe. Downpipes are the wet pipes in walls, counted on the storey that has most.
- Everyone admires a house that has two sinks or more, one downpipe at most, and no complaints.

### Rings

- Pick a working sink to lose its doll's ring, unless Refit is on, when that refits her room. **Lose a ring** takes the highest working sink, and the first built of two on one storey.
- The ring goes down wet pipe to the trap, and opening the trap gives it back. Until then, you can't change the house or the job. Her cry comes first in Overheard, though her opinion of the plumbing stays as it was.
- The view follows the ring, unless your device asks for less motion. A chase goes on behind a dialog.

### Commissions

- Each of the six commissions fixes the shape, the stock of rooms and the client's wishes. A refit or a knock through can finish it too, and a refit can spoil it. **Next job** opens the first in the book that isn't done.
- A refit to another kind takes a room from the stock and puts the old one back, while mirroring needs none. Its fee counts toward the budget and the best bill.
- A client who wishes for "A doorway between all neighbors" judges a missing one as a parlor's doll does.
- A finished commission has a housewarming, at which somebody loses a ring. That waits while this tab has a dialog open, and starts afresh when it closes. Undo, another job or a yes to Start over calls it off, and the best bill is kept.

### Tools and keys

- The tool in hand offers the plots, rooms or walls where it can be used. A quote gives the whole price, and how many of the room's fixtures wouldn't drain.
- Pointing at an offer previews its room or doorway, and any new route. After a refit, the preview of mirroring that room waits until you point at it afresh.
- Brick up and Knock through stay on until you pick a room or another tool. Refit stays on until you press it again or pick one of those two. A change of job ends all three, so a job opens ready to build.
- When there's nothing to knock through, the hint says why, and says to pick a room if one could still be built.
- A hint goes under the picture. Once a commission's rooms are all in, its verdict goes there, the hints for Refit and Knock through move to the tray, and Brick up has none.
- One press of a key does one thing, however long it's held. That goes for every shortcut, and for Enter or Space on a plot, room, wall, sink or tool. Separate presses all count, however quick, and Tab and the keys that scroll still repeat.
- For one second after Try again or Start over opens its question, a tap or click where that button was is no answer. Any other answer counts at once.

### Saves and links

- Houses are kept in the browser. A ring that's in the pipes at a reload is found in the trap.
- A saved move that can't be read or made is skipped, and the rest are made in order. A notice says so, and stays until it's dismissed, since the next move saves the house as it's shown. A save that can't be read at all gets a notice too.
- **Share** copies a link that lists the house's moves, as in `?house=k1Bl-p1Cr-x1B`. That builds a kitchen on 1B and a flipped parlor on 1C, and bricks up 1B's right-hand wall. `d1B` would knock that through, and `rk1Cr` would refit 1C as a flipped kitchen.
- A link opens exactly the house that it describes, or changes nothing. It's refused with a notice if it's empty, or has a move that can't be read or made, such as a refit that changes nothing or is on an empty plot.
- One friend's house is kept, so a link replaces the last. It asks first, unless it has all of that house's moves in the same order, and a no takes you back to the job that was open. If a ring is lost in that house, give it back and open the link again.
- If another tab changes the house while Start over or a link is asking, a yes takes nothing down, and a notice says so.

### The screen

- In every window at least 390 pixels wide, the house is drawn at least as large as it is at 390 by 800, whatever else is showing. The page may scroll, but never sideways, and the whole picture fits at once if the window is 360 high or more.
- In those windows, with the whole house in view, prices and warnings are 11 pixels or more, whole, and clear of each other and of any doll's bubble. No banner covers a room, a pipe, the trap, the plumber or the sewer.
- On a phone, or wherever else the house is small, quotes are drawn larger, on two lines if need be. A doll's words then go in a caption above the picture, beside her face, and a small bubble marks her unless a quote needs its place. At 390 by 800, speech is 11 pixels or more too.
- From 320 pixels wide up, every dialog fits the screen's width, and every label and badge is whole and inside its card or button.

## Limits

- **There's no redo.** Nothing brings back what Undo, Start over or a link took down.
- **A save that's cut short loses every house and best bill.** There's a notice, but the page offers no way back. The old text stays in the browser as `dollhouse.unread`.
- **A link that's cut off between moves opens as a smaller house,** with no warning. One that ends in part of a move, or in a dash, is refused.
- **Tabs share one open job,** so a link that opens in a new tab takes the others to the friend's house too.
- **A second tab shows a lost ring in the trap,** while the first is still following it.
- **Two saves at the same instant may lose a move.** Both tabs then show the other's.
- **A quick second tap may be dropped even just outside its button.** Stet itself drops one that comes within half a second and a finger's width of the first.
- **A house is rebuilt from all its moves.** With a thousand refits in a house of twenty bathrooms, Undo took 3 seconds and opening the link took 7. A thousand moves of bricking up and knocking through open about as slowly.
- **In a short window, you scroll between the picture and the tray.**
- **Some words shrink with the picture.** The plots' names and the signs do, and so do the quotes in a window under 390 pixels wide. A doll's full bubble can be as small as 8 pixels before the caption takes over.

## What's proved, and what's only tested

The proofs hold for every house that can be built, and follow it from move to move. Their files are in site/src/rules, unless they have a path.

| Subject | Proved | Only tested |
|-|-|-|
| **Drains** (`House`, `is_working` and `way_down` in house.stet) | Every working fixture drains by connected pipes to the trap, which stands on the sewer. Each length is lower than the last, and none is in a doorway. No move shifts or removes a pipe. | The measurements, which the proofs take as given, are right: where pipes fit, where a toilet and a bath drain, and what each length costs. |
| **The plumber** (`make` in house.stet and household.stet, and plumber.stet) | He lays pipe only from a fixture's drain. Each run is the cheapest at that moment, and stops at the first plumbing that it meets. A fixture is out of order only if no run could reach the trap. | He takes the dearest first. The bill and the quotes are the sum of the pipes and fees. |
| **Rooms** (`is_carpentry` in house.stet, and `can_build_on` in shell.stet) | No room floats, and the check of a plot is right. A new room gets a doorway to each neighbor unless that wall has a pipe, and only bricking up closes one. A refit changes just its own room, and no doorway. | Building goes by that check. The game allows each room, bricking up and refit that it should. |
| **Knocking through** (`allows` and `make` in house.stet, and household.stet) | It's allowed exactly when the wall has a room on each side, and no doorway or pipe. It opens just that wall, and changes no room, pipe or bill. | The page offers those walls, and opens the one that's picked. |
| **Dry pipe** (`wet_pipes` in house.stet, and opinions.stet) | A pipe is wet exactly when it's on the way down from a fixture's drain. Downpipes counts only wet pipes in walls, and is right about none, one or more. | The exact count is right. A house with no refit has no dry pipe. |
| **Dolls** (opinions.stet) | A doll complains if a fixture of hers doesn't drain, and of gurgling exactly when the rule says. Nobody admires a house with either fault, or complains of a second downpipe unless one storey has two wet ones. | She names the right fixture, and the rest of her opinion follows the rules. |
| **Rings** (household.stet, `sink` in rooms.stet, and site/src/picture/chase.stet) | A ring is in exactly one place: on its finger, in a wet pipe or in the trap. It goes in at its doll's working sink, moves only to the lower end of its pipe, and is recovered only from the trap, all without changing the house. Skip to the trap always gets it there. No refit is made while it's lost. | A chase that's left to play out reaches the trap, with the ring drawn in its pipe on every frame. Other moves wait for it too, which site/src/game.stet checks on every move. |
| **Commissions** (`progress` in jobs.stet) | One is finished exactly when it has enough rooms and meets every wish. "Everything drains" and "No gurgling near a bed" mean what they say. | So do the other wishes, including the budget. Each commission keeps to its plots and its stock, and can be finished. |
| **Saving** (site/src/saved.stet and site/src/app.stet) | Saving never drops a lost ring, changes the house that it's in, or raises a best bill. A ring leaves the save only when the trap is opened, or when the page finds no working sink for it. | The page saves each dropped ring, names the right job, tells a damaged save from a sound one, and never replaces the save as a whole. No move is left out without a notice. |
| **Taking a house down** (site/src/app.stet) | `clear_site` is called only to undo a move, to load the save, or after the player has said yes to a question. | Rooms vanish in no other way, and a yes goes to the house that was asked about. The house that's built by a reload, Undo, Start over, a link, a change of job or another tab's save has the right rooms, pipes and lost ring. |
| **Links** (plans.stet) | A link is accepted only if it has at least one move, and nothing but moves. | It opens exactly the house that it describes, or changes nothing. |
| **The screen** (frame.stet and layout.stet in site/src/picture) | The height that's set aside for the picture is 328 pixels or more in a window at least 390 wide, and fits a window that's 360 high or more. A lower level is drawn lower. | The page is laid out by that height, and keeps the other rules for the screen. |
| **The rest of the page** | Nothing is proved. | All else that it shows and does follows the rules above, including the housewarming, the tools, held keys and second taps. |

The proofs don't rule out a crash, since a range or an index that the compiler can't prove is checked as the page runs. Those in site/src/app.stet also rest on Stet's experimental model of a page.

The tests work in three ways:

- A separate, plain model (model.tests) works out its own rooms, doorways, drains and prices from the moves. It's compared with generated houses of every height, with and without refits and knocking through, and says which moves of a spoiled save or link can be made.
- Page tests play the game, some in two tabs at once, and app.tests plays the first game above. After every event, a `tested claim` in saving.stet checks that the page and the save agree on the lost ring, and one in game.stet that it's being followed.
- The tests in site/src/layout measure the page in Chromium, with the fonts that it has. They try the house and its quotes in windows from 390 by 200 to 2,560 by 1,300, the banners on nine sizes of screen, and the dialogs and labels at fourteen widths from 320 up.

## The code

- site/src/rules has the rules, with no vars or views.
- site/src/picture has the drawings, and the motion of the plumber, the ring and the camera.
- site/src/game.stet has the state, and the files beside it are the parts of the page. Their tests share the helpers in steps.tests, and the houses in rules/samples.tests.

It uses Stet's look, icons, dialog, toasts and shortcuts. It leaves out three parts that might have fit:

- extra/undo isn't needed, since each house is saved as its list of moves, and dropping the last one works after a reload too.
- extra/zoomable doesn't suit, since the page aims the camera, at a picture that grows and has no edges.
- widgets/tooltips isn't used, since quotes are drawn in the picture, where a touch screen shows them too.
