# The Dollhouse Plumber

Stack rooms into a dollhouse, and a tiny plumber threads their drains through the walls and floors. The dolls tell you what they think of it. Then one of them loses her wedding ring down the sink, and the view follows it to the trap.

It's a page of HTML and SVG, written in Stet. Stet's pages are experimental, and this one has been tried only in Chromium.

    stet run --watch    # serves the page, and needs Node 22.15 or later
    stet prove
    stet test           # a few of the tests need Chromium
    stet release        # writes the site to site/dist

## How to play

- **Pick a room, then a plot.** Each plot shows the plumber's price and warns of any fixture that won't drain, and pointing at it shows his route. **Flip** mirrors the room, which moves its bed or its drains.
- **Mind the doorways.** Neighboring rooms get one, unless a pipe was in that wall first. Pipes always slope, so a floor carries one for just a room and a half. A fixture that can't reach a solid wall is out of order until you **Brick up** a way down for it. Parlors, and clients who wish for "A doorway between all neighbors", mind a missing one whether a pipe took the wall first or you bricked it up.
- **Knock through** a bricked wall to open its doorway again. While it's on, bricked walls between neighbors are offered in place of plots, and pointing at one shows its doorway. Picking it opens that at once, for nothing, and changes no room or pipe. It's then a doorway like any other, which can finish a commission or be bricked up again. **A wall with a pipe in it, wet or dry, can't be knocked through,** since no pipe may cross a doorway and none is ever moved. Like Brick up, the tool stays on until you pick a room or another tool, or the job changes. When there's nothing to knock through, its hint says why, and says to pick a room if one could still be built.
- **Listen to the dolls.** They hear a wet pipe behind the headboard or under an upstairs bed. Those in parlors dislike a missing doorway, and a second downpipe. (Downpipes are the wet pipes in walls, counted on the storey that has most.) Everyone admires a house with two sinks or more, one downpipe at most, and no complaints.
- **Refit a room** to answer a complaint. While **Refit** is on, built rooms are offered in place of plots, and picking one makes it the chosen kind, facing as Flip says. One that's already of that kind is mirrored instead. Its doll stays, and so does every doorway, brick and pipe. A new fixture uses any open pipe top that it stands over, and the plumber connects the others as he would in a new room. Each refit costs 5¢ plus any new pipe, and nothing is refunded, except by Undo. A room's quote gives that whole price, and how many of its fixtures then wouldn't drain. Pointing at it shows the room as it would be, and any new route. (After a pick, the preview of mirroring it waits until you point at it afresh.) Refit stays on until you press it again, pick Brick up or Knock through, or change jobs. Until then, picking a sink refits its room and loses no ring.
- **Old pipe runs dry** when no fixture drains through it. It's drawn dull, with a cap on each unused top. It doesn't gurgle, isn't counted as a downpipe and never takes a ring, but it still keeps a doorway out of its wall. The plumber joins it as he would any pipe, and from that joint down it's wet again.
- **Lose a ring,** with the button or by picking a working sink, and open the trap to give it back. Building, refits, knocking through and changing jobs wait until you have. Meanwhile its doll's cry comes first in Overheard, though her opinion of the plumbing stays as it was. If your device asks for less motion, the view stays on the whole house.
- **Take a job.** Six commissions fix the shape, the rooms and the client's wishes. Any change of job ends Refit, Brick up and Knock through, so a job that has just opened offers a plot for any room that's left to build. A refit to another kind takes a room from the stock and puts the old one back, while mirroring needs none. Its fee counts toward the budget and the best bill, and it can finish a commission or spoil it. Somebody loses a ring at each housewarming. That waits while this tab has a dialog open, and starts afresh when it closes. Undo, another job or a yes to Start over calls it off, and the best bill is kept. A chase that has begun goes on behind a dialog.

In every window at least 390 pixels wide, with any tool, hint or verdict showing, the house is drawn at least as large as it is at 390 by 800. The page scrolls if it has to, but never sideways, and the whole picture fits on the screen at once if the window is 360 high or more. With the whole house in view, its prices and warnings are 11 pixels or more, whole, and clear of each other and of any doll's bubble, and no banner covers a room, a pipe, the trap, the plumber or the sewer.

On a phone, or wherever else the house is small, quotes are drawn larger, on two lines if need be, and a doll's words go in a caption above the picture while a small bubble marks her. At 390 by 800, speech is 11 pixels or more too. The hints for Refit and Knock through are banners too, but go in the tray once a commission's rooms are all in, to leave room for the verdict.

From 320 pixels wide up, every dialog fits the screen's width, and every label and badge is whole and inside its card or button.

**Help** has the prices and the keys. One press of a key does one thing, however long it's held, and so makes or undoes one move at most. That goes for every shortcut, and for Enter or Space on a plot, room, wall, sink or tool. Separate presses all count, however quick, and Tab and the keys that scroll still repeat.

Houses are kept in the browser, and **Share** copies a link to one. If a saved move can't be read or can't be made, it's skipped and the rest are made in order. A notice says so, and stays until it's dismissed, since the next move saves the house as it's shown. A save that can't be read at all gets a notice too. A ring that's in the pipes at a reload is found in the trap.

A link opens exactly the house that it describes, or changes nothing. One that's empty, or has a move that can't be read or made, is refused with a notice. A refit is written as `r` and then the room, so `rk2Cr` refits 2C as a flipped kitchen. It can't be made on an empty plot, or if it changes nothing. `d1B` knocks through the right-hand wall of 1B, which needs a room on each side, and neither a doorway nor a pipe in it. Any other link replaces the last friend's house that you visited, and asks first unless it has all of that house's moves, in the same order. A no takes you back to the job that was open. If a ring is lost in the last friend's house, give it back and open the link again. If another tab changes the house while Start over or a link is asking, a yes takes nothing down, and a notice says so.

## Limits

- **Tabs share one open job,** so a link that opens in a new tab takes the others to the friend's house too.
- **A second tab shows a lost ring in the trap,** while the first is still following it.
- **Two saves at the same instant may lose a move.** Both tabs then show the other's.
- **A save that's cut short loses every house and best bill.** There's a notice, but the page offers no way back. The next save copies the old text to `dollhouse.unread` in the browser's storage.
- **There's no redo.** Nothing brings back what Undo, Start over or a link took down.
- **A second tap is ignored for just one second.** For the first second after Try again or Start over opens its question, a tap or click where that button was is no answer, and the question stays open. After that it counts. Any other answer counts at once, except that Stet itself drops a tap that comes within half a second and a finger's width of the first, even just outside the button.
- **Bricks with a pipe behind them stay,** though a doll may go on complaining of them. Only Undo or Start over takes a pipe out.
- **One friend's house is kept.**
- **A link that's cut off between moves opens as a smaller house,** with no warning, since it's a sound one. One that ends in part of a move, or in a dash, is refused.
- **The small bubble that marks the speaker is left out where a quote needs its place,** as a refit's warning does. The caption still shows her face.
- **A house is rebuilt from all its moves,** however many there are. With a thousand refits, in a house of twenty bathrooms, Undo took 3 seconds and opening the link took 7. A thousand moves of bricking up and knocking through open about as slowly.
- **In a short window, the tray is below the picture,** so you scroll between them.
- **The plots' names and the signs shrink with the picture,** and so do the quotes in a window under 390 pixels wide. A doll's full bubble can be as small as 8 pixels before the caption takes over.

## The rules that it keeps

These are proved for every house that can be built, except where a row says otherwise. The files are in site/src/rules, unless they have a path.

| Rule | Where |
|-|-|
| Every working fixture drains by connected pipes to the trap, which stands on the sewer. Each length is lower than the last, and none is in a doorway. | house.stet, `House`, `is_working` and `way_down` |
| No room floats. A new room gets a doorway to each neighbor, unless that wall has a pipe. Only bricking it up closes one. | house.stet, `House` and `is_carpentry` |
| A room can go on any empty plot that's on the ground or on another room. The check of a plot is proved, but it's only tested that building goes by that check. | shell.stet, `can_build_on` |
| A fixture is left out of order only if no run of pipe could reach the trap from it. | `make`, in house.stet and household.stet |
| The plumber lays pipe only from a fixture's drain. Each run is the cheapest that he could lay at that moment, and stops at the first plumbing that it meets. | the same, by `is_plumbing` and plumber.stet |
| No move shifts or removes a pipe that's already there. | house.stet, `House` |
| A refit changes just the room on its plot, and no doorway. The rules above hold for it as for any move. | `is_carpentry` and `make`, in house.stet and household.stet |
| A wall can be knocked through exactly when it has a room on each side, and no doorway or pipe in it. That opens just that wall, and changes no room. | `allows`, `is_carpentry` and `make`, in house.stet |
| Knocking through never changes the bill, or any pipe. | `make`, in household.stet |
| A pipe is wet exactly when it's on the way down from some fixture's drain. | house.stet, `wet_pipes` |
| A lost ring is never in a dry pipe, and no refit is made while one is lost. | household.stet |
| The Downpipes figure counts only wet pipes in walls, and is right about whether there are none, one or more. No doll complains of a second downpipe unless one storey has two wet ones. | opinions.stet |
| A ring is in exactly one place: on its doll's finger, in a pipe that exists, or in the trap. It goes in at her own working sink, moves only to the lower end of the pipe that it's in, and is recovered only from the trap. | household.stet, and `sink` in rooms.stet |
| Dropping, rolling or recovering a ring leaves the house as it was. | household.stet |
| A lost ring always reaches the trap. That's proved for Skip to the trap, and only tested for a chase that's left to play out. | site/src/picture/chase.stet |
| A doll complains if one of her fixtures doesn't drain. It's only tested that she names the right one. | opinions.stet |
| A doll complains of gurgling exactly when there's a wet pipe in the wall behind her bed, or at any depth in the floor under an upstairs bed. Nobody admires a house that has such gurgling, or a fixture that doesn't drain. | opinions.stet |
| A commission is finished exactly when it has enough rooms and meets every wish. Two wishes are proved to mean what they say: "Everything drains" and "No gurgling near a bed". The rest, including the budget, are only tested. | jobs.stet, `progress` |
| Saving never drops a lost ring, changes the house that it's in, or raises a best bill. A ring leaves the save only when the trap is opened, or when the page finds no working sink that it could have gone down. | site/src/saved.stet and site/src/app.stet |
| A house is rebuilt only to undo a move, to load the save, or after the player has said yes to a question. | site/src/app.stet |
| A link is accepted only if it has at least one move, and nothing but moves. | plans.stet |
| The height that's set aside for the picture is 328 pixels or more in any window at least 390 wide, and is no more than the window's if that's 360 high or more. That the page is laid out by it, and the size of the words, are only tested. | site/src/picture/frame.stet |
| A lower level is drawn lower. | site/src/picture/layout.stet |

"Cheapest" is about one run, and not the whole house. The plumber takes a room's fixtures in turn, dearest first, and shares a pipe when that's the cheapest way. Undo is the player's: it rebuilds the house without its last move, and so without that move's pipes or fee.

### Where the proofs stop

- **They take the measurements as given:** where the walls and floors are and leave room for a pipe, where a toilet and a bath drain, and what each length costs.
- **They don't add up the money.** It's only tested that the bill and the quotes are the sum of the pipes and fees.
- **They say what a move does once it's allowed.** It's only tested that the game allows each room, bricking up and refit that it should.
- **They follow one house from move to move.** A reload, Undo, Start over, a link, a change of job or another tab's save builds a new one, in site/src/game.stet. It's only tested that this has the right rooms, pipes and lost ring, that a yes goes to the house that was asked about, and that rooms vanish in no other way.
- **They cover only part of saving.** It's only tested that the page saves each dropped ring, names the right job, tells a damaged save from a sound one, and never replaces the save as a whole. The rules that site/src/app.stet proves also rest on Stet's experimental model of a page.
- **They don't rule out a crash.** A range or an index that the compiler can't prove is checked as the page runs.
- **Only a refit is proved to wait for a lost ring.** For building, bricking up and knocking through, site/src/game.stet checks that on every move.

### What's only tested

- A separate, plain model (model.tests) works out its own rooms, doorways, drains and prices from the moves, on generated houses of every height, with and without refits and knocking through. It checks the measurements, which refits can be made, the order of the runs, the bill with its fees, the quotes and their words, the exact count of downpipes, every doll's opinion, and that a house with no refit has no dry pipe.
- What the clients' other wishes mean, that a commission keeps to its plots and its stock, refits included, and that every commission can be finished.
- That a ring is drawn in the pipe that it's in, on every frame until it reaches the trap, from each sink of generated houses.
- That a housewarming never loses its ring while a dialog is open in that tab, for each dialog and at three moments.
- That a link opens exactly the house that it describes or changes nothing, and that no move is left out of a saved house without a notice. The plain model says which moves of a spoiled plan can be made.
- In Chromium, with the fonts that it has: that the house and its quotes are large enough, whole and clear of each other with each tool, in chosen and random windows from 390 by 200 to 2,560 by 1,300, that speech is too at 390 by 800, that no bubble touches a quote, that no banner covers the house or its plumbing on nine sizes of screen, and that dialogs, labels and badges fit at fourteen widths from 320 up.
- That holding a key does just what pressing it does, for every shortcut, and for Enter and Space on each kind of control.
- That a second tap or click doesn't answer the question of Try again or Start over within a second, and that other answers do.
- That every job opens with its plots on offer, whichever tool was in hand and whichever tab opened it.
- That two tabs, links and reloads keep each house and its ring. Two `tested claim`s in game.stet also check, after every event of every page test, that the page and the save agree on the lost ring, and that it's being followed.
- All else that the page shows and does: the figures and remarks, that the pipes and doorways drawn are those built, that just the dry ones are dull and capped, which refit a pick makes, which walls are offered and which one a pick opens, that a ring is drawn once with the camera following, Undo, saving, links and keys.

## The code

- site/src/rules has the rules, with no vars or views.
- site/src/picture has the drawings, and the motion of the plumber, the ring and the camera.
- site/src/game.stet has the state, and the files beside it are the parts of the page.

It uses Stet's look, icons, dialog, toasts and shortcuts. It leaves out three parts that might have fit:

- extra/undo, since each house is saved as its list of moves, and dropping the last one works after a reload too.
- extra/zoomable, since the page aims the camera, at a picture that grows and has no edges.
- widgets/tooltips, since quotes are drawn in the picture, where a touch screen shows them too.
