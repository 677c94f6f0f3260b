# The Dollhouse Plumber

Stack rooms into a dollhouse, and a tiny plumber threads their drains through the walls and floors. The dolls tell you what they think of it. Then one of them loses her wedding ring down the sink, and the view follows it to the trap.

It's a page of HTML and SVG, written in Stet. Stet's pages are experimental, and this one has been tried only in Chromium.

    stet run --watch    # serves the page, and needs Node 22.15 or later
    stet prove
    stet test           # a few of the tests need Chromium
    stet release        # writes the site to site/dist

## How to play

- **Pick a room, then a plot.** Each plot shows the plumber's price, and pointing at it shows his route. **Flip** mirrors the room, which moves its bed or its drains.
- **Mind the doorways.** Neighboring rooms get one, unless a pipe was in that wall first. Pipes always slope, so a floor carries one for just a room and a half. A fixture that can't reach a solid wall is out of order until you **Brick up** a way down for it.
- **Listen to the dolls.** They hear a pipe behind the headboard or under an upstairs bed. Those in parlors dislike bricked-up doorways, and a second downpipe. (Downpipes are the pipes in walls, counted on the storey that has most.) Everyone admires a house with two sinks or more, one downpipe at most, and no complaints.
- **Lose a ring,** with the button or by picking a working sink, and open the trap to give it back. Building waits until you have.
- **Take a job.** Six commissions fix the shape, the rooms and the client's wishes. Somebody loses a ring at each housewarming.

**Help** has the prices and the keys. Houses are kept in the browser, and **Share** copies a link to one. A ring that's in the pipes at a reload is found in the trap.

## The rules that it keeps

These are proved, for every house that can be built. The files are in site/src/rules.

| Rule | Where |
|-|-|
| Every working fixture drains by connected pipes to the trap, which stands on the sewer. Each length is lower than the last, and none is in a doorway. | house.stet, `House` and `way_down` |
| A fixture is left out of order only if no run could reach the trap from it. | house.stet, `make` |
| When the plumber connects a fixture, he lays a run that no allowed run undercuts, and nothing else. It stops at the first plumbing that it meets. | plumber.stet, and `plumb` in house.stet |
| Adding a room or bricking up a doorway leaves every existing pipe as it was. | house.stet, `make` |
| A ring is in exactly one place: on its doll's finger, in a pipe that exists, or in the trap. It goes in at a working drain, moves only to the lower end of the pipe that it's in, and is recovered only from the trap. | household.stet |
| A doll whose fixture doesn't drain complains of it. One complains of gurgling behind her bed exactly when that wall has a pipe. | opinions.stet |

It's also proved that a lower level is drawn lower (site/src/picture/layout.stet).

"Cheapest" is about one run, and not the whole house. The plumber takes a room's fixtures in turn, dearest first, and shares a pipe when that's the cheapest way. Undo is the player's: it rebuilds the house without its last move, and so without that move's pipes.

These are only tested:

- Where the walls and floors leave room for a pipe, and what each length costs. The proofs take both as given. A separate, plain model checks them on generated houses. It also checks the bill, and that a move adds no pipe but the plumber's runs.
- Where doorways are cut and drains are put, the dolls' other opinions, the clients' wishes, and that every commission can be finished.
- All that the page shows and does: the quotes and figures, that the pipes drawn are those laid, that a ring is drawn once and stays on its pipes with the camera following, Undo, saving, links and keys.

## The code

- site/src/rules has the rules, with no vars or views.
- site/src/picture has the drawings, and the motion of the plumber, the ring and the camera.
- site/src/game.stet has the state, and the files beside it are the parts of the page.

It uses Stet's look, icons, dialog, toasts and shortcuts. It leaves out three parts that might have fit:

- extra/undo, since each house is saved as its list of moves, and dropping the last one works after a reload too.
- extra/zoomable, since the page aims the camera, at a picture that grows and has no edges.
- widgets/tooltips, since quotes are drawn in the picture, where a touch screen shows them too.
