# Reviews

## 2027-01-08, at 2b5c3d4

One bug, in the layout. No wrong bill, pipe, doorway or ring was found.

### Bug: on a large phone held sideways, the house shrinks until it can't be played

**Input.** Use a touch screen of 915 by 412. In The Narrow Townhouse, build a kitchen on 1D and a parlor on 1E, press Flip, and build bathrooms on 2D and 3D. Brick up the doorway between 1D and 1E, build bedrooms on 2E and 3E, and press Knock through. This is case 3 of the Knock through ticket.

**Right answer.** The house is large enough to see the offered wall and pick it with a finger, even if the page then has to scroll. The ticket says that the tool works by touch, and README.md's limits allow only for the picture's words to be small.

**What it did.** The whole picture is 34 pixels high, and the page doesn't scroll. The offered wall is 3 by 5 pixels, and can't be made out. A scripted tap on its exact middle does open it. A slightly narrower screen is fine:

| Screen | Picture's height | A room | The offered wall |
|-|-|-|-|
| 896 by 414 | 282 | 74 by 44 | 23 by 38 |
| 897 by 414 | 36 | 10 by 6 | 3 by 5 |
| 915 by 412 | 34 | 9 by 5 | 3 by 5 |
| 915 by 360 | 20 | 5 by 3 | 2 by 3 |
| 932 by 430 | 74 | 20 by 12 | 6 by 10 |

It doesn't take a commission, or that tool. On a first visit at 915 by 360, the picture is 129 pixels high and the prices are 3.

### Known gaps that could hurt, for the owner to decide

README.md names each of these, and each did as it says.

- **Bricks with a pipe in them can't be knocked through,** though the ticket makes no such exception. In `?house=p1Cl-k2Cl-p1Bl-rp2Cl` the pipe is dry and nothing drains, yet Mabel and Ottilie complain until the moves are undone. A first visit's bathroom on 1A makes such a wall too.
- **Undo has no redo, and repeats while its key is held.** Eight repeats of Ctrl+Z, a third of a second's worth, emptied the first house and saved that. Start over asks before it does the same.
- **A save that's cut short loses every house and best bill.** There's a notice, but the page offers no way back. The old text stays in the browser as `dollhouse.unread`.
- **A link that's cut between moves opens as a smaller house,** with no warning.
- **Two tabs that save at the same instant lose a move,** with no notice. That happened in 9 of 10 scripted tries, but one person could hardly do it.
- **On a phone held sideways, the prices can't be read,** even where the layout holds. At 896 by 414 they're 6 pixels high.

### What was tried

All of it was on the built site, in Chromium, with emulated screens and touch.

- About 1,200 random steps in two tabs, by mouse, keys and touch, on screens from 320 to 1,920 pixels wide: building, refits, bricks, knocking through, Undo, reloads and lost rings. Both tabs agreed with a separately written model on the figures, the count of doorways and who complains, and so did the quotes and the walls on offer.
- All six commissions in turn, with their housewarmings.
- Double clicks, shortcuts behind dialogs, and the Back button after another tab's move. A double click in Refit refits a room and then mirrors it, for two fees, as the rules say.
- Odd and impossible links, a yes and a no to replacing a friend's house, damaged saves, and storage that's full or blocked.
- Twenty bathrooms and 1,000 more moves, which opened in under 3 seconds and took under 1 to undo.
- Six slips in a scratch copy, with which every claim was still proved: no building in column E, no bricking up on the second storey, a bill 7¢ too high, a budget 50¢ too loose, a doll who names the wrong fixture, and a ring whose animation never rolls. They're gaps in the claims, and not bugs in the program.

## 2027-01-08, at a6f137f

A second review, of what the first didn't try. It found one small bug, and that the first review's bug reaches laptops too. No wrong pipe, bill, wish or ring was found, and no lost save.

### The bug above, on a laptop: zooming in shrinks the house

**Input.** In a window with 1366 by 625 pixels for the page, open `?house=p1Cr-p2Cl-b1Dl-w2Dr-b3Cl-k4Cr-w3Dr-b1Bl-k1El-p2Br-w2El-b3Bl-b1Ar-b2Ar`, press Refit, and zoom in to read the prices. That house finishes The Grand Hotel.

**Right answer.** The house and its prices grow, or at least stay as they were, even if the page then has to scroll. A player needs the prices to keep to a budget.

**What it did.** They shrank, and the page didn't scroll until 175%. It's worse in the commission itself, where the verdict shows too. These are the screen's own pixels:

| Zoom | Picture's height | Prices | Picture, in the commission | Prices, in the commission |
|-|-|-|-|-|
| 100% | 442 | 7.3 | 386 | 6.4 |
| 125% | 294 | 4.8 | 225 | 3.7 |
| 150% | 228 | 3.8 | 145 | 2.4 |
| 175% | 424 | 7.0 | 424 | 7.1 |

### Small bug: on the narrowest phones, the order book cuts off the best bills

**Input.** Use a touch screen of 320 by 568. In Honeymoon Cottage, build a parlor on 1C and a bathroom on 2C, press Flip, and build a kitchen on 1B and a bedroom on 2B. Press Jobs.

**Right answer.** "Done for 43¢" is whole, and the book fits the screen, as it did before the job was finished. The project's tests use this size of screen.

**What it did.** The book is 28 pixels too wide, and has to be scrolled sideways. The badge is cut off in the 3 of "43", and every job's card loses its right edge. At 360 wide it fits.

### For the owner to decide

- **Knock through stays on in the next job, which then seems to have no ground floor.** Play case 3 of the ticket with the cottage done, open the trap, and press Next job. The Attic Bakery shows three plots in mid-air, and none can be picked. The hint says only that there's nothing to knock through, and pressing the tool again leaves it on. Picking a room brings the plots back. README.md says that the tool stays on, but Refit ends with its job, and Brick up's hint says how to go on.
- **A tall house's prices are hard to read on a small laptop, even with no zoom,** as the table's first row shows. README.md's limits allow that.
- **A slow double tap on Try again can take the house down.** At 390 by 664, scrolled down 130 pixels, "Take it down" opens under the finger. A second tap after about a quarter of a second was ignored, but one after 0.4 seconds emptied the house, and there's no redo.

### What was tried

All of it was on the built site, in Chromium, with emulated screens, zoom and touch.

- 1,960 random moves in 74 houses, across free play and all six commissions, checked from the drawing by a separately written model. Every pipe ran downhill to the trap, clear of doorways, and none moved. All 934 new runs were the cheapest, and the previewed routes, quotes, bills, caps, dry pipe, gurgling, wishes and stock agreed. One preview was held back after a refit, as README.md says.
- 280 chases in those houses, frame by frame. Once in a pipe, the ring kept to wet pipe, never rose, and reached the trap.
- Twelve bursts of building and refits while the plumber was still at work. His finished pipes matched those drawn after a reload.
- Finishing a commission, its housewarming and Next job by keyboard, Caps Lock, the number pad, and Enter held on Start over. On a Russian layout, the key for Refit does nothing.
- A reload, Back and Forward while a link is asking, a frozen tab that wakes after another's moves, a link with tracking parameters, and Share with the clipboard refused.
- Dark mode, forced colors, Help and Jobs on small phones, the chase on seven sizes of screen, and turning a phone during one.
- A chase through twenty bathrooms, which ran at 23 frames a second with the processor slowed four times. An idle page asks for no frames.
