# Reviews

## 2027-01-08, at 2b5c3d4

One bug, in the layout. No wrong bill, pipe, doorway or ring was found.

### Bug: on a large phone held sideways, the house shrinks until it can't be played

**Input.** Use a touch screen of 915 by 412. In The Narrow Townhouse, build a kitchen on 1D and a parlor on 1E, press Flip, and build bathrooms on 2D and 3D. Brick up the doorway between 1D and 1E, build bedrooms on 2E and 3E, and press Knock through. This is case 3 of the Knock through ticket.

**Right answer.** The house is large enough to see the offered wall and pick it with a finger, even if the page then has to scroll. The ticket says that the tool works by touch, and README.md's limits allow only for the picture's words to be small.

**What it did.** The whole picture is 34 pixels high, and the page doesn't scroll. The offered wall is 3 by 5 pixels, and can't be made out. A scripted tap on its exact middle does open it. A slightly narrower screen is fine:

| Screen | Picture's height | A room | The offered wall |
|-|-|-|-|
| 896 by 414 | 282 | 74 by 44 | 23 by 38 |
| 897 by 414 | 36 | 10 by 6 | 3 by 5 |
| 915 by 412 | 34 | 9 by 5 | 3 by 5 |
| 915 by 360 | 20 | 5 by 3 | 2 by 3 |
| 932 by 430 | 74 | 20 by 12 | 6 by 10 |

It doesn't take a commission, or that tool. On a first visit at 915 by 360, the picture is 129 pixels high and the prices are 3.

### Known gaps that could hurt, for the owner to decide

README.md names each of these, and each did as it says.

- **Bricks with a pipe in them can't be knocked through,** though the ticket makes no such exception. In `?house=p1Cl-k2Cl-p1Bl-rp2Cl` the pipe is dry and nothing drains, yet Mabel and Ottilie complain until the moves are undone. A first visit's bathroom on 1A makes such a wall too.
- **Undo has no redo, and repeats while its key is held.** Eight repeats of Ctrl+Z, a third of a second's worth, emptied the first house and saved that. Start over asks before it does the same.
- **A save that's cut short loses every house and best bill.** There's a notice, but the page offers no way back. The old text stays in the browser as `dollhouse.unread`.
- **A link that's cut between moves opens as a smaller house,** with no warning.
- **Two tabs that save at the same instant lose a move,** with no notice. That happened in 9 of 10 scripted tries, but one person could hardly do it.
- **On a phone held sideways, the prices can't be read,** even where the layout holds. At 896 by 414 they're 6 pixels high.

### What was tried

All of it was on the built site, in Chromium, with emulated screens and touch.

- About 1,200 random steps in two tabs, by mouse, keys and touch, on screens from 320 to 1,920 pixels wide: building, refits, bricks, knocking through, Undo, reloads and lost rings. Both tabs agreed with a separately written model on the figures, the count of doorways and who complains, and so did the quotes and the walls on offer.
- All six commissions in turn, with their housewarmings.
- Double clicks, shortcuts behind dialogs, and the Back button after another tab's move. A double click in Refit refits a room and then mirrors it, for two fees, as the rules say.
- Odd and impossible links, a yes and a no to replacing a friend's house, damaged saves, and storage that's full or blocked.
- Twenty bathrooms and 1,000 more moves, which opened in under 3 seconds and took under 1 to undo.
- Six slips in a scratch copy, with which every claim was still proved: no building in column E, no bricking up on the second storey, a bill 7¢ too high, a budget 50¢ too loose, a doll who names the wrong fixture, and a ring whose animation never rolls. They're gaps in the claims, and not bugs in the program.
