# Reviews

## 2027-01-08, at 7cfff82

Two bugs were found, and neither is in the calculation. All of this was seen in the built page, in Chromium.

"The pole" below is the one in the ticket's case 1: 360 cm and 4 kg, with cables at 60 and 300 and limits of 30 kg. Places are in cm from the left, and weights are the tray's.

### What was tried

- 1,150 random poles and grids, with up to 12 cables and 60 pieces, random ticks, and some placed and shared hooks. Each step on the sheet was compared with a separate model, and the 900 plans of under ten pieces with trying every order. No load was wrong, no step was unsafe, and none of the 900 had an order that the page missed. Three plans differed on being steady, each with a balance point within a millimeter of the 5 cm line. The slowest sheet took 1.3 s.
- Odd text in the number fields, and typing that's cut short by a click, a tap, Escape, Print or another tab's change.
- Files that are empty, cut short, doubled, nested, opened twice or edited by hand, and markup in a name.
- Keys behind a dialog, Undo, Duplicate and Rebalance, a phone 390 pixels wide, and the largest sheet at the width of A4, under print styles.

### Bugs, worst first

**1. The browser's Print drops a limit or a weight that it can't read, says nothing, and prints a green sheet.**

- Input: in the first sample, type `15 kg` or `12,5` as hook B's limit. With the cursor still there, use the browser's own Print.
- Right answer: the entry is taken, or the page says that it wasn't. README.md says that what's still being typed is entered when the page is printed. The same text followed by Tab, or by a click on Load sheet, gets "Limit of hook B: This isn't valid." Typing `15` and printing gives "Hook B is over its limit once the foam is soaked".
- What it did: the sheet has the old limit of 20, and "Every hook is within its limit, dry and soaked", though B takes 16.7 kg. There's no message on the screen or the sheet, and the field is no longer in view. `25 kg` as the Rose cloud's soaked weight is lost in the same way.

**2. On the sheet's plan, a piece at the balance point or under a hook has no visible number.**

- Input: the ticket's case 1, and then Load sheet. Or put three rose clouds on the pole, at 60, 180 and 300.
- Right answer: each piece shows its number, which is what ties the picture to the tables. The middle of a frame and the foot of a cable are ordinary places for a piece.
- What it did: in case 1 the plan shows 3 and 2, and the mark for the center of gravity covers the rose cloud's 1. With the three rose clouds, none of the numbers can be seen, on the screen or under print styles. In the untouched sample "Head table branch", it's the lantern's 5. The table of pieces still gives their places.

### For the owner to decide

README.md names the first six as gaps or choices.

1. **The sheet can say that a piece "can't wait until last" when it can.** On the pole, put a hydrangea at 330, a rose cloud at 360, a ticked fern at 120 and a ticked rose cloud at 180. The fern is step 1, "last, but needed here". Yet hydrangea, rose cloud at 180, rose cloud at 360, fern has no warning, and is what the page proposes if only the fern is ticked. So flowers can wilt for nothing. Of 155 small random plans with a piece that went early, 32 had more going early than had to. Should the page find the fewest, or word this less firmly?
2. **A steady order wins over a tick,** which is README.md's open question. On the pole, put a rose cloud at 350 and a ticked hydrangea at 180. The hydrangea goes first. Keeping it for last is within the limits, but the soaked rose cloud alone leaves just 0.1 kg on A, so the page's choice looks the safer one.
3. **A frame that would twist gets no warning.** On the first sample's grid, with one rose cloud in the middle, put hooks A to D at (100, −150), (400, 150), (200, 350) and (−100, 50). Every cable pulls the same way round, and the sheet is green. Only its closing list says that twisting isn't checked.
4. **Two cables at one place count as two hooks.** Give the pole two cables at 60 and two at 300, with limits of 10 kg, and three rose clouds at 180. The verdict is green, though each spot in the ceiling takes 15.5 kg. There's only the warning about uneven cables. Should the page ask if they're one hook?
5. **A hook can be joined on its way to a typed place.** In the first sample, give B a limit of 40, and place its hook by typing 0 and then −100. The first figure joins it to A, with a message. The second then moves both, with a limit of 20.
6. **The search gives up on some large plans that have an order.** It gave up on 28 of 250 hard random plans of 11 to 60 pieces, and the separate model found an order for 7 of those. The page says that it gave up.
7. **The sheet's verdict is green, with nothing beside it, when no order can be proposed.** Move the pole's cables to 200 and 340, and put a rose cloud and a lantern at 300. The bare frame tips, which the sheet says only under "Proposed order", below its other tables. A mere warning about a step does get a notice beside the verdict.
8. **The Hanging order screen can lose the crew's place without saying so.** In the first sample at step 5, mistype A's limit as 2, and Undo. It's back at step 0. It is after printing, too.
9. **A duplicate of "Table 12" is named "Table 2",** which a crew could take for another table's piece.
