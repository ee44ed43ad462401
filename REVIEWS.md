# Reviews

## 2027-01-08, at 7cfff82

Two bugs were found, and neither is in the calculation. All of this was seen in the built page, in Chromium.

"The pole" below is the one in the ticket's case 1: 360 cm and 4 kg, with cables at 60 and 300 and limits of 30 kg. Places are in cm from the left, and weights are the tray's.

### What was tried

- 1,150 random poles and grids, with up to 12 cables and 60 pieces, random ticks, and some placed and shared hooks. Each step on the sheet was compared with a separate model, and the 900 plans of under ten pieces with trying every order. No load was wrong, no step was unsafe, and none of the 900 had an order that the page missed. Three plans differed on being steady, each with a balance point within a millimeter of the 5 cm line. The slowest sheet took 1.3 s.
- Odd text in the number fields, and typing that's cut short by a click, a tap, Escape, Print or another tab's change.
- Files that are empty, cut short, doubled, nested, opened twice or edited by hand, and markup in a name.
- Keys behind a dialog, Undo, Duplicate and Rebalance, a phone 390 pixels wide, and the largest sheet at the width of A4, under print styles.

### Bugs, worst first

**1. The browser's Print drops a limit or a weight that it can't read, says nothing, and prints a green sheet.**

- Input: in the first sample, type `15 kg` or `12,5` as hook B's limit. With the cursor still there, use the browser's own Print.
- Right answer: the entry is taken, or the page says that it wasn't. README.md says that what's still being typed is entered when the page is printed. The same text followed by Tab, or by a click on Load sheet, gets "Limit of hook B: This isn't valid." Typing `15` and printing gives "Hook B is over its limit once the foam is soaked".
- What it did: the sheet has the old limit of 20, and "Every hook is within its limit, dry and soaked", though B takes 16.7 kg. There's no message on the screen or the sheet, and the field is no longer in view. `25 kg` as the Rose cloud's soaked weight is lost in the same way.

**2. On the sheet's plan, a piece at the balance point or under a hook has no visible number.**

- Input: the ticket's case 1, and then Load sheet. Or put three rose clouds on the pole, at 60, 180 and 300.
- Right answer: each piece shows its number, which is what ties the picture to the tables. The middle of a frame and the foot of a cable are ordinary places for a piece.
- What it did: in case 1 the plan shows 3 and 2, and the mark for the center of gravity covers the rose cloud's 1. With the three rose clouds, none of the numbers can be seen, on the screen or under print styles. In the untouched sample "Head table branch", it's the lantern's 5. The table of pieces still gives their places.

### For the owner to decide

README.md names the first six as gaps or choices.

1. **The sheet can say that a piece "can't wait until last" when it can.** On the pole, put a hydrangea at 330, a rose cloud at 360, a ticked fern at 120 and a ticked rose cloud at 180. The fern is step 1, "last, but needed here". Yet hydrangea, rose cloud at 180, rose cloud at 360, fern has no warning, and is what the page proposes if only the fern is ticked. So flowers can wilt for nothing. Of 155 small random plans with a piece that went early, 32 had more going early than had to. Should the page find the fewest, or word this less firmly?
2. **A steady order wins over a tick,** which is README.md's open question. On the pole, put a rose cloud at 350 and a ticked hydrangea at 180. The hydrangea goes first. Keeping it for last is within the limits, but the soaked rose cloud alone leaves just 0.1 kg on A, so the page's choice looks the safer one.
3. **A frame that would twist gets no warning.** On the first sample's grid, with one rose cloud in the middle, put hooks A to D at (100, −150), (400, 150), (200, 350) and (−100, 50). Every cable pulls the same way round, and the sheet is green. Only its closing list says that twisting isn't checked.
4. **Two cables at one place count as two hooks.** Give the pole two cables at 60 and two at 300, with limits of 10 kg, and three rose clouds at 180. The verdict is green, though each spot in the ceiling takes 15.5 kg. There's only the warning about uneven cables. Should the page ask if they're one hook?
5. **A hook can be joined on its way to a typed place.** In the first sample, give B a limit of 40, and place its hook by typing 0 and then −100. The first figure joins it to A, with a message. The second then moves both, with a limit of 20.
6. **The search gives up on some large plans that have an order.** It gave up on 28 of 250 hard random plans of 11 to 60 pieces, and the separate model found an order for 7 of those. The page says that it gave up.
7. **The sheet's verdict is green, with nothing beside it, when no order can be proposed.** Move the pole's cables to 200 and 340, and put a rose cloud and a lantern at 300. The bare frame tips, which the sheet says only under "Proposed order", below its other tables. A mere warning about a step does get a notice beside the verdict.
8. **The Hanging order screen can lose the crew's place without saying so.** In the first sample at step 5, mistype A's limit as 2, and Undo. It's back at step 0. It is after printing, too.
9. **A duplicate of "Table 12" is named "Table 2",** which a crew could take for another table's piece.

## 2027-01-08, second review, at f4c0de3

Four more bugs were found, and none is in the loads or the proposed order. The code hasn't changed since the review above, so its findings stand. All of this was seen in the built page, in Chromium. Places are in cm from the left, and then from the top.

### What was tried

- 652 random plans on hoops, grids and drawn frames, some of which cross themselves. They were from 10 cm to 20 m across, with pieces from a gram to tonnes, in both units, and many had cables nearly in a line, bunched or at one spot. None stopped with an error. The weights added up, and none of the 256 orders had a step that read over a limit by more than rounding. These were checks of the sheet's own figures, and not against a separate model. The slowest sheet took 1.6 s, and the slowest Rebalance 0.3 s.
- 1,050 random clicks, drags, entries and keys, some in the middle of a drag. After each 70, undoing and redoing them all gave the same plan, and a reload gave the same sheet.
- Real PDFs, looked at as pages: the first sample in dark mode, and the first four pages for 12 cables and 60 pieces.
- Changing a limit partway through the hanging order, drawing a frame, the keys after Duplicate and Delete, and the depth of Undo.
- Blocked storage, the browser's Back after another tab's change, German and French numbers, odd titles as file names, and screens from 320 pixels wide.

### Bugs, worst first

**1. A new limit followed by Next changes the order under the crew, and the notice is gone before it can be read.**

- Input: open the sample "Head table branch", go to Hanging order, and click Next three times, to "3. Tie on Rose cloud". Type `15` as hook A's limit, and click Next without pressing Enter or Tab.
- Right answer: README.md says that the screen goes back to the last step that's still done, and says so. That's step 2, with "The order has changed. Check the steps so far against what's on the frame." It matters, since what's now on the frame puts 15.5 kg on A, soaked.
- What it did: it shows "3. Tie on Rose cloud 2", with no notice, and a green "Every hook is within its limit". Its loads are for a frame without the Rose cloud that's already on. The next step is "4. Tie on Rose cloud", so the crew is told to tie that on twice. This happened with a mouse at 1440 pixels wide, and with a finger at 390. At 820, the notice stayed.

**2. After `d` duplicates a piece, the arrow keys and Enter act on the original.**

- Input: in the first sample, click the Rose cloud, press `d`, and press the right arrow four times.
- Right answer: the copy moves. After `d`, "Rose cloud 3" is the selected piece, with the solid ring and its fields showing.
- What it did: the original moved from (125, 85) to (145, 85), and the copy stayed at (30, 175). Enter after `d` likewise switches to the original's fields, so a name or a weight that's meant for the copy goes to the original. And after Delete removes the Rose cloud, an arrow key moves "Rose cloud 2", which was never selected.

**3. On a drawn frame with a rounded end, "spacing the cables out" bunches them at that end.**

- Input: in the first sample, choose Draw, and draw a 300 by 100 frame with its right end rounded. Click (250, 0), (270, 5), (285, 15), (295, 30), (300, 50), (295, 70), (285, 85), (270, 95), (250, 100), (0, 100), (0, 0), and the first corner again.
- Right answer: the four cables are spread around the frame, since the page says "The cables were spaced out on the new frame."
- What it did: they're at 250, 292.5, 290 and 187.5 from the left, so the whole left half has none, and the frame tips. "Space all cables out" gives the same places. The verdict is rightly red, but the page's own remedy doesn't mend it.

**4. Undo can't bring back a replaced plan after 200 small changes, though the page hasn't been reloaded.**

- Input: in the first sample, change the frame's weight to 9. Choose New, "Head table branch" and "Replace it". Click the lantern, press the left and right arrows 200 times in all, and then Undo as far as it goes.
- Right answer: the earlier plan comes back. README.md says "Undo brings back the earlier plan, until the page is reloaded", and the page's message gives no limit either.
- What it did: Undo stops at "Head table branch", and the earlier plan is gone. After 199 presses it does come back. Each press is a step, so holding an arrow key uses them up quickly. One edit in a second tab also empties Undo. That looks deliberate, but README.md doesn't say it.

### For the owner to decide

README.md names the first three as gaps or choices.

1. **Uneven watering can swing a frame that has no warning.** Hang the pole's two cables from one hook at 180, with a limit of 40 kg and a drop of 200, and put rose clouds at 60 and 300. The finished frame is green, with no warning. Enter one rose cloud as 9 kg and the other as 3, as they'd be halfway through watering, and the page says that it will swing and tilt, with a pull of 3.6 kg. Swinging is only checked all dry and all soaked. Should it say to water evenly here?
2. **The order can swing the frame when another wouldn't.** On that same hook, put ferns at 150 and 210 and a rose cloud at 180. Step 1 is a fern, with the warning to tie the frame back. Rose cloud first has no warning at any step, as ticking both ferns shows.
3. **"Save it and go on" replaces the plan even if the download fails.** With a title of 80 Chinese characters, the most that the field takes, Chromium on Linux wrote no file, and the plan was replaced. With 79 it wrote one. A canceled download would do the same, and only Undo has the plan then.
4. **A piece that's under something can't be selected by a finger.** On a phone, put a lantern on the pole at 60, at the foot of a cable. Taps select only the cable, so the lantern can't be weighed, ticked or removed until that's moved. A fern under a rose cloud is out of reach too. On a pole, every piece after the ninth that's added by a click lands right on the middle one.
5. **Trying Pole flattens the layout, and going back to Grid leaves it flat.** In the first sample, click Pole and then Grid. All 13 pieces are now in one line, and a grid that was resized is back at 300 by 200. The message speaks only of the cables and the weight. Undo mends it.
