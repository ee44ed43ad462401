# Hanging Flower Frame Loads

A planner for overhead wedding flowers. It shows how each arrangement shifts the pull on the ceiling hooks, before and after the foam is soaked. It runs in the browser, with no server.

The loads are estimates for the venue's rigger to review. They aren't an approval to hang anything.

It's written in Stet, whose pages are experimental, and it has been tried only in Chromium.

    stet run --watch    # serves the page
    stet test           # runs the tests, some in Chromium. --scripts also prints a real PDF
    stet prove          # proves the claims
    stet release        # writes the site to site/dist

## Using it

1. **Design.** Choose or draw a frame, attach its cables, put each hook where it is in the room, and enter the venue's limits. Drag on arrangements, greenery and lanterns. Select one to enter its dry and soaked weights, to keep it for last, and to see what it adds to each hook. If the frame tips or a hook is overloaded, Rebalance looks for one move that mends it, among the six heaviest pieces. If it finds none and there are more pieces, it says that it tried only those.
2. **Hanging order.** Step through a proposed order for tying things on, with the loads and the warnings after each step. If a new limit changes the order, the screen goes back to the last step that's still done, and says so. Play stops there. So does a click on Next, Back, Play or a step that was what entered the limit, and it takes another to move on.
3. **Load sheet.** Print the plan, the loads and the order for the rigger. The browser's own Print gives the sheet too, from any screen.

The plan is kept in the browser, and Save and Open move it as a file. A browser that crashes can lose the last minute's changes. New and Open ask first if the plan has changes that aren't in a file, even after a reload: save it and go on, replace it, or cancel, as Escape does. They don't ask about an untouched sample, or a plan that's just as it was when it was last saved or opened. The page counts a plan as saved once it hands the file to the browser, and can't tell if that download is canceled. A file that isn't a plan is refused before any asking. Undo brings back the earlier plan, until the page is reloaded, another tab changes the plan or 200 more changes are made.

A piece's or a cable's typed place that's off the frame goes to the nearest place on it, and a message gives both of the new measurements. One that's negative, or over 20 m, is turned down. Weights are in kilograms or pounds, and `?` lists the keys. The arrow keys move the piece, cable, hook or corner that's selected, and Enter goes to its fields. With nothing selected, they do nothing. What's still being typed is entered when the page is printed, reloaded or closed. If printing turns it down, or has to use the nearest place on the frame, a line beside the sheet's verdict names the field and the figure that was used. That line stays until the sheet is left or the plan changes. A name that gets a number, and a hook that's joined to another, count as taken. A plan can have up to 12 cables and 60 pieces, on a frame of up to 20 m. The weights and limits that it starts with are guesses, so enter your own. A piece whose name is taken gets a number after it, whether it's new, renamed or read from a file. Capitals and extra spaces don't make a name different.

### Hooks

A plan has one *drop* from the hooks down to the frame. It's 200 cm at first, and can be from 10 cm to 20 m.

A hook follows its cable, straight above it, until it's placed. Select a cable, and then drag the ring beside it, Tab to that and use the arrow keys, or choose Place hook and type its distances from the frame's left and top. Each can be from −20 m to 20 m, and the plan zooms out to show it. A placed hook stays put in the room when cables move or the frame changes, until it's sent back above its cable, by its button or by Delete. A frame is resized about its middle, and a new grid, hoop or pole goes in the middle of the room, so a hook's distances from its left and top then change.

Putting a hook within 5 cm of another joins it to that one, with the lower of their limits, and a message says so. Each typed distance counts at once, so a hook can be joined on its way to another place. Nothing else joins hooks: not moving a cable, and not sending a hook back. A shared hook counts as placed, has one letter and one limit, and goes when its last cable does. Its cables are numbered, as in A1 and A2, and each can have its own hook back, with the limit that they shared. Hooks are lettered in the order of their first cables, so joining or parting them can change the later letters.

### Keeping a piece for last

Tick "Goes on last" on any number of pieces, and the order puts them after all the others, lanterns too. Within each of the two groups, it's chosen in the usual way. A ticked piece has a badge on the Design screen's plan, and the word "last" in the Hanging order screen's list and the sheet's table of steps. It's off for a new piece, in the samples and in old files, and a duplicate gets its original's setting. Ticking changes nothing about the finished frame.

**Safety comes before a tick.** A ticked piece goes on early if keeping them all for last would tip the frame or overload a hook, or would lose a steady order (see Warnings). Early means before an unticked piece. With up to ten pieces, as few as possible go early, counting among the steady orders if there are any, and else among those within the limits. A plan always gets the same order, but another may send different ones early.

With more than ten pieces, a ticked one also goes early if the search gives up. The page starts from the order that it would give with nothing ticked, and moves each ticked piece as late as it can go by itself, so it may not find the fewest.

The Hanging order screen and the sheet name the pieces that go early in the proposed order, and say "last, but needed here" beside them. A tick does come before keeping every cable taut.

## How the loads are estimated

- The frame is rigid, and its weight is spread evenly along its border. It's taken to be held level, just where it's drawn.
- The cables are evenly adjusted and equally stretchy, and each *carries* the weight that it would if it were upright. One that would have to push goes slack, and the others share the weight.
- A cable's *tension* is that weight times its length over the drop.
- A hook's *load* is the size of its cables' tensions added as forces, so opposite sideways pulls cancel. The gauges, the verdict, the pieces' shifts, Rebalance, the order, "If uneven" and the warnings all go by that load.
- The frame tips if its balance point isn't between the cables. It then has no steady loads, and none are shown.
- Twisting isn't checked. Slanted cables can turn a frame, even when their sideways pulls cancel.
- There's no safety factor, nothing for hoisting or wind, and no check of the frame's or the cables' strength.

### “If uneven”

On more than three cables, a rigid frame's real loads depend on how the cables are adjusted. And water in one piece can lift a far hook, so some pieces soaked and others dry can be worse than all soaked. The sheet's "If uneven" covers the two together. It's at least the most that a hook could take with any cable lengths, and each piece anywhere from dry to soaked, while the frame hangs. A figure that's over its hook's limit is marked. That goes by the gram, and not by the rounded figure.

Where every piece lies between the cables, a hook with one cable could really take that much. **The figure can be too high when a piece that takes water hangs outside the cables.** It takes each edge of the area between the cables with the watering that's worst for that edge, and no one watering need be the worst for them all. So a hook that could take 14.4 kg may read 16.0, and get a warning that it doesn't need.

**It can be too high for a shared hook too,** since it takes all that the hook could carry to hang on its most slanted cable. It's never above the tension that the whole soaked weight would give that cable.

### Warnings

Each step, from the bare frame to the last piece, gets a warning for each of these that applies:

1. **It only just balances,** dry or soaked: its balance point is within 5 cm of the edge of the area between the cables. This is said even when a cable is slack too.
2. **Uneven watering can tip it,** counting the pieces that are tied on so far.
3. **Uneven cables, uneven watering or both could overload a hook,** going by that step's "If uneven" loads. It names those hooks, and gives the largest of their loads.
4. **It will swing and tilt unless it's tied back:** all the sideways pulls together leave more than a twentieth of the weight, dry or soaked. It gives the larger of the dry and soaked leftover pulls, and the nearest of eight directions on the plan.

The sheet and the Hanging order screen mark those steps. The screen gives each step's own warnings. The sheet has one sentence for each kind, with its steps, all its hooks, and its worst figure and step.

The finished frame has its warnings on the Design screen and under the sheet's table of hooks. It has the second and third unless its verdict is red, which says more. Whatever the verdict, it has the fourth, and one that names each cable that's **more than 45° from upright.** If the sheet has any warning, it says so beside the verdict, whose color and words don't change. Every mark shows in black and white.

A step is *steady* if it has neither of the first two warnings. An order that's steady at every step between the bare frame and the finished one is preferred. After that comes keeping the ticked pieces for last, then keeping every cable taut, and then greenery first and lanterns last. With more than ten pieces, the page may settle for an order that isn't steady. A warning never rules an order out, and swinging and slant don't change which is proposed.

### The numbers on the sheet's plan

A piece's number is right on it, unless it would meet a hook, a load, a cable's name, a dimension, the center of gravity, another number or another piece's place. It's then moved aside, with a line to its piece, and nothing else moves. In a tight heap, a line may have to pass behind another number. **With more than 20 pieces, the numbers stay on their pieces, and may overlap or be hidden.**

### The sheet, once a hook is placed

It also gives the drop, each hook's place, and each cable's place, length and angle from upright. Dry and soaked, it gives each cable's tension, and each hook's carried weight and sideways pull. The total is then under the carried weights, since the loads can add up to more. It fits the width of upright A4.

## The rules, and what's proved

These are proved for every plan, unless a search stops with an error (see "Checked on every call"). They're about the estimates above, in whole grams, for a frame that's held level and doesn't twist. Unless a rule says otherwise, the cables are evenly adjusted, and the foam is all dry or all soaked. So a green verdict or a proposed order can still come with a warning that a hook could be overloaded.

The proofs take some measurements as given, and those are only tested: where the bare frame balances, how far each cable goes sideways, and the 5 cm for joining hooks and for only just balancing. What the page then draws and prints is only tested too.

**The loads**

- **The weights that the cables carry add up to the total,** to the gram, dry and soaked, and so do those that the hooks carry. Each cable's is within a gram of what equal upright springs would pull under a frame at rest.
- **A hook's load is within a gram of the force that its cables put on it,** when they carry those whole grams. It's never less than the weight that the hook carries.
- **With no hook placed, each hook's load is just the weight that its cable carries.**
- **The hooks' rounded carried weights add up too,** in kilograms and in pounds, and so do their loads if no hook is placed. Each of those figures is within 0.1 of what it stands for, so two equal ones can read 0.1 apart. A load never reads as less than its carried weight.
- **No cable pushes.** No carried weight or load is negative, even as rounded.
- **The frame is said to tip only when no upward pulls on its cables could hold it.**
- **A hook is marked as over its limit just when its load is,** and as slack just when it has none. That goes by the gram, and not by the rounded figure.

**The hooks**

- **Cables share a hook only if it's placed, and it has the lowest of their limits.** Placing or joining a hook never raises a limit, or moves a cable.
- **Moving or adding a cable, a piece or a corner, spacing the cables out and changing the frame's shape or size move no placed hook.** Removing things and sending a hook back are only tested.

**The verdict**

- **It's red just when the frame tips or a hook is over its limit,** dry or soaked.
- **The green "Every hook is within its limit, dry and soaked" is true.** Every cable is then taut, and every hook is under 90% of its limit. Such a frame gets either that or "The frame only just balances". Which of the two, and the wording of the other verdicts, are only tested.
- **A move by Rebalance leaves the finished frame within every hook's limit,** dry and soaked, without tipping. There may still be no order for hanging it. The move changes one piece's place, and nothing else. That it finds a move, and that the move stays on the frame, are only tested. It doesn't try every move.

**The order**

- **A proposed order has each piece exactly once, and keeps every hook within its limit at every step,** without tipping. That holds from the bare frame on, with the foam all dry and with it all soaked, whatever is ticked. Each order is checked for this before it's shown.
- **If there's such an order of up to ten pieces, one is proposed,** on any number of cables. With more pieces the search can give up, even where there is one, and says so. It never says that there's no order when there is one.
- **With up to ten pieces, the proposed order is steady if any order within the limits is.** That means steady at every step between the bare frame and the finished one.
- **With up to ten pieces, the ticked ones go last,** unless that can't be done within the limits, or would lose a steady order.
- **With up to ten pieces, no order that's as safe sends fewer ticked pieces early.** As safe means within the limits at every step, and steady if the proposed order is. A piece that's marked "last, but needed here" might still have been able to wait, with another going early in its place.
- **Every ticked piece is labeled in the order, and no other is.** The order has a note just when a ticked piece comes before an unticked one. What the labels and the note say is only tested.
- **Ticking a piece changes no hook's load on the finished frame.** That it changes neither the verdict nor that frame's warnings is only tested.

**The sheet**

- **At a step with no warning, no cable lengths and no watering can tip the frame, or put a hook a gram over its limit.** The same goes for a finished frame that's within its limits and has no warning. That those warnings are only given when they're called for is only tested.
- **A step or a finished frame with no warning has no more than a twentieth of its weight left over sideways,** dry or soaked, and the warning of swinging is only given past that. Its figure and direction are only tested.
- **The check for slant finds fault just when a cable is more than 45° from upright.** That the warning is then listed, and names the right cables, is only tested.
- **No cable lengths and no watering could give a hook a gram more than its "If uneven" load.** The sheet then rounds that load to 0.1. That a hook could really take that much, where it has one cable and the water is all between the cables, is only tested.
- **"If uneven" is never above the tension that the whole soaked weight would give the hook's most slanted cable,** before it's rounded.
- **A notice beside the verdict points to the warnings just when a step or the finished frame has one.** Having no order doesn't count as a warning, so such a plan can be green with no notice.
- **Adding, moving, removing or renaming a piece leaves no two with one name,** and nor does reading a file. That the page changes names in no other way is only tested, after every event of every page test.

### Checked on every call

Two searches aren't proved to succeed. What they find goes through a proved check on every call, and if they ever failed, that part of the page would stop with an error and show no answer.

- The solver guesses which cables are taut, and each guess is checked in exact arithmetic. That some guess passes, on a frame that doesn't tip, is tested on up to twelve cables. That includes loads right on an edge between them, and a millimeter to either side.
- An order that the search finds is checked step by step, and so is its steadiness if that was sought. That goes for an order whose ticked pieces were moved later too, and ordering the ticked ones is checked to leave the earlier steps alone. One that was sought for sending fewer of them early is checked for that. That it passes is tested on up to twelve cables and 60 pieces.

### Only tested

- **What the warnings say, and what's marked.** The warning that watering can tip the frame is compared with trying every mix of soaked and dry, on up to ten pieces and twelve cables. The hooks and loads that are named, and the marks on the sheet and the screen, are read back.
- **Which hooks a verdict names, and how far over it says they are.** That's the worse of dry and soaked.
- **That a plan of more than ten pieces usually gets an order.** If the search gives up, the page tries taking the finished frame apart, and that order may not keep lanterns for last. All of 200 plans that were built around an order get one, and all of 100 that were built around a steady order get a steady one.
- **The rest about ticks.** With nothing ticked, 200 plans get the order that the page gave them before. Ticking costs no plan of up to 60 pieces its order, or its steady one, and 100 large plans that were built around a steady order with some pieces last all keep their ticks. No piece that goes on early could be moved to the end without changing the order of the others.
- **Converting what's typed, and keeping things on the frame.**
- **Each piece's shift,** and the sheet's lengths, angles, tensions and sideways pulls. Forces are compared with a slow model that adds up tensions.
- **All that the page draws and prints from those figures.** The sheet's tables of hooks, forces, cables and steps are read back figure by figure, with slack cables and in both units. The browser's own Print is tested from every screen, and test/print.mjs has Chromium print a real PDF. That script also checks that no row is cut by a page break. The width of A4 is tested under print styles, with 12 hooks, 60 pieces and loads of tonnes.
- **That the numbers on the sheet's plan are clear.** That's measured in Chromium, on screen and under print styles, and worked out for 2,000 heaps of up to 20 pieces.
- **That the sheet reports an entry that printing turned down,** for every field, and that a click which takes back a step stops there, at three widths, by mouse and by finger.
- **Dragging, the keys, Undo and saving,** the checkbox and its badge, asking before New and Open, and the messages about a typed place, joined hooks and Rebalance.

## Known limits

- Spacing the cables out goes by corners, so it bunches them at a drawn frame's rounded end.
- The Hanging order screen goes back to step 0 after printing, or after a limit that leaves no order.
- A finger can't select a piece that's under a cable or another piece.
- Choosing Pole puts the pieces in one line, and going back to Grid leaves them so.
- A duplicate of "Table 12" is named "Table 2".
- Hooks that are very close can cover each other's loads on the plan.
- An entry that's turned down before printing starts gets no line on the sheet.

## The code

| In site/src | |
|-|-|
| rules/ | The calculations and their claims, with no vars or views. Begin with balance.stet, rig.stet and order.stet. hook.stet says which cables share a hook, force.stet adds up their tensions, hinge.stet has the law of the lever, watering.stet, slant.stet and warning_checks.stet the warnings, ticks.stet the pieces that go on last, field.stet the sheet's line about a refused entry, and search_proofs.stet and order_proofs.stet why no order is missed |
| state/ | The open plan and its history, New, Open and Save, the drag, the frame that's being drawn, what's still being typed, the keys, what they steer, and Print |
| pictures/ | The flowers, the plan from above, where its numbers go, and the room |
| views/ | The three screens and their controls |
| *.tests | The page tests |

The page uses Stet's look, icons, tabs, menus, dialog, toasts, tooltips, shortcuts, file button, data table and undo, and the dragging of extra/sortable. It leaves out three parts that might have fit. A sortable list would let someone rearrange an order that has been checked. Zoomable takes the drags and arrow keys that move pieces here, and the plan already fits itself to the frame and its hooks. Panes keep their arrangement on a narrow screen, where these columns have to restack.
