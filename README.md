# Hanging Flower Frame Loads

This page helps a florist plan wedding flowers that hang overhead. You draw a frame, attach its cables and add the flowers. The page estimates the load on each ceiling hook, before and after the foam is soaked. It then proposes an order for tying things on, and prints a load sheet.

The loads are estimates for the venue's rigger to review. They aren't an approval to hang anything.

## Starting it

The page runs in the browser, with no server behind it. It's written in Stet, whose pages are experimental, and it has been tried only in Chromium. Run this in the project's folder, and open the address that it prints:

    stet run --watch

To put the page on a site, run `stet release`, which writes it to site/dist.

## From a plan to a printed sheet

1. Choose **New**, and then **Wisteria chandelier**. The three hooks read 10.0, 15.7 and 12.3 kg. Each may hold 14 kg, so the verdict above the plan is red, and says "B is over by 1.7 kg."
2. Click **Rebalance**. The page says "Rose cloud was moved, and every hook is now within its limit." That piece is now 125 cm from the left and 110 cm from the top, and the hooks read 11.3, 13.9 and 12.8 kg. The verdict is "Hooks B and C are near their limits once the foam is soaked".
3. Click **Hanging order**. It starts with the bare frame. Each click on **Next** ties on one of the nine pieces, and shows the loads and any warnings at that step.
4. Click **Load sheet**, and then **Print the sheet**. The rigger gets the plan, the loads and the order.

For a plan of your own, start from **Empty frame**. Choose or draw the frame, attach its cables, put each hook where it is in the room, and enter the venue's limits. Then drag on arrangements, greenery and lanterns. Select a piece to enter its dry and soaked weights, and to see what it adds to each hook. The weights and limits that the page starts with are guesses, so enter your own. You can work in kilograms or pounds, and `?` lists the keys.

## What's proved and what's only tested

**The calculations are proved** to keep the weight and the limits: the cables carry the whole weight and never push, the verdict is red when it should be, and a proposed order overloads no hook at any step. The rules below give each such promise exactly, in the lists headed "Proved". Those hold for every plan, in whole grams, for a frame that's held level and doesn't twist. Unless a rule says otherwise, the cables are evenly adjusted, and the foam is all dry or all soaked. So a green verdict or a proposed order can still come with a warning that a hook could be overloaded.

**Two searches are checked on every call,** and are only tested to succeed. One guesses which cables are taut, and the other finds an order. What they find goes through a proved check. If that ever failed, that part of the page would stop with an error, and show no answer.

**Every other rule is only tested.** That includes all that the page draws, words and prints, converting what's typed, and keeping things on the frame. It also includes the measurements that the proofs take as given: where the bare frame balances, how far each cable goes sideways, and the 5 cm for joining hooks and for only just balancing. The tests compare the loads, forces, waterings and orders with slow models, try plans of up to 12 cables and 60 pieces, read the screens and the sheet back figure by figure, and have Chromium print a real PDF.

## The rules

### The plan

A plan can have up to 12 cables and 60 pieces, on a frame of up to 20 m.

A piece whose name is taken gets a number after it. Capitals and extra spaces don't make a name different.

The plan is kept in the browser, though a crash can lose the last minute's changes. Save and Open move it as a file. New and Open ask first if the plan has changes that aren't in a file, even after a reload. You can save it and go on, replace it, or cancel, as Escape does. They don't ask about an untouched sample, or a plan that's just as it was when it was last saved or opened. A plan counts as saved once its file is handed to the browser, even if that download is canceled. A file that isn't a plan is refused before any asking. Undo brings back the earlier plan, until the page is reloaded, another tab changes the plan or 200 more changes are made.

Proved:

- Adding, moving, removing or renaming a piece leaves no two with one name, and nor does reading a file.

### Typing and keys

A piece's or a cable's typed place that's off the frame goes to the nearest place on it, and a message gives both of the new measurements. One that's negative, or over 20 m, is turned down.

What's still being typed is entered when the page is printed, reloaded or closed. If printing turns it down, or has to use the nearest place on the frame, a line beside the sheet's verdict names the field and the figure that was used. That line stays until the sheet is left or the plan changes. A name that gets a number, and a hook that's joined to another, count as taken.

The arrow keys move the piece, cable, hook or corner that's selected, and Enter goes to its fields. With nothing selected, they do nothing.

### Hooks

A plan has one *drop* from the hooks down to the frame. It's 200 cm at first, and can be from 10 cm to 20 m.

A hook follows its cable, straight above it, until it's placed. To place it, select the cable. Then drag the ring beside it, Tab to that and use the arrow keys, or choose Place hook and type its distances from the frame's left and top. Each can be from −20 m to 20 m, and the plan zooms out to show it. A placed hook stays put in the room until it's sent back above its cable, by its button or by Delete. A frame is resized about its middle, and a new grid, hoop or pole goes in the middle of the room, so a hook's distances from its left and top then change.

Putting a hook within 5 cm of another joins it to that one, and a message says so. Each typed distance counts at once, so a hook can be joined on its way to another place. Nothing else joins hooks, not even moving a cable or sending a hook back. A shared hook has one letter and one limit, and goes when its last cable does. Its cables are numbered, as in A1 and A2, and each can have its own hook back, with the limit that they shared. Hooks are lettered in the order of their first cables, so joining or parting them can change the later letters.

Proved:

- Cables share a hook only if it's placed, and it has the lowest of their limits. Placing or joining a hook never raises a limit, or moves a cable.
- Moving or adding a cable, a piece or a corner, spacing the cables out and changing the frame's shape or size move no placed hook.

### The loads

- The frame is rigid, and its weight is spread evenly along its border. It's taken to be held level, just where it's drawn.
- The cables are evenly adjusted and equally stretchy, and each *carries* the weight that it would if it were upright. One that would have to push goes slack, and the others share the weight.
- A cable's *tension* is that weight times its length over the drop.
- A hook's *load* is the size of its cables' tensions added as forces, so opposite sideways pulls cancel. The gauges, the verdict, the pieces' shifts, Rebalance, the order, "If uneven" and the warnings all go by that load.
- The frame tips if its balance point isn't between the cables. It then has no steady loads, and none are shown.
- Twisting isn't checked. Slanted cables can turn a frame, even when their sideways pulls cancel.
- There's no safety factor, nothing for hoisting or wind, and no check of the frame's or the cables' strength.

Proved:

- The weights that the cables carry add up to the total, to the gram, and so do those that the hooks carry. Each cable's is within a gram of what equal upright springs would pull under a frame at rest.
- A hook's load is within a gram of the force that its cables put on it, when they carry those whole grams. It's never less than the weight that the hook carries, and with no hook placed, it's just that weight.
- The hooks' rounded carried weights add up too, in kilograms and in pounds, and so do their loads if no hook is placed. Each of those figures is within 0.1 of what it stands for, so two equal ones can read 0.1 apart. A load never reads as less than its carried weight.
- No cable pushes. No carried weight or load is negative, even as rounded.
- The frame is said to tip only when no upward pulls on its cables could hold it.
- A hook is marked as over its limit just when its load is, and as slack just when it has none. That goes by the gram, and not by the rounded figure.

### The verdict and Rebalance

A verdict names the hooks at fault, and says how far over they are, going by the worse of dry and soaked.

If the frame tips or a hook is overloaded, Rebalance looks for one move on the frame that mends it, among the six heaviest pieces. It doesn't try every move. If it finds none and there are more pieces, it says that it tried only those.

Proved:

- The verdict is red just when the frame tips or a hook is over its limit, dry or soaked.
- When it's the green "Every hook is within its limit, dry and soaked", every cable is taut, and every hook is under 90% of its limit. Such a frame gets either that or "The frame only just balances".
- A move by Rebalance changes one piece's place, and nothing else. It leaves the finished frame within every hook's limit, without tipping. There may still be no order for hanging it.

### “If uneven”

On more than three cables, a rigid frame's real loads depend on how the cables are adjusted. And water in one piece can lift a far hook, so some pieces soaked and others dry can be worse than all soaked. The sheet's "If uneven" load covers the two together. It's rounded to 0.1, and marked if it's over its hook's limit, going by the gram.

Where every piece lies between the cables, a hook with one cable could really take that much. The figure can be too high in two cases:

- **A piece that takes water hangs outside the cables.** Each edge of the area between the cables is taken with its own worst watering, and no one watering need be the worst for them all. So a hook that could take 14.4 kg may read 16.0, and get a warning that it doesn't need.
- **The hook is shared.** All that it could carry is taken to hang on its most slanted cable.

Proved, before rounding:

- No cable lengths, with each piece anywhere from dry to soaked, could give a hook a gram more than its "If uneven" load while the frame hangs.
- That load is never above the tension that the whole soaked weight would give the hook's most slanted cable.

### Warnings

Each step, from the bare frame to the last piece, gets a warning for each of these that applies:

1. **It only just balances,** dry or soaked: its balance point is within 5 cm of the edge of the area between the cables. This is said even when a cable is slack too.
2. **Uneven watering can tip it,** counting the pieces that are tied on so far.
3. **Uneven cables, uneven watering or both could overload a hook,** going by that step's "If uneven" loads. It names those hooks, and gives the largest of their loads.
4. **It will swing and tilt unless it's tied back:** all the sideways pulls together leave more than a twentieth of the weight, dry or soaked. It gives the larger of the dry and soaked leftover pulls, and the nearest of eight directions on the plan.

The sheet and the Hanging order screen mark those steps. The screen gives each step's own warnings. The sheet has one sentence for each kind, with its steps, all its hooks, and its worst figure and step.

The finished frame has its warnings on the Design screen and under the sheet's table of hooks. It has the second and third unless its verdict is red, which says more. Whatever the verdict, it has the fourth, and one that names each cable that's **more than 45° from upright.** A warning changes neither the verdict's color nor its words. Every mark shows in black and white.

Proved:

- At a step with no warning, no cable lengths and no watering can tip the frame, or put a hook a gram over its limit. The same goes for a finished frame that's within its limits and has no warning.
- A step or a finished frame with no warning has no more than a twentieth of its weight left over sideways, and the warning of swinging is only given past that.
- The check for slant finds fault just when a cable is more than 45° from upright. That its warning is then listed, and names the right cables, is only tested.
- A notice beside the sheet's verdict points to the warnings just when a step or the finished frame has one. Having no order doesn't count as a warning, so such a plan can be green with no notice.

### The order

A step is *steady* if it has neither of the first two warnings, and an order is steady if every step between the bare frame and the finished one is. Among the orders that are within the limits, a steady one is preferred. After that comes keeping the ticked pieces for last, then keeping every cable taut, and then greenery first and lanterns last. A warning never rules an order out, and swinging and slant don't change which is proposed. A plan always gets the same order.

With more than ten pieces, the page may settle for an order that isn't steady, and the search can give up even where there is an order. The page then tries taking the finished frame apart, which may not keep lanterns for last. If that fails too, it says that it gave up. In the tests, all of 200 large plans that were built around an order get one, and all of 100 that were built around a steady order get a steady one.

If a new limit changes the order, the Hanging order screen goes back to the last step that's still done, and says so. Play stops there. So does a click on Next, Back, Play or a step that was what entered the limit, and it takes another click to move on.

Proved:

- A proposed order has each piece exactly once, and keeps every hook within its limit at every step, without tipping. That holds from the bare frame on, dry and soaked, whatever is ticked, because each order is checked for it before it's shown.
- If there's such an order of up to ten pieces, one is proposed, on any number of cables. With more, the page never says that there's no order when there is one.
- With up to ten pieces, the proposed order is steady if any order within the limits is.

### Keeping a piece for last

Tick "Goes on last" on any number of pieces, and the order puts them after all the others, lanterns too. Within each of the two groups, it's chosen in the usual way. A ticked piece has a badge on the Design screen's plan, and the word "last" in the Hanging order screen's list and the sheet's table of steps. The tick is off for a new piece, in the samples and in a file that doesn't mention it, and a duplicate gets its original's. Ticking changes neither the finished frame's verdict nor its warnings.

**Safety comes before a tick.** Ticking costs no plan its order, or its steady one, so a ticked piece may go on *early*, which means before an unticked piece. The Hanging order screen and the sheet name the pieces that do, and say "last, but needed here" beside them. Such a piece might still have been able to wait, with another going early in its place.

With more than ten pieces, a ticked one also goes early if the search gives up. The page starts from the order that it would give with nothing ticked, and moves each ticked piece as late as it can go by itself, so it may not find the fewest. In the tests, all of 100 large plans that were built around a steady order with some pieces last keep their ticks.

Proved:

- With up to ten pieces, no order that's as safe sends fewer ticked pieces early, so they all go last if they can. As safe means within the limits at every step, and steady if the proposed order is.
- Every ticked piece is labeled in the order, and no other is. The order has a note just when a ticked piece goes early.
- Ticking a piece changes no hook's load on the finished frame.

### The sheet

The browser's own Print gives the sheet too, from any screen. The sheet fits the width of upright A4, and no row is cut by a page break.

Once a hook is placed, the sheet also gives the drop, each hook's place, and each cable's place, length and angle from upright. Dry and soaked, it gives each cable's tension, and each hook's carried weight and sideways pull. The total is then under the carried weights, since the loads can add up to more.

On the sheet's plan, a piece's number is right on it, unless it would meet a hook, a load, a cable's name, a dimension, the center of gravity, another number or another piece's place. It's then moved aside, with a line to its piece, and nothing else moves. In a tight heap, a line may have to pass behind another number. **With more than 20 pieces, the numbers stay on their pieces, and may overlap or be hidden.**

## Known limits

- Spacing the cables out goes by corners, so it bunches them at a drawn frame's rounded end.
- The Hanging order screen goes back to step 0 after printing, or after a limit that leaves no order.
- A finger can't select a piece that's under a cable or another piece.
- Choosing Pole puts the pieces in one line, and going back to Grid leaves them so.
- A duplicate of "Table 12" is named "Table 2".
- Hooks that are very close can cover each other's loads on the plan.
- An entry that's turned down before printing starts gets no line on the sheet.

## The code

    stet test     # runs the tests, some in Chromium. --scripts also prints a real PDF
    stet prove    # proves the claims

| In site/src | |
|-|-|
| rules/ | The calculations and their claims, with no vars or views |
| state/ | The open plan and its history, New, Open and Save, the drag, the frame that's being drawn, what's still being typed, the keys, what they steer, and Print |
| pictures/ | The flowers, the plan from above, where its numbers go, and the room |
| views/ | The three screens and their controls |
| *.tests | The page tests. They share helpers.tests, and with the rules' tests, rules/examples.tests and rules/answers.tests |

In rules/, begin with the first file of the subject that you need.

| Subject | Files |
|-|-|
| The plan and its changes | plan.stet, and hook.stet for which cables share a hook |
| The loads | rig.stet, balance.stet for each cable's share, force.stet for slant, and hinge.stet for the law of the lever |
| The order | order.stet, demands.stet for what an order has to meet, search.stet, and ticks.stet. search_proofs.stet and order_proofs.stet show why no order is missed |
| The warnings | warning_checks.stet, which draws on watering.stet and slant.stet, and warning.stet for their words |
| The fields | field.stet, measure.stet for what they take, and weighing.stet for a piece's two weights |

The page uses Stet's look, icons, tabs, menus, dialog, toasts, tooltips, shortcuts, file button, data table and undo, and the dragging of extra/sortable. It leaves out three parts that might have fit. A sortable list would let someone rearrange an order that has been checked. Zoomable takes the drags and arrow keys that move pieces here, and the plan already fits itself to the frame and its hooks. Panes keep their arrangement on a narrow screen, where these columns have to restack.
