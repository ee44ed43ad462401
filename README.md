# Hanging Flower Frame Loads

A planner for overhead wedding flowers. It shows how each arrangement shifts the pull on the ceiling hooks, before and after the foam is soaked. It runs in the browser, with no server.

The loads are estimates for the venue's rigger to review. They aren't an approval to hang anything.

It's written in Stet, whose pages are experimental, and it has been tried only in Chromium.

    stet run --watch    # serves the page
    stet test           # runs the tests, some of them in Chromium
    stet prove          # proves the claims
    stet release        # writes the site to site/dist

## Using it

1. **Design.** Choose or draw a frame, put a cable under each hook, and enter the venue's limits. Drag on arrangements, greenery and lanterns. Select one to enter its dry and soaked weights, and to see what it adds to each hook. If the frame tips or a hook is overloaded, Rebalance looks for one move that mends it.
2. **Hanging order.** Step through a proposed order for tying things on, with the loads after each step.
3. **Load sheet.** Print the plan, the loads and the order for the rigger.

The plan is kept in the browser, and Save and Open move it as a file. Weights are in kilograms or pounds, and `?` lists the keys. A plan can have up to 12 cables and 60 pieces, on a frame of up to 20 m. The weights and limits that it starts with are guesses, so enter your own.

## How the loads are estimated

- The frame is rigid and level, and its weight is spread evenly along its border.
- Each cable runs straight up to a hook of its own. Slanted cables, and several that meet at one hook, aren't modeled.
- The cables are evenly adjusted and equally stretchy. One that would have to push goes slack, and the others share the load.
- The frame tips if its balance point isn't between the cables. It then has no steady loads, and none are shown.
- There's no safety factor, nothing for hoisting or wind, and no check of the frame's or the cables' strength.

On more than three cables, a rigid frame's real loads depend on how the cables are adjusted. So the sheet also gives the most that each hook could take if they're uneven, and the page warns when that's over a limit. It also tries the worst-looking mixes of soaked and dry pieces. Both warnings are about the finished frame, and don't rule an order out.

## The rules, and what's proved

These are proved for every plan, whenever the calculation gives an answer:

- **The cable loads add up to the total weight,** to the gram, dry and soaked. They also balance the frame, to within a gram on each cable. The solver guesses which cables are taut, and the balance of each guess is checked on every call, in exact arithmetic.
- **The rounded figures add up too,** in kilograms and in pounds, and each is within 0.1 of its hook's load. So two equal loads can read 0.1 apart.
- **No cable pushes.** No load or rounded figure is negative.
- **A hook is marked as over its limit just when its load is.** That goes by the gram, and not by the rounded figure.
- **A proposed order has each piece exactly once, and keeps every hook within its limit at every step,** without tipping. That holds from the bare frame on, with the foam all dry and with it all soaked. The search isn't proved. Its answer is checked on every call, and what's proved is that an order that breaks this rule can't pass that check.

These are only tested:

- That the frame is said to tip only when it would, and that the load is shared as equal springs would share it. Both are compared with slow models on generated frames.
- That an order is found when there is one, which is compared with trying them all. With more than ten pieces the search can give up, and the page then says so.
- Where the bare frame balances, the conversion of what's typed, each piece's shift, the warnings and Rebalance.
- All that the page draws and prints from those figures, and dragging, Undo and saving.

## The code

| In site/src | |
|-|-|
| rules/ | The calculations and their claims, with no vars or views. Begin with balance.stet, rig.stet and order.stet |
| state/ | The open plan and its history, the drag, the frame that's being drawn, and the keys |
| pictures/ | The flowers, the plan from above and the room |
| views/ | The three screens and their controls |
| *.tests | The page tests |

The page uses Stet's look, icons, tabs, menus, dialog, toasts, tooltips, shortcuts, file button, data table and undo, and the dragging of extra/sortable. It leaves out three parts that might have fit. A sortable list would let someone rearrange an order that has been checked. Zoomable takes the drags and arrow keys that move pieces here, and the plan already fits itself to the frame. Panes keep their arrangement on a narrow screen, where these columns have to restack.
