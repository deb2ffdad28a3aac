# Truck Trip Mileage Report

A trip report for a leased truck. Enter stops, border crossings and fuel receipts in whatever order they come out of the cab. The page sorts them by odometer, draws the trip, estimates the fuel in the tank, points to where a paper is missing, and totals the miles and gallons for each state.

It has no server, and keeps its trips in the browser. It's written in Stet, whose pages are experimental, and it has been tried only in Chromium.

    stet run --watch    # serves the page and prints its address (needs Node 22.15 or later)
    stet test           # runs the tests, some of them in Chromium
    stet prove          # proves the claims
    stet release        # writes the site to site/dist

## Using it

1. A first visit opens a sample trip with three problems. Pick up the papers that are left in its cab to mend them, or press **New trip**.
2. Add each paper with its odometer reading. A state can be typed as a code or a name. Tick **I filled the tank** when you did, since that's how most lost receipts are caught.
3. A red note has to be fixed. An amber one is a question, which you can fix or explain.
4. Press **Finish trip**, and print the report or download it as CSV. **Reopen** unlocks it, and **Trips** has the earlier ones.

## Open questions

The brief is silent on these, so the page decides them as follows.

- **Does a missing crossing between states that do touch block finishing?** It does, since the miles can't be divided without it. A driver who has lost the reading has to estimate one.
- **Can a trip be finished with questioned fuel?** It can, once the driver has explained it. The report prints both the question and the answer, and the gallons count for the state on the receipt. The CSV only says how many questions there were.
- **What about a receipt with no reading?** Every paper needs one, in whole miles.
- **Which states touch?** Those that share land or a river. A corner (Arizona and Colorado) or open water (Michigan and Illinois) doesn't count. The table has the fifty states and the District of Columbia, so a trip through Canada or Mexico can't be reported, and nor can a ferry between states that don't touch.

## The rules

The brief's three rules are proved for any set of papers, entered in any order.

| Rule | What's proved | What's only tested |
|-|-|-|
| **Miles by state add up exactly to the last reading minus the first.** | They do, even in an unfinished trip, and no state's miles are negative. | That each mile goes to the right state, against a model that drives one mile at a time. |
| **A move between states that don't touch blocks finishing.** | A finished trip changes state only at crossings, and each crossing joins neighbors in the table. The table agrees with itself from both sides of every border. | That the table matches the country. It's compared with the map's rough outlines, and both were written by hand. |
| **Fuel bought in a state where the readings don't place the truck is always questioned.** | Every such receipt gets that question, and a finished trip has an explanation for each. | That the question is shown, and stays on the report once it's answered. |

The readings *place* the truck in a state if a stop or a crossing at that very reading names it, or if the ones just before and just after both do. A receipt never places the truck. The proofs share with the code the small helpers in `entry.stet` and `route.stet` that pick out the stops and crossings and read their states, and those are only tested.

These are proved too:

- Sorting loses no paper, and puts the readings in order.
- Each state's gallons are just those of its receipts.
- A route is blocked only if it lacks a first stop, a last stop at a higher reading, or a crossing, or if it has a crossing between states that don't touch.
- A finished trip refuses every change to its papers and details until it's reopened.
- **Delete this trip** deletes only after a yes.

These are only tested, as is all that the page reads, draws, saves and exports:

- Until a missing crossing is entered, its miles stay with the last known state and are marked unconfirmed.
- Papers with the same reading go on their own side of a crossing.
- The tank is estimated as a range, which allows for burning 20% more or less than usual, and counts 90% as filled. A receipt is questioned if it couldn't have fit. A missing one is suggested if the truck would have run dry, or if a fill-up took too little.
- A date that goes back while the odometer goes on is questioned.
- An explanation lapses if the figures in its question change.
- The same paper can't be entered twice.
- A saved trip that shouldn't have been finished opens as a draft.

The page knows nothing of roads. It can't notice a reading that's wrong but plausible, or a visit to a state that left no paper at all.

## The code

- `site/src/rules/` has the rules and their claims, with no vars or views. Start with `route`, `mileage`, `blockers`, `questions` and `trip`.
- `site/src/store.stet` has what's saved, and `site/src/views/` draws it. `advice` and `wording` have the sentences.
- `site/src/map/` has the states' outlines.

Of Stet's own parts, the page uses the look, icons, data_table, combobox, dialog, menus, tabs, toasts and tooltips. It leaves out these:

- data_table for the worksheet's papers, which are a timeline with notes and forms between its rows. The report's two tables do use it.
- sortable, since the odometer decides the order.
- zoomable, since the map frames the trip by itself and has no finer detail.
- panes, since the columns rearrange themselves to fit the window.
- shortcuts, since the work is one form, which Tab and Enter already drive.
