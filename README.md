# Truck Trip Mileage Report

A trip report for a leased truck. Enter stops, border crossings and fuel receipts in whatever order they come out of the cab. The page sorts them by odometer, draws the trip, estimates the fuel in the tank, points to where a paper is missing, and totals the miles and gallons for each state.

It has no server, and keeps its trips in the browser. It's written in Stet, whose pages are experimental, and it has been tried only in Chromium.

    stet run --watch    # serves the page and prints its address (needs Node 22.15 or later)
    stet test           # runs the tests, some of them in Chromium
    stet prove          # proves the claims
    stet release        # writes the site to site/dist

## Using it

1. A first visit opens a sample trip with three problems. Pick up the papers that are left in its cab to mend them, or press **New trip**.
2. Add each paper with its odometer reading. A state can be typed as a code or the start of its name, or chosen with the arrow keys and Tab. Tick **I filled the tank** when you did, since that's how most lost receipts are caught.
3. A red note has to be fixed. An amber one is a question, which you can fix or explain.
4. Press **Finish trip**, and print the report or download it as CSV. **Reopen** unlocks it, and **Trips** has the earlier ones.
5. For the fuel tax, press **Quarters** and choose a unit and a quarter. Clear its problems until it says Ready, and print it or download it as CSV.
6. For a lease that's billed by the kilometer, choose **Kilometers** beside **Print**.

## Rules and limits

- **Any missing crossing blocks finishing,** even between states that touch, since the miles can't be divided without it. A driver who has lost the reading has to estimate one.
- **Questioned fuel can be explained,** and the trip then finished. The report prints both the question and the answer, and the gallons count for the state on the receipt. The CSV only says how many questions there were.
- **Fuel from off the route is only questioned,** even from a state that touches none on it. Once it's explained, that state has gallons and no miles.
- **Receipts that share a reading, a state and gallons are questioned,** all but the one that was entered first. Each counts until it's removed. One that also matches in price, tick and town is refused as a repeat, whatever its date.
- **A receipt that's entered twice at different readings counts twice,** even a mile apart. It's questioned only if the fuel couldn't have fit.
- **A stop is refused as a repeat only if its reading, state, town and date all match another's.** Two undated stops match, and a dated one never matches an undated one. So a truck that parks overnight can have a stop for each day.
- **Every paper needs a reading,** in whole miles.
- **Lost receipts on short trips aren't noticed.** Each trip's tank is estimated alone, and its gauge begins as "Not known". So twenty trips of 500 miles with no receipt raise no question, and their quarter is Ready with no fuel.
- **A state can be crossed in no miles.** If the crossings into it and out of it have one reading, as when a reading is copied twice, nothing is questioned and the state gets no miles.
- **Papers that tell two stories aren't questioned.** That takes a crossing out and back at every reading that has a stop or a crossing, so that the truck could have driven on either side of the line. The miles go to the state of a stop at the first reading if one fits, and the alphabet decides between two.
- **A paper can't be saved while its date is half typed,** or has a year of fewer than four digits. The date stays with its own paper until it's whole or cleared. The browser can't put back one that lacks a part, so after a look at another paper, screen or trip the form says that it has gone, and saves nothing until it's typed again or **Go without a date** is pressed.
- **Dates that are more than 60 days apart are questioned,** once for the trip. The question gives the earliest date and the latest, each with its paper's reading, which is the lowest and the highest if several papers have that date. It stands at the latest paper, and offers to correct either. The worksheet shows each date's year.
- **A whole trip in the wrong year isn't questioned,** and nor is a wrong year on a trip's only dated paper.
- **Dates don't order papers** that share a reading.
- **A state is offered, or taken, only by its code or the start of its whole name.** Anything else, such as "Mexico" or "York", stays as typed and is refused. If several names start that way, Enter takes the highlighted one, and Tab takes none unless it's a code or an arrow key has chosen. A blank field lists every state, and highlights none.
- **States touch if they share land or a river.** A corner (Arizona and Colorado) or open water (Michigan and Illinois) doesn't count. The table has the fifty states and the District of Columbia, so a trip through Canada or Mexico can't be reported, and nor can a ferry between states that don't touch.
- **A finished trip that no longer passes the checks opens as a draft,** with its papers and explanations. Until it's finished again, it says when it had been finished, and why it was reopened.
- **A damaged trip hides no other.** The page says how many couldn't be read, keeps their text for download until it's discarded, and doesn't give out their numbers. A field that the page doesn't know counts as damage, and so does the second of two trips with one number. If the damage is around the trips, or the text is no longer JSON, the trips that are still whole open, and all of the text is kept. A damaged sample gives way to a fresh one. Damage that leaves a valid trip, such as a changed digit, can't be noticed, and there's no import for mended text. Stet's storage may keep one more copy under `logbook.replaced`, which the page neither reads nor discards. A logbook that an earlier release moved aside as damaged is offered as text too, but its trips don't open, since their numbers may have been given out again.
- **The trips have no backup.** Clearing the browser's site data erases them all, and the page then opens on the sample without a word. The CSVs have only totals, and nothing can be imported.
- **A tab whose save has failed may never save again,** if the room is made in another tab. It warns of that, and its new papers go at a reload. Deleting an old trip in that same tab saves them.
- **The report shows the tank's size, the usual mpg and the gauge at the start,** on screen and in print, since they decide which receipts are questioned.
- **The CSV's last column, "Receipts with no amount", counts those for the row's state.** Its Paid column leaves them out.
- **Crowded labels on the map move aside,** within their states if there's room, and otherwise with a line to a dot in the state. The mouse or a tap names a state, on its shape or on its label.

## Quarters

A unit has a quarter for each calendar quarter in which one of its papers is dated, even on a draft. The report has each state's miles, gallons and dollars, in the order of the states' names. The CSV has the same rows, and no total.

**What counts**

- **Finished trips with a dated paper count.** The sample is ignored. Units that differ only in capitals are one, spelled as on its lowest-numbered trip.
- **Within a trip, a reading takes the latest date at the nearest dated reading at or below it.** Readings below the first dated one take the earliest date there.
- **A mile goes by the reading where it starts,** and keeps its state. A receipt goes by its own date, or else its reading's.
- **A mile on several counted trips counts only for the lowest-numbered.** So does a receipt whose reading, state and gallons are on several. Alike receipts within that one trip all count.
- **A quarter's lowest and highest readings are those of its miles.** A receipt doesn't move them, and a quarter with no miles has none.
- **A counted trip is listed in each quarter in which it has a dated paper,** even if it gives that quarter no miles.
- **Miles per gallon are rounded to two decimals,** with a half going up.

**Problems**

A quarter is Ready if it has no problem. Its figures show either way, and its problems never stop a trip from finishing.

- **Between counted trips:** a gap that none covers, whose miles go to no state; an overlap; a repeated receipt; or one trip ending where another begins, but in a different state. Each shows in every quarter that either trip gives to those readings, both ends included, or to those receipts. A gap names the trips that the miles on either side of it count for. A trip begins in the state that it's in before any crossing at its first reading, and ends in the one after any at its last.
- **A draft** shows in the quarters of its dated papers.
- **A gap next to a draft** is a stretch that no trip covers, finished or not, from the unit's highest counted reading up to a draft, or from a draft up to its lowest. It names both readings and the draft, which is the lowest-numbered if several are as near. It shows in the quarter that the counted trip gives to its own end of the stretch. It changes no figure, and doesn't offer Start the missing trip. A draft covers the miles from its lowest paper to its highest.
- **In all of the unit's quarters, and even if it has none:** a trip with papers but no date; counted miles in an earlier quarter than those at lower readings; and any saved text that couldn't be read.
- **Start the missing trip** is offered for a gap that no other trip of the unit reaches into. It opens a draft with the earlier trip's driver and truck, the gauge "Not known", and a stop at each end, with the state and date that the adjoining trip has there.

**Limits**

- **The division at a quarter's end is exact only with a dated stop there.** Otherwise the miles up to the next dated paper stay in the old quarter, and so do the undated receipts among them. A whole trip can go to the old quarter in that way, with both quarters Ready.
- **Miles beyond a unit's first and last trips can't be seen,** whether those are finished or not. Beyond the counted miles, a gap between two drafts shows only once one of them is finished.
- **A trip with a mistyped unit belongs to another unit,** as `#12` isn't `12`. If it's the truck's first or latest trip, the quarter is Ready without its miles.
- **A replaced odometer needs a new unit number.**
- **Each pair of trips that overlap is a problem of its own.** A hundred trips over the same readings make about 5,000, which take two seconds to draw.

## Kilometers

**Miles / Kilometers** is one choice for a trip's report and the Quarters screen, in every tab. It begins as Miles, and is kept in the browser, apart from the trips. It decides the readings and distances on screen, in print and in the CSVs, and never what blocks or questions a trip, or whether a quarter is Ready.

- **A reading is shown to the nearest kilometer,** at 1.609344 to the mile.
- **A distance is the difference between its readings, once they're rounded,** as if the odometer showed kilometers. So the states still add up exactly to the last reading minus the first, and no kilometer is billed twice or lost where a trip or a quarter ends.
- **A figure can differ from its miles converted by hand,** by up to a kilometer for each separate run of road in it. The 100 miles from 1,000 are 161 kilometers, and those from 2,200 are 160. On a regular route that can build up: 90 runs of 4 miles in one state can show as 625 kilometers, where 360 miles are 579. The total is still right.
- **The list of papers, the notes, the questions and a quarter's problems stay in miles,** and the report says so. So do the worksheet, and the line under the trip's name at the top of the screen, which isn't printed.
- **Gallons, dollars and miles per gallon don't change.** Nor do the CSVs' file names.

## The rules

The proofs begin with papers that have already been read, and end with the rules' answers and the text of the CSVs. So these are only tested, for every rule below:

- Turning what's typed into a paper, apart from the one rule about its date.
- That each button and form passes on the right trip, quarter, measure and change.
- All that the page shows and prints, and keeping the trips in the browser.
- That the code ends.

Overflow, the ranges of readings and amounts, and that the sample is there are checked as the page runs.

No proof says that the papers are true. The page knows nothing of roads, so it can't notice a reading or a date that's wrong but plausible, or a visit to a state that left no paper at all.

### A trip

The brief's three rules are proved for any set of papers, entered in any order.

| Rule | What's proved | What's only tested |
|-|-|-|
| **Miles by state add up exactly to the last reading minus the first.** | They do, even in an unfinished trip. Each mile goes to the state where a stop or a crossing last showed the truck, and is marked unconfirmed unless the next one agrees. A finished trip has no unconfirmed miles. | |
| **A move between states that don't touch blocks finishing.** | A finished trip changes state only at crossings, and each crossing joins neighbors in the table. Any two of its stops in different states have a crossing between them. The table agrees with itself from both sides of every border. | That the table matches the country. It's compared with the map's rough outlines, and both were written by hand. |
| **Fuel bought in a state where the readings don't place the truck is always questioned.** | Every such receipt gets that question, and a finished trip has an explanation for each. | That the question stays on the report once it's answered. |

The readings *place* the truck in a state if a stop or a crossing at that very reading names it, or if the ones just before and just after both do. A receipt never places the truck. Miles before the first stop or crossing go to its state, or to the first receipt's if there's none, and are unconfirmed. These claims read the papers through `evidence.stet`, which shares no helper with the code.

Three more rules must always hold.

| Rule | What's proved | What's only tested |
|-|-|-|
| **Stops that differ in date are all taken, in whatever order they're entered.** | A draft refuses a stop as a repeat only if another paper matches it in everything. | |
| **A paper is never saved with a state that the driver didn't name, or without a date that was typed and not given up.** | A paper has the date that its field gave. It's undated only if that was blank, with no half-typed date noted. | The states, on every piece of every name. Noticing a half-typed date, and keeping it with its paper. |
| **Every saved trip keeps its papers and explanations.** Of the questions, only those about repeated receipts and about dates that are far apart can reopen one that an earlier release finished. | A trip whose papers have sound ids loads with just its papers and explanations, and is still finished if it passes the checks. | That the other checks haven't changed, on trips that earlier releases saved. |

These are proved too:

- Sorting loses no paper, and puts the readings in order. If the papers have any such order with no crossing missing, it finds one, however many share a reading.
- A route isn't blocked if it has a first stop, a last stop at a higher reading, and some order in which the truck changes state only at crossings between neighbors.
- A draft can be finished exactly when its route isn't blocked and every question that was found has an explanation. Finding the questions about a date that goes back, and about the tank's level, is only tested.
- Each state's gallons, dollars and count of receipts with no amount are just those of its receipts. The Total row has all the miles, the sum of the unconfirmed ones, and the gallons and dollars of all the receipts.
- The CSV reads back as one row for each of the report's states, with its miles, unconfirmed miles, gallons, dollars and receipts with no amount under those headings. It says Finished just when the trip is.
- Adding, correcting, removing or restoring a paper does just that, and leaves the other papers and the explanations as they were. Restoring does nothing if that paper is already back.
- A draft refuses such a change just when it would repeat another paper, or corrects one that has gone or changed since it was opened. A border can be crossed again at one reading, but only after the way back has been entered.
- A correction, an explanation or a change of details is refused if it would write over something newer than its form opened with, such as another tab's change. The browser's storage has no lock, though, so if two tabs save within a few milliseconds, one change can still be lost.
- No two papers of a trip share an id. A new paper doesn't get a removed one's id, even after the sample is reset.
- A receipt for more than the tank holds is always questioned.
- Of receipts that share a reading, a state and gallons, each but the first is asked whether it was entered twice, and no other is. A finished trip has an explanation for each.
- A trip is asked about its earliest and latest dates just when two of its papers are more than 60 days apart, and then only once. The question has those two dates, each with the reading of a paper that has it. A finished trip has an explanation for it.
- A finished trip refuses every change to its papers and details until it's reopened.
- Starting, changing, resetting or deleting a trip leaves the others alone, and the unreadable text too. A trip is deleted or reset, and unreadable text is discarded, only after a yes.
- Reading the saved text loses no trip: each one opens, or its own text is kept, or the whole text is. That the readable ones do open is only tested.
- A trip comes back unchanged from the record that's saved for it. Writing that record as JSON is only tested.
- A trip that was saved as finished loads as finished just when it still passes the checks. Otherwise it's a draft, which keeps the day that it had been finished until it's finished again.

These are only tested:

- A receipt that shares a crossing's reading goes on its own side of it, and the order of entry only decides between papers that differ just in their place, date or price.
- Where a crossing really is missing, the rest of the route is still chained. If one more crossing between neighbors would close every gap, the page asks for just one that does, however many papers share a reading. If more are needed, and papers share a reading, it may point to more gaps than there are.
- The tank is estimated as a range, which allows for burning 20% more or less than usual, rounded to a thousandth of a gallon, and counts 90% as filled. A receipt is questioned if it couldn't have fit. A missing one is suggested if the truck would have run dry, or if a fill-up took too little. Generated drives, with any truck and any gauge, try each of those limits from both sides.
- If one crossing or one receipt is lost and the other papers are right, it lies between the readings where the page says to look. For a receipt, those go back to where the tank may last have been full. The drives that try this have one crossing at a reading.
- A date that goes back while the odometer goes on is questioned.
- An explanation lapses if the figures in its question change.
- A half-typed paper or explanation outlasts a look at another paper, screen or trip, though a date that lacks a part has to be typed again. An explanation is kept for as long as its paper has that question, or its trip has the one about dates that are far apart. Neither outlasts a reload, so the page asks before it's left or the trip is finished. It also asks before it's left with a change in the **Driver and truck** or **Start a trip** dialog, or with changes that the browser couldn't store.
- With one byte of a saved logbook dropped or changed, or the rest cut off, the other trips open and a new one takes none of their numbers. Text that's been cut off can't show the numbers that were in it.
- A trip that was saved with two papers under one id keeps its explanations as it's renumbered.
- The CSV's other columns, which name the trip, the driver, the unit and the days, and count the questions.

### A unit's quarters

Three rules must hold of a unit's quarters, and they're proved for any trips.

| Rule | What's proved | What's only tested |
|-|-|-|
| **Every mile that the counted trips cover is counted exactly once.** | It's in one of the unit's quarters, for the lowest-numbered trip that has it, with that trip's state and date there. No other mile is counted. Those miles and the gaps add up to the highest reading minus the lowest, and no counted trip covers any of a gap. | Which trips a quarter lists. The distance beside each one is proved. |
| **In a Ready quarter, the miles by state add up exactly to its highest reading minus its lowest.** | They do, and a quarter with no readings has no miles. | |
| **Each receipt on a counted trip is in exactly one quarter, unless it's reported as repeated.** | It counts in the quarter of its date and in no other. If a lower-numbered trip has one like it, it doesn't count, and that quarter reports it. Each state's gallons, dollars and receipts with no amount are just those of the receipts that count. | |

These are proved of the quarters too:

- A unit has just the trips with its name, apart from the sample, and those that are finished with a dated paper count. Names are compared by Stet's `unicode.name_key`, which also ignores spaces at the ends and how an accent was typed.
- A reading takes its date as "What counts" says.
- A quarter is Ready exactly when it has none of the problems that "Problems" lists. Finding the states that a trip begins and ends in, and the quarters that its papers are dated in, are only tested.
- If one counted trip ends above all the others, and the unit has a paper higher still, the quarter in which that trip ends is Ready only if some trip has the next mile. The same holds below the trip that begins lowest.
- The quarter's CSV reads back as one row for each state, with its figures under their headings. It says Ready just when there's no problem. Its Unit and Quarter columns are only tested.

The rest is only tested: which trips and readings each problem names, the list of units, the order of the states, miles per gallon, and the missing trip's draft. The figures and the problems are compared with a model that takes a mile at a time. On the map, generated sets of states try that each label is whole and covers no other. Where very many are crowded, a label's line may run under another label.

### In kilometers

These are proved:

- A reading is shown to the nearest kilometer. In miles, it's the paper's own.
- One unbroken run of road is out by less than a kilometer, and is never rounded to nothing. A state's figure can have many runs, so it can be out by more.
- A trip's states add up exactly to its Total row, which is its last rounded reading minus its first. A Ready quarter's states add up to its highest minus its lowest. All of a unit's quarters and gaps add up to the unit's highest minus its lowest.
- The choice moves no road between states or trips, or between confirmed and unconfirmed. Each mile counts for the difference between the rounded readings at its two ends.
- Gallons, dollars, receipts with no amount, and the miles that go into miles per gallon are the same in either measure.
- Both CSVs read back with the distances under headings that name the measure.

The code that blocks, questions and finds problems is never given the choice. It's only tested that the choice is kept and leaves the trips alone, and that the screen, the printout and the CSV agree.

## The code

- `site/src/rules/` has the rules and their claims, with no vars or views. Start with `route`, `mileage`, `blockers`, `questions` and `trip`. `chain` orders the papers that share a reading, and `rules/proofs/` has the longer proofs. For the quarters, read `counted`, `ledger`, `unit`, `figures` and `problems`, in that order. `quarter_rules` has their three rules, and those about a gap next to a draft. `measure` turns miles into kilometers.
- `site/src/store.stet` has what's saved, which `rules/salvage` reads, and `site/src/views/` draws it. `advice` and `wording` have the sentences.
- `site/src/map/` has the states' outlines, and places their labels.

A saved trip earns its finish again as it loads, so after a change to the route's or the questions' code, `stet check` takes some minutes and then asks for `stet accept`. A change to a question's figures reopens the trips that answered it, which `rules/golden/finished_trip.json` is there to catch. A saved field that the page doesn't know makes its trip unreadable, so don't drop one, and add any new field of the logbook to `salvage`'s outline too. For the same reason, a tab that's still on an earlier release can't read a trip that has answered a newer kind of question, so reload every tab after a release.

Of Stet's own parts, the page uses the look, icons, data_table, combobox's list, dialog, menus, tabs, toasts and tooltips, and floating for the name of a tapped state, since a tooltip doesn't answer a finger. It leaves out these:

- data_table for the worksheet's papers, which are a timeline with notes and forms between its rows. The reports' tables do use it.
- combobox's own input, which doesn't tell which row is highlighted, as Tab needs to know.
- sortable, since the odometer decides the order.
- zoomable, since the map frames the trip by itself and has no finer detail.
- panes, since the columns rearrange themselves to fit the window.
- shortcuts, since the work is one form, which Tab and Enter already drive.
