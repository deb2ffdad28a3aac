# Truck Trip Mileage Report

This page makes the trip report for a leased truck. A driver enters stops, border crossings and fuel receipts in whatever order they come out of the cab. The page sorts these *papers* by odometer, estimates the fuel in the tank, points to where a paper is missing, and totals the miles and gallons for each state. For the fuel tax, it also totals each truck's quarters.

It has no server, and keeps its trips in the browser. It's written in Stet, whose pages are experimental, and it has been tried only in Chromium.

## Running it

    stet run --watch    # serves the page and prints its address (needs Node 22.15 or later)
    stet test           # runs the tests, some of them in Chromium
    stet prove          # proves the claims
    stet release        # writes the site to site/dist

A first visit opens a sample trip, which you can mend with the papers that are left in its cab. To make a trip of your own, follow this example.

1. Press **New trip**. Enter `Ada` as the driver and `12` as the unit number, which names the truck, and press **Start trip**.
2. Add these three papers. For each, choose its kind, fill in the form, and press **Add stop** or **Add receipt**.

   | Kind | Odometer | State | Gallons | Total paid | Date |
   |-|-|-|-|-|-|
   | Stop | 1300 | IN | | | Sep 29, 2026 |
   | Fuel | 1200 | IN | 40 | 150.00 | |
   | Stop | 1000 | OH | | | Sep 28, 2026 |

3. Two notes now stand among the papers. A red note has to be fixed, and this one says "The crossing from Ohio to Indiana is missing". An amber note is a question, which you can fix or explain, and this one asks "Was this fuel bought in Indiana?"
4. Press **Add OH → IN**, enter `1100` as the odometer, and press **Add crossing**. Both notes go.
5. Press **Finish trip**. The report, which you can print or download as CSV, has these figures.

   | State | Miles | Gallons | Paid |
   |-|-|-|-|
   | Ohio | 100 | 0.000 | $0.00 |
   | Indiana | 200 | 40.000 | $150.00 |
   | Total | 300 | 40.000 | $150.00 |

6. Press **Quarters**. Unit 12's 2026 Q3 is stamped Ready, at 7.50 miles per gallon, and **Download CSV** gives this.

       Unit,Quarter,Status,State,Miles,Gallons,Paid,Receipts with no amount
       12,2026 Q3,Ready,IN,200,40.000,150.00,0
       12,2026 Q3,Ready,OH,100,0.000,0.00,0

A trip is a *draft* until it's finished, and **Reopen** makes it one again. **Trips** lists them all. For a lease that's billed by the kilometer, choose **Kilometers** beside **Print**.

## The rules that must always hold

The proofs hold for any papers, entered in any order. They begin with papers that have already been read, and end with the rules' answers and the text of the CSVs. So for every rule, it's only tested that typing becomes the right paper, that each button passes on the right values, that the page shows, prints and stores what it should, and that the code ends. Overflow, the ranges of readings and amounts, and that the sample is there are checked as the page runs.

No proof says that the papers are true. The page knows nothing of roads, so it can't notice a reading or a date that's wrong but plausible, or a visit to a state that left no paper.

### A trip

| Rule | What's proved | What's only tested |
|-|-|-|
| **Miles by state add up exactly to the last reading minus the first.** | They do, even in a draft. Each mile goes to the state where a stop or a crossing last showed the truck, and is marked unconfirmed unless the next one agrees. A finished trip has no unconfirmed miles. | |
| **A move between states that don't touch blocks finishing.** | A finished trip changes state only at crossings between neighbors in the table, so any two of its stops in different states have a crossing between them. The table agrees with itself from both sides of every border. | The table is compared with the map's rough outlines, but both were written by hand. |
| **Fuel bought in a state where the readings don't place the truck is always questioned.** | Every such receipt gets that question, and a finished trip has an explanation for each. | The question stays on the report once it's answered. |
| **Stops that differ in date are all taken,** so a truck that parks overnight can have one for each day. | A stop is refused as a duplicate only if another matches its reading, state, town and date. Two undated stops match, and a dated one never matches an undated one. | |
| **A paper is never saved with a state that the driver didn't name, or without a date that was typed and not given up.** | A paper has the date that its field gave. It's undated only if that was blank, with no half-typed date noted. | The states are tried on every piece of every name. A half-typed date is noticed, and stays with its paper. |
| **Every saved trip keeps its papers and explanations.** | If each of its papers has an id of its own, it loads with just its papers and explanations. Each saved trip opens, or its own text is kept, or the whole text is. | Readable trips do open. One that has two papers under one id keeps its explanations as it's renumbered. |

The readings *place* the truck in a state if a stop or a crossing at that very reading names it, or if the ones just before and just after both do. A receipt never places the truck.

### A unit's quarters

| Rule | What's proved | What's only tested |
|-|-|-|
| **Every mile that the counted trips cover is counted exactly once.** | It's in one of the unit's quarters, for the lowest-numbered trip that has it, with that trip's state and date there. No other mile is counted. Those miles and the gaps add up to the highest reading minus the lowest, and no counted trip covers any of a gap. | A quarter lists the right trips, though the distance beside each is proved. |
| **In a Ready quarter, the miles by state add up exactly to its highest reading minus its lowest.** | They do, and a quarter with no readings has no miles. | |
| **Each receipt on a counted trip is in exactly one quarter, unless it's reported as repeated.** | It counts in the quarter of its date and in no other. If a lower-numbered trip has one with its reading, state and gallons, it doesn't count, and that quarter reports it. | |

The sums in both tables are proved in kilometers too, between the rounded readings.

### What else is proved

These cover some of the rules in the next section. The rest of that section is only tested. Generated drives try each of the tank's limits from both sides, and the quarters are compared with a model that takes a mile at a time.

- **Order.** Sorting loses no paper, and puts the readings in order. If the papers have any such order with no crossing missing, it finds one, however many share a reading.
- **Finishing.** A draft can be finished exactly when nothing blocks it and every question that was found has an explanation. Nothing blocks it if it has a first stop, a last stop at a higher reading, and an order in which the truck changes state only at crossings between neighbors. A finished trip refuses every change to its papers and details.
- **Questions.** A receipt for more than the tank holds is always questioned. The questions about a receipt that's entered twice and about dates that are far apart are asked just when "Questions" says, and the second has the two dates, each with the reading of a paper that has it. Finding the other questions about the tank and the dates is only tested.
- **Changes.** In a draft, adding, correcting, removing or restoring a paper does just that, and is refused just when it would make a duplicate, or corrects one that has gone or changed. Restoring does nothing if the paper is already back. No correction, explanation or change of details writes over something newer than its form opened with. No two papers of a trip share an id, and a new one never gets a removed one's, even after the sample is reset.
- **Saving.** Starting, changing, resetting or deleting a trip leaves the others alone, and any unreadable text too. A trip is deleted or reset, and that text is discarded, only after a yes. A trip comes back unchanged from its saved record, and one that was finished loads as finished just when it passes the checks, and otherwise keeps the day that it had been. Writing the record as JSON is only tested.
- **Totals.** In either report and either measure, each state's gallons, dollars and count of receipts with no amount are just those of the receipts that count. The Total row has all of the distance, the gallons and the dollars, and a trip's has the sum of the unconfirmed parts.
- **CSVs.** Each reads back as one row for each state, with its figures under headings that name the measure. It says Finished or Ready just when that's so. The columns that name the trip, the driver, the unit, the days and the quarter, and that count the questions, are only tested.
- **Quarters.** A unit has just the trips with its name, and the trips that count and a reading's date are as "What a quarter counts" says. A quarter is Ready exactly when it has none of the problems listed below. Which trips and readings a problem names, the states that a trip begins and ends in, and the quarters that its papers are dated in are only tested.
- **Miles beyond a quarter.** If one counted trip ends above all the others, and the unit has a paper higher still, the quarter in which that trip ends is Ready only if some trip has the next mile. The same holds below the trip that begins lowest.
- **Kilometers.** A reading is shown to the nearest kilometer, and one unbroken run of road is out by less than a kilometer and never rounded to nothing. The choice moves no road between states or trips, or between confirmed and unconfirmed, and doesn't change the miles that go into miles per gallon.

## The other rules and limits

### Entering papers

- Every paper needs a reading, in whole miles.
- A state is offered, or taken, only by its code or the start of its whole name. Anything else, such as "Mexico" or "York", stays as typed and is refused. If several names start that way, Enter takes the highlighted one, and Tab takes none unless it's a code or an arrow key has chosen. A blank field lists every state, and highlights none.
- A date that lacks a part, or whose year has fewer than four digits, holds up its paper until it's whole or cleared. The browser can't put back one that lacks a part. So after a look elsewhere the form says that it has gone, and waits until it's typed again or **Go without a date** is pressed.
- A receipt is refused as a duplicate if another matches its reading, state, gallons, price, town and **I filled the tank**, whatever their dates. A border can be crossed again at one reading only after the way back has been entered.
- A half-typed paper or explanation outlasts a look at another paper, screen or trip. The explanation is kept for as long as its paper has that question, or its trip has the one about dates that are far apart. Neither outlasts a reload, so the page asks before it's left or the trip is finished. It also asks before it's left with a change in the **Driver and truck** or **Start a trip** dialog.

### The route

- Any missing crossing blocks finishing, even between states that touch, since the miles can't be divided without it. A driver who has lost the reading has to estimate one.
- States touch if they share land or a river. A corner (Arizona and Colorado) or open water (Michigan and Illinois) doesn't count. The table has the fifty states and the District of Columbia, so a trip through Canada or Mexico can't be reported, and nor can a ferry between states that don't touch.
- Dates don't order papers that share a reading. A receipt at a crossing's reading goes on its own side of it, and the order of entry only decides between papers that differ just in their place, date or price.
- Miles before the first stop or crossing go to its state, or to the first receipt's if there's none, and are unconfirmed.
- Where a crossing is missing, the rest of the route is still put in order. If one more crossing between neighbors would mend it, the page asks for just one that does. If more are needed, and papers share a reading, it may ask for too many.
- If one crossing or one receipt is lost and the other papers are right, it lies between the readings where the page says to look. The generated drives that test this have one crossing at a reading.
- A state can be crossed in no miles. If the crossings into it and out of it have one reading, as when a reading is copied twice, nothing is questioned.
- Papers that tell two stories aren't questioned. That takes a crossing out and back at every reading that has a stop or a crossing, so that the truck could have driven on either side of the line. The miles go to the state of a stop at the first reading if one fits, and the alphabet decides between two.

### The tank

- The fuel in the tank is estimated as a range. It begins from the gauge at the start, allows for burning 20% more or less than usual, and is rounded to a thousandth of a gallon. A tank that's 90% full counts as filled.
- A receipt is questioned if its fuel couldn't have fit.
- A missing receipt is suggested if the truck would have run dry, or if a fill-up took too little. The page says to look as far back as the tank may last have been full. Tick **I filled the tank** when you did, since that's how most lost receipts are caught.
- Lost receipts on short trips aren't noticed, because each trip is estimated alone and its gauge begins as "Not known". Twenty trips of 500 miles with no receipt raise no question, and their quarter is Ready with no fuel.

### Questions

- Any question can be explained, and the trip then finished. The explanation lapses if the figures in its question change.
- Questioned fuel counts for the state on its receipt, even one that touches none on the route. Such a state has gallons and no miles.
- Of receipts that share a reading, a state and gallons, each but the first is asked whether it was entered twice. Each counts until it's removed. One that's entered twice at different readings, even a mile apart, counts twice, and is questioned only if the fuel couldn't have fit.
- A date that goes back while the odometer goes on is questioned.
- Dates that are more than 60 days apart are questioned, once for the trip. The question gives the earliest date and the latest, each with its paper's reading, which is the lowest and the highest if several papers have that date. It stands at the latest paper, and offers to correct either.
- A whole trip in the wrong year isn't questioned, and nor is a wrong year on a trip's only dated paper. The worksheet shows each date's year.

### The reports and the map

- A trip's report prints each question with its answer. It also shows the tank's size, the usual mpg and the gauge at the start, since they decide which receipts are questioned. Its CSV only counts the questions.
- A trip's states come in the order that the truck reached them, and then any that only sold it fuel. A quarter's come in the order of their names.
- Both CSVs have a row for each state, and no total. Paid leaves out the receipts with no amount, which the last column counts for the row's state.
- Crowded labels on the map move aside, within their states if there's room, and otherwise with a line to a dot in the state. Where very many are crowded, a line may run under another label. The mouse or a tap names a state, on its shape or its label.

### What a quarter counts

- A unit has a quarter for each calendar quarter in which one of its papers is dated, even on a draft. Its finished trips with a dated paper count. The sample is ignored.
- Units that differ only in capitals, spaces at the ends or how an accent was typed are one, spelled as on its lowest-numbered trip. But `#12` isn't `12`, so if the unit is mistyped on a truck's first or latest trip, the quarter is Ready without its miles. A replaced odometer needs a new unit number.
- Within a trip, a reading takes the latest date at the nearest dated reading at or below it. Readings below the first dated one take the earliest date there.
- A mile goes by the reading where it starts. A receipt goes by its own date, or else its reading's, and alike receipts within the trip that they count for all count.
- So the division at a quarter's end is exact only with a dated stop there. Otherwise the miles up to the next dated paper stay in the old quarter, with the undated receipts among them. A whole trip can go to the old quarter in that way, with both quarters Ready.
- A quarter's lowest and highest readings are those of its miles. A receipt doesn't move them, and a quarter with no miles has none.
- A counted trip is listed in each quarter in which it has a dated paper, even if it gives that quarter no miles.
- Miles per gallon are rounded to two decimals, with a half going up.

### A quarter's problems

A quarter is Ready if it has no problem. Its figures show either way, and its problems never stop a trip from finishing.

- There are four problems between counted trips: a *gap* that none covers, whose miles go to no state; an *overlap*; a receipt that's *repeated* on several; and a *jump*, where one ends and another begins in a different state. Each shows in every quarter that either trip gives to those readings, both ends included, or to those receipts.
- A gap names the trips that the miles on either side of it count for. A trip begins in the state that it's in before any crossing at its first reading, and ends in the one after any at its last.
- **Start the missing trip** is offered for a gap that no other trip of the unit reaches into. It opens a draft with the earlier trip's driver and truck, the gauge "Not known", and a stop at each end, with the state and date that the adjoining trip has there.
- A draft is a problem in the quarters of its dated papers. It covers the miles from its lowest paper to its highest.
- A gap next to a draft is a problem too. Those are miles that no trip covers, finished or not, from the unit's highest counted reading up to a draft, or from a draft up to its lowest. It names both readings and the draft, which is the lowest-numbered if several are as near, and shows in the quarter that the counted trip gives to its own end. It changes no figure, and doesn't offer **Start the missing trip**.
- Three problems show in all of a unit's quarters, and even if it has none: a trip with papers but no date; counted miles in an earlier quarter than those at lower readings; and any saved text that couldn't be read.
- Miles beyond a unit's first and last trips can't be seen. Beyond the counted miles, a gap between two drafts shows only once one of them is finished.
- Each pair of trips that overlap is a problem of its own. A hundred trips over the same readings make about 5,000, which take two seconds to draw.

### Kilometers

- **Miles / Kilometers** is one choice for both reports, in every tab. It begins as Miles, and is kept in the browser, apart from the trips. It decides the reports' readings and distances on screen, in print and in the CSVs, and never what blocks or questions a trip, or whether a quarter is Ready.
- A reading is rounded, at 1.609344 kilometers to the mile, and a distance is the difference between its rounded readings. So no kilometer is billed twice or lost where a state, a trip or a quarter ends.
- A figure can therefore differ from its miles converted by hand, by up to a kilometer for each separate run of road in it. The 100 miles from 1,000 are 161 kilometers, and those from 2,200 are 160. On a regular route that can build up: 90 runs of 4 miles in one state can show as 625 kilometers, where 360 miles are 579. The total is still right.
- The list of papers, the notes, the questions and a quarter's problems stay in miles, and the report says so. The worksheet stays in miles too, as does the line under the trip's name, which isn't printed. Gallons, dollars, miles per gallon and the CSVs' file names are the same in either measure.

### Saved trips

- The trips have no backup. Clearing the browser's site data erases them all, and the page then opens on the sample without a word. The CSVs have only totals, and nothing can be imported.
- A finished trip that no longer passes the checks opens as a draft. Until it's finished again, it says when it had been finished, and why it was reopened. Of the questions, only those about a receipt that's entered twice and about dates that are far apart can reopen one that an earlier release finished.
- A damaged trip hides no other. The page says how many couldn't be read, keeps their text for download until it's discarded, and doesn't give out their numbers. A field that the page doesn't know counts as damage, and so does the second of two trips with one number. A damaged sample gives way to a fresh one.
- If the damage is around the trips, or the text is no longer JSON, the trips that are still whole open, and all of the text is kept. Text that's been cut off can't show the numbers that were in it. Damage that leaves a valid trip, such as a changed digit, can't be noticed.
- A logbook that an earlier release moved aside as damaged is offered as text too, but its trips don't open, since their numbers may have been given out again. Stet's storage may keep one more copy under `logbook.replaced`, which the page neither reads nor discards.
- If a save fails, the page warns of it, and asks before it's left. That tab may never save again if the room is made in another tab, and its new papers then go at a reload. Deleting an old trip in the same tab saves them.
- The browser's storage has no lock, so if two tabs save within a few milliseconds, one change can be lost.

## Where things are in the code

Everything is under `site/src/`, and each file's tests are beside it.

| Where | What it has |
|-|-|
| `rules/` | These are the rules and their claims, with no vars or views. Start with `entry`, `route`, `mileage`, `blockers`, `questions`, `sheet` and `trip`. `chain` orders the papers that share a reading, and `typed_paper` reads the form. |
| `rules/`, for the quarters | Read `counted`, `ledger`, `unit`, `figures` and `problems`, in that order. `quarter_rules` and `problem_rules` state what's proved of the last two. |
| `rules/proofs/` | These are the longer proofs. The claims about a route read its papers through `rules/evidence`, which shares no helper with the code. |
| `store` | This has what's saved, which `rules/salvage` reads. |
| `views/` | These draw the page, from `app` down. `trip_report` and `quarter_report` are made of the parts in `report`. |
| `advice`, `wording` | These have the page's sentences. |
| `map/` | This has the states' outlines, and places their labels. |
| `steps.tests`, `readouts.tests` | The page tests share these, to act on the page and to read it back. `readme.tests` follows the example above. |

The code keeps to the words above, and has a few more. An *entry* is a paper with its reading, and a *waypoint* is a stop or a crossing. A *jump* is any change of state with no crossing, within a trip or between two. A *leg* runs from one waypoint to the next, a *visit* joins the legs in one state, and a *stretch* is a run of miles that count alike toward a quarter.

A saved trip earns its finish again as it loads. So after a change to the route's or the questions' code, `stet check` takes some minutes and then asks for `stet accept`. A change to a question's figures reopens the trips that answered it, which the saved trips in `rules/golden/` are there to catch. Don't drop a saved field, since one that the page doesn't know makes its trip unreadable, and add any new field of the logbook to `salvage`'s outline too. A tab that's still on an earlier release can't read a trip that has answered a newer kind of question, so reload every tab after a release.

Of Stet's own parts, the page uses the look, icons, data_table, combobox's list, dialog, menus, tabs, toasts and tooltips. It uses floating for the name of a tapped state, since a tooltip doesn't answer a finger. It leaves out these:

- data_table doesn't suit the worksheet's papers, which are a timeline with notes and forms between its rows.
- combobox's own input doesn't tell which row is highlighted, as Tab needs to know.
- sortable isn't needed, since the odometer decides the order.
- zoomable isn't needed, since the map frames the trip by itself and has no finer detail.
- panes aren't needed, since the columns rearrange themselves to fit the window.
- shortcuts aren't needed, since the work is one form, which Tab and Enter already drive.
