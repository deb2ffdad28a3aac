# Reviews

## 2027-01-08, at 97c6c59

I drove the built page in Chromium, and found two bugs. Neither is in the kilometers or in a proved rule.

I tried the ticket's six cases, printing to PDF, a phone's width, odd text in the fields, the tank's limits, double clicks, Undo, two tabs, full storage, a killed browser, damaged saved text, another language and time zone, and 1,000 trips of 20 papers. I also compared the page with a model of my own, on 50 generated logbooks (79 quarters, on screen and as CSV) and 120 heaps of arbitrary papers. They agreed.

### Bugs

**1. "Mexico" is taken as New Mexico, which gets its miles and fuel.**

- **Input:** a stop in TX at 1,000 on Sep 28, 2026; a crossing from `TX` to `Mexico` at 1,005; 40 gallons in `Mexico` (Monterrey) at 1,150; a crossing from `Mexico` to `TX` at 1,295; and a stop in TX at 1,300. Type each state, and press Tab.
- **Right answer:** `Mexico` is refused. It's no state's code or name, and README.md says that a trip through Mexico can't be reported.
- **What it did:** the field changed to "New Mexico", with no message. The trip finished with no note or question, giving New Mexico 290 miles and 40.000 gallons, bought in "Monterrey, NM". 2026 Q3 was Ready with those figures.

**2. A half-typed date is dropped, or turns up on another paper.** Begin each of these with the ticket's trip 1, as a draft.

- **Input:** (a) Type a stop in Ohio at 1,050, with `09/28` and no year yet. Press Report, and then Worksheet. (b) Edit the stop at 1,000, and type `09/27/26` over its date. Press Report, Worksheet and Save changes. (c) Type a reading and `09/28` for a new paper, and then edit the crossing at 1,100, which has no date.
- **Right answer:** the date stays as it was typed, with its own paper. README.md says that a half-typed paper outlasts a look at another paper or screen.
- **What it did:** (a) The reading and the state came back, but the date was blank, with no message, and Add stop saved the stop undated. (b) The date came back blank, and saving erased the stop's Sep 28. (c) The crossing's form showed `09/28/yyyy`, and Save changes was refused for it.

### For the owner to decide

README.md names or implies each of these limits. I saw each one, and any of them could hurt a user.

- **A wrong year can move fuel to another quarter, with both Ready.** A trip has stops in Ohio at 1,000 on Jan 5, 2027 and at 1,400 on Jan 6, and 100 gallons at 1,000 dated Jan 5, *2026*. Nothing is questioned. The gallons go to 2026 Q1, and 2027 Q1 has none. The same happens to a receipt at the last reading that's dated 2062. A wrong year on the first stop of a unit's first trip moves its miles too. The worksheet shows no years, so it hides the slip.
- **A trip across a quarter's end can go wholly to the old quarter.** With stops at 1,000 on Sep 30 and at 1,900 on Oct 9, and undated papers between them, Q3 gets all 900 miles and the fuel. Both quarters are Ready.
- **The rounding of kilometers can build up on a regular route.** Take 90 trips of 64 miles, end to end from 100,003, each in the District of Columbia from its 30th mile to its 34th. The District's 360 miles show as 625 kilometers, where a hand conversion gives 579. The total is right. I chose this route to be a bad case.
- **A mistyped unit on its latest trip leaves the quarter Ready and short.** If the trip after the ticket's trip 1 is on unit `#12`, unit 12's Q3 is Ready without its miles.
- **A receipt that's entered twice, a mile apart, counts twice.** 40 gallons for $150.00 in Ohio at both 1,200 and 1,201 raise no question in a 200-gallon tank whose gauge isn't known.
- **Papers that tell two stories finish unquestioned.** With stops in Ohio and Indiana at 1,000, one in Ohio at 1,300, and a crossing each way at both readings, Indiana gets all 300 miles.
- **A tab whose save has failed may never save again.** Fill the browser's storage, and add a paper in one tab. Then delete an old trip in a second tab, to make room. The first tab goes on failing, and its new papers go at a reload, though it does warn of that. Deleting the old trip in the first tab instead saves them.
- **The line above a report in kilometers still gives miles,** as in "Trip 1 · 300 miles" over 483 kilometers. It isn't printed.

## 2027-01-08, a second look, at 04b4f44

I drove the built page in Chromium, where the review above didn't go, and found one more bug. The code hasn't changed since that review, so its two bugs are still open.

I tried several dates at one reading, years from 1 to 20266, Start the missing trip, sorting the tables, switching units and quarters, units that look like formulas or paths, a double tap and a held key on Remove, the Back button, a frozen tab, and a trip that another tab deletes. I also tried a trip of 1,200 papers, a quarter of 280 trips, printouts of several pages, and a quarter's figures on a narrow phone. About 3,500 random actions in two tabs raised no error, and at about 300 checks the open trip's miles agreed with its saved papers.

### Bug

**3. A stop on a later day is refused as a repeat, so the miles after it can go to the wrong quarter.**

- **Input:** a truck parks overnight at a quarter's end. Enter stops in Ohio at 1,000 on Sep 29, 2026, and at 1,900 on Oct 2. Then enter its arrival, a stop in Toledo, Ohio at 1,400 on Sep 30, and its departure, a stop in Toledo, Ohio at 1,400 on Oct 1. Finish the trip, and open Quarters.
- **Right answer:** both Toledo stops are taken, and Q3 has 400 miles and Q4 has 500. SPEC.md says that papers come in any order. README.md says that a reading takes the latest of its dates, and that a dated stop at a quarter's end makes the division exact. It says "whatever its date" only of receipts.
- **What it did:** it refused the Oct 1 stop with "That paper is already on this trip", though no paper had that date. Finish asked about the unsaved paper, which the page had just said was already there. After Finish anyway, Q3 had all 900 miles and Q4 had none, and both were Ready. Entering the departure before the arrival gave 400 and 500, and so did spelling the second town "toledo". Two stops with no town are refused in the same way.
- **Start the missing trip leads to it too.** Finish the ticket's trip 1, and a trip in Indiana from 1,700 on Oct 5 to 1,800. The missing trip opens with a stop at 1,300 on Sep 29. Its real first stop, in Indiana at 1,300 on Oct 2 with no town, is refused, and its 400 miles go to Q3, with both quarters Ready.

### For the owner to decide

These follow from limits that README.md names or implies. I saw each one, and none is in the list above.

- **A quarter can be Ready while a draft shows that miles are missing.** The ticket's trip 1 ends at 1,300 on Sep 29, and a draft runs from 1,700 to 1,800 on Oct 1. Q3 is Ready, and could be filed. It shows the gap of 400 miles, and turns Not ready, only once the draft is finished.
- **Lost receipts on short trips are never noticed.** Each trip's tank is estimated alone, and the gauge begins as "Not known". Twenty trips of 500 miles, end to end with no receipt, raise no question, and their quarter is Ready with 10,000 miles and no fuel.
- **A state can be crossed in no miles.** With stops in Ohio at 1,000 and Illinois at 1,400, and crossings from Ohio to Indiana and from Indiana to Illinois both at 1,100, the trip finishes unquestioned. Indiana has no row, and the quarter is Ready. Copying one reading twice is enough to cause it.
- **The trips have no backup.** Clearing the browser's site data erases them all, and the page opens on the sample without a word. The CSVs have only totals, and nothing can be imported.
