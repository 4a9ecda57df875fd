# Reviews

## 2027-01-08, at 32846c9 (heaps)

One bug, in Undo. No wrong figure was found.

### What was tried

All of it was on the built page, in Chromium.

- 120 generated books with heaps, gaps, one-way roads, weak bridges and the largest numbers, against a separate model in exact fractions. The totals, each step's minute, shortages, the chart's figure, the hopper needed and spares' verdicts all agreed. So did 120 new heaps, 120 splits and 263 offers once they were accepted.
- Odd numbers in the forms, odd names, double clicks, Ctrl+Z in a dialog, and two tabs.
- Files that were empty, cut short, doubled or nested, or had a repeated id or a heap below 0. Each was refused.
- A sheet of 96 steps printed to PDF, the legend on a phone, and a county of 3,120 segments, where nothing took over 3 s.

### Bugs

**1. Undo forgets all but the last 200 changes without a word, so a book that was replaced can be lost for good.**

- **Input.** Give North Ridge a heap of 2 t, to stand for the dispatcher's own work. Choose Book, Open the sample county, and Replace. Open Highway, and switch step 1 between "Drive only" and "Plow lane 1" 200 times. Then press Undo for as long as it's enabled. Use one tab, and don't reload.
- **Right answer.** The dispatcher's book is back, with its heap of 2 t. The dialog said "It replaces the book that's open. Undo brings that back, until you leave the page." README.md says that every change can be undone "until the page is closed or another tab changes the book". Neither gives a limit.
- **What it did.** Undo is disabled after 200 presses, with the sample open and a heap of 0. Nothing warns of it, and the page offers no other way back to the replaced book. With 199 changes, it does come back. The same happens after Start an empty book and adding 200 junctions, which is ordinary work for a new county.

### For the owner to decide

Each of these follows a rule or a gap that README.md gives, and each was seen. They could still hurt someone.

- **A driver is only warned off the weak bridges on a shortest way across a gap.** With three ways across, of 1, 2 and 9 miles, and a bridge that's too weak on the first two, the sheet only says not to cross the first. It doesn't give the safe way, so the natural second choice is the other weak bridge.
- **The way home isn't checked.** A truck of 20 t may have a route that ends where the only road out has a bridge of 10 t. Findings says "Every route is unbroken".
- **Lanes that no truck can reach count as cleared and on time.** If a gap has no way across, the gap is reported, but the lanes after it aren't listed as missed, and the gap takes no time.
- **A heap counts on a bridge.** That's README.md's open question. A heap of 1.6 t on West Farms is refused, though the ticket allows up to 3 t. It's the safer reading.
- **Two tabs that save at the same instant lose one change, and neither says so.** That happened in 10 of 10 tries that were timed by a script. One person is unlikely to manage it.
- **A misspelled bridge limit in the browser's saved book is read as no limit,** with no warning. It takes an edit by hand, and a file like that is refused.

README.md also says that an older page can lose the heaps by saving over the browser's book. A tab of the last version that was left open didn't: it said that its change wasn't saved, and the heap stayed.

### On looks, and not counted as a bug

In the ticket's first case (North Ridge open, with a heap of 1.9 t, at 1400 by 900), the truck's mark covers the middle of the map's "Out of salt" flag, so that it can't be read. The panel still gives the shortage.

## 2027-01-08, at 1ac5321 (a second look)

One small bug, in the compass directions after a split. No wrong figure or panic was found. The code hasn't changed since the review above, so its bug in Undo is still open.

### What was tried

All of it was on the built page, in Chromium, and where the review above didn't look.

- 8,400 random clicks, drags, keys, forms and changes of window size, in 12 runs. Nothing panicked, and Findings was the same after a reload.
- A click on each of the sample's 44 lanes with a route open, taps and a pinch on a phone, and swapping the ends of all 20 segments, with uneven lanes and one-way roads.
- Undo while a step or a junction is held, in a search box, and of a lane count under an open route. Splitting, accepting an offer and retiring every truck during Let it snow.
- Searching, sorting and paging the tables. A sheet printed on A4 from a phone in dark mode.
- The same file opened twice, a file with a byte order mark, two unreadable books in turn, and another tab's change while this one was frozen, behind the Back button or asking whether to replace the book.
- A county of 1,740 segments, with 60 routes of 116 steps.

### Bugs

**1. After a split next to a junction, a road that runs north and south is called eastbound and westbound.**

- **Input.** In the sample, open Hollow Road, which runs south from Pine Hollow. Split it at 0.01 mi, at a junction named Bridge End. Open North Ridge's driver's sheet.
- **Right answer.** Step 2 is "Hollow Road, northbound" and step 11 is "Hollow Road, southbound", as those trips were before the split. The road hasn't moved, and the form takes splits from 0.01 mi.
- **What it did.** Step 1 is northbound, step 2 "westbound", step 11 "eastbound" and step 12 southbound. The segment's panel names its lanes the same way, and so does Findings if they're missed, as on Swamp Lane. A split at 0.01 mi changed the direction on 8 of the sample's 20 segments. At 0.02 and 0.05 mi it changed only one, on Lake Road, which is nearly diagonal. The harm is small, since the part is short and its junctions are named rightly.

### For the owner to decide

Each of these was seen.

- **Does a truck refill if a gap begins at a shed?** README.md says that it refills "whenever it sets off from a junction with a salt shed", and also that a gap has "no refill on the way". The page doesn't refill it. Give Lakeside Truck 5 and 400 lb a lane-mile, and it has 1,680 lb to spare. Remove step 5, so that it plows less and leaves Eastport by a gap, and it's 1,160 lb short. For salt, that's the safer reading.
- **Moving a junction can change a driver's directions,** though its form says that it "only changes the drawing". Move Eastport from 13.7 to 14 miles east, and step 4 of Lakeside's sheet turns from northbound to eastbound.
- **Clearing the browser's site data also takes the book from a tab that's open.** The sample replaces it at once, with no notice, and Undo is disabled. So there's no chance to download the last copy.
- **A wide road with many missed lanes holds up the page.** In the large county above, a segment with 2 missed lanes opens in 3 s, and one with 14 in 18 s. Accepting an offer there, or splitting it, takes about as long again. README.md's limits only give the time for two lanes, in a smaller county.
