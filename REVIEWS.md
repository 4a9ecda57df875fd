# Reviews

## 2027-01-08, at 32846c9 (heaps)

One bug, in Undo. No wrong figure was found.

### What was tried

All of it was on the built page, in Chromium.

- 120 generated books with heaps, gaps, one-way roads, weak bridges and the largest numbers, against a separate model in exact fractions. The totals, each step's minute, shortages, the chart's figure, the hopper needed and spares' verdicts all agreed. So did 120 new heaps, 120 splits and 263 offers once they were accepted.
- Odd numbers in the forms, odd names, double clicks, Ctrl+Z in a dialog, and two tabs.
- Files that were empty, cut short, doubled or nested, or had a repeated id or a heap below 0. Each was refused.
- A sheet of 96 steps printed to PDF, the legend on a phone, and a county of 3,120 segments, where nothing took over 3 s.

### Bugs

**1. Undo forgets all but the last 200 changes without a word, so a book that was replaced can be lost for good.**

- **Input.** Give North Ridge a heap of 2 t, to stand for the dispatcher's own work. Choose Book, Open the sample county, and Replace. Open Highway, and switch step 1 between "Drive only" and "Plow lane 1" 200 times. Then press Undo for as long as it's enabled. Use one tab, and don't reload.
- **Right answer.** The dispatcher's book is back, with its heap of 2 t. The dialog said "It replaces the book that's open. Undo brings that back, until you leave the page." README.md says that every change can be undone "until the page is closed or another tab changes the book". Neither gives a limit.
- **What it did.** Undo is disabled after 200 presses, with the sample open and a heap of 0. Nothing warns of it, and the page offers no other way back to the replaced book. With 199 changes, it does come back. The same happens after Start an empty book and adding 200 junctions, which is ordinary work for a new county.

### For the owner to decide

Each of these follows a rule or a gap that README.md gives, and each was seen. They could still hurt someone.

- **A driver is only warned off the weak bridges on a shortest way across a gap.** With three ways across, of 1, 2 and 9 miles, and a bridge that's too weak on the first two, the sheet only says not to cross the first. It doesn't give the safe way, so the natural second choice is the other weak bridge.
- **The way home isn't checked.** A truck of 20 t may have a route that ends where the only road out has a bridge of 10 t. Findings says "Every route is unbroken".
- **Lanes that no truck can reach count as cleared and on time.** If a gap has no way across, the gap is reported, but the lanes after it aren't listed as missed, and the gap takes no time.
- **A heap counts on a bridge.** That's README.md's open question. A heap of 1.6 t on West Farms is refused, though the ticket allows up to 3 t. It's the safer reading.
- **Two tabs that save at the same instant lose one change, and neither says so.** That happened in 10 of 10 tries that were timed by a script. One person is unlikely to manage it.
- **A misspelled bridge limit in the browser's saved book is read as no limit,** with no warning. It takes an edit by hand, and a file like that is refused.

README.md also says that an older page can lose the heaps by saving over the browser's book. A tab of the last version that was left open didn't: it said that its change wasn't saved, and the heap stayed.

### On looks, and not counted as a bug

In the ticket's first case (North Ridge open, with a heap of 1.9 t, at 1400 by 900), the truck's mark covers the middle of the map's "Out of salt" flag, so that it can't be read. The panel still gives the shortage.
