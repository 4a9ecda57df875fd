# Snowplow Route Book

This is a county's book of roads, trucks and plow routes, for the dispatchers who revise those routes each fall. It finds the lanes that nobody clears, those that are cleared late and the routes that run out of salt, and it helps to mend them. It runs in the browser with no server, and is written in Stet, whose pages are experimental. It has only been tried in Chromium.

## Mend your first finding

Run this in the project's folder, and open http://127.0.0.1:8080 once the page is built.

    stet run --watch

The first visit opens a sample county that has nine things wrong with it. One is that nobody plows State Road 7 south from the Courthouse.

1. In **Findings**, under "Lanes nobody clears", click **State Road 7, southbound**. Three routes offer to take the lane on. The best is Lakeside, which would go 3.20 mi more and clear it at minute 71, on time.
2. Click **Add to Lakeside**.
3. Click the **Back** arrow beside the road's name.

| | Before | After |
|-|-|-|
| Findings | 9 | 7 |
| Lane-miles cleared | 92% | 94% |
| Lane-miles missed | 12.00 | 8.80 |
| Lane-miles late | 10.20 | 10.20 |
| Salt for all routes | 50,470 lb | 51,430 lb |

Two findings went, because Lakeside also had a *gap* there: one of its steps didn't begin where the one before had ended. The change is already saved in your browser, and **Undo** (Ctrl+Z) takes it back.

## The rest of the page

- **Findings** lists the routes with problems, and the missed and late lanes by priority. **Edit targets** sets how soon each priority has to be clear, and the loading time.
- **Routes** has each route's steps with their minutes, a chart of its salt and a driver's sheet to print. While one is open, click a junction on the map to send it there, or a lane to plow it. Click a step's number to add steps after that one, and drag its handle to move it. **Edit route** sets its speeds and its *heap*, which is salt piled on above a full hopper.
- **Roads** and **Junctions** can be edited from their tables or on the map. Open a segment to split it.
- **Trucks** has the fleet. Retire one to see which spares can take its route.
- **Let it snow** sends every truck out on the map, by the book's clock. A truck drives across a gap by a shortest way, and waits while it loads.
- The **Book** menu downloads a copy, opens one, or starts an empty county.
- On a phone, the **Legend** button explains the map's marks.

## Its rules

### What must always hold

1. Coverage is counted for each lane and direction, and driving with the blade up never counts.
2. Splitting a segment preserves every route's length.
3. A truck is never assigned a route with a bridge that it's too heavy for.

### Trucks and bridges

- A truck has one route at most.
- Wherever a bridge is judged, a truck weighs its empty weight, a full hopper and its route's heap. It may weigh exactly the limit. The fleet's table gives a truck's own weight and hopper, with no heap.
- A bridge that the driver can't avoid is on the route. So a truck is also too heavy if a gap has a way across, obeying one-way roads, and every such way has a bridge too weak for it. The page then names one that's on a shortest way. No truck comes off, or is called too heavy, for any other reason.
- If the truck can go around, it may have the route. The gap's report then names each bridge that's too weak for it on any shortest way across, as one not to cross.
- An assignment, or a change to a route's steps, start or heap, is refused if the truck would be too heavy. The refusal blames the heap only if the truck could cross the named bridge without it.
- A change to a truck, or adding, editing or deleting a segment, is kept even if a truck is then too heavy. The truck comes off, the page says so, and one Undo restores both.
- A saved book or a file with a truck that's too heavy for a gap opens with that truck taken off, and the same notice. Opening the browser's book doesn't save it, so that notice comes at each visit until the next change.

### Routes, lanes and gaps

- A pass plows and salts one lane. Lane 1 is at the shoulder, and there are up to 8 each way.
- A route with no truck clears nothing. The share of lane-miles that's cleared is rounded down.
- A gap, a wrong-way step, a missing lane or a shortage of salt is reported, but not refused, and the route still covers the lanes that it plows. A route needn't end where it starts.
- A gap adds no miles or salt, and one with no way across is an ordinary gap.
- The way across a gap is the shortest that the truck may use, and with no truck it ignores bridges. The clock, **Close the gap** and the driver's sheet all go by it.
- The sheet gives that way just before the next step, as each road and the junction that it leads to, or says that there is none. If the names could mean either of two roads, it adds the length and the bridge limit of the one to take.

### Salt and heaps

- A truck leaves with a full hopper and its route's heap, and spreads at the route's rate while the blade is down. It refills both wherever a step begins at a salt shed, but not where a gap begins at one or passes one. So removing a step can make a route short of salt.
- A heap is from 0 to 3 tons, in tenths, and is 0 for a new route or one that was saved without it. It stays with the route when that changes trucks or has none. The open route and its sheet give the heap, if there is one.
- A route is short of salt exactly when a stretch between refills takes more than the hopper and the heap together. The chart, Let it snow, offers and each spare's salt go by that too.
- The hopper that a route is said to need is smaller by its heap. If it has a heap and that alone is enough, any hopper will do. A route that has none and spreads no salt needs a hopper of 0 lb.
- A route's total salt is what it spreads, and the total for all routes includes those with no truck. Salt is shown rounded up to a pound, and a ton is 2,000 pounds.

### The clock and late lanes

- The book has a target for each priority, of 1 to 1,440 minutes, and a loading time of 0 to 30 minutes a ton. Each route has a plowing and a driving speed, of 5 to 60 mph. All are whole numbers. Until they're set, the targets are 60, 90, 120 and 180 from emergency to local, loading takes 2 minutes a ton, and the speeds are 25 and 35 mph.
- Every truck leaves at minute 0. A step goes at the plowing speed with the blade down, and else at the driving speed.
- A refill takes the loading time for all the salt that the steps since the last one call for, whatever the hopper and the heap hold. Running out doesn't stop the clock.
- A gap takes as long as driving the way across it, or no time if there is none. So a heap that sends a truck around a bridge can make its route take longer.
- Times add up exactly, and are rounded up to a minute only to be shown or compared.
- A lane's minute is the earliest at which a route with a truck finishes a step that plows it. Routes that finish it in the same whole minute tie, and the first one listed wins. The map gives the lane that route's color.
- A lane is late if its minute is past its target. It still counts as cleared, and nothing is refused for lateness. A missed lane is never also late.
- Every step that plows a late lane is marked, on any route. A pass in a lane that doesn't exist is never late.

### Offers

- For a missed or a late lane, a route considers lowering its blade on any step that drives by, and a shortest detour from each point in the route. For a late lane, only those that bring it on time count, and the old pass stays where it is.
- A detour comes back to where it left the route. One that leaves at a gap closes the gap, and its extra miles include that.
- A route offers its best, and the routes' offers are ranked the same way: by enough salt, then the fewest late lanes left in the book, the fewest extra miles, the lane's earliest minute, and the first route listed. Of a route's equally good offers, it makes the one that lowers its blade, or else the earliest detour.
- Whatever an offer says is true once it's accepted.

### Roads and forms

- A segment runs north and south if it's drawn steeper than a diagonal, and else east and west. If its ends are at one place, From to To is eastbound. So moving a junction can change directions, and its form says so.
- Both parts of a split segment keep its weight limit, since the book doesn't know where the bridge is. They keep its directions too, with two exceptions under Its limits. The new junction is drawn up to 0.01 mi aside, each way, where that's needed.
- When a segment's ends are changed, an end that's still one of its junctions, in either box, keeps its part. A step that left it still leaves it, and one that arrived there still does. If both ends are new, the new From stands for the old From.
- Lane counts keep their direction too, and the form saves what it shows. A new segment has no direction to keep, so its counts stay in their boxes.
- Splitting a segment or swapping its ends changes no route's time, and makes no on-time stretch of lane late. A swap also changes no route's length, salt, gaps or truck, nor which lanes are cleared.
- Every number field says its range, and how many decimals it takes.

### Saving and Undo

- Every change is saved in the browser. Undo and Redo reach through every change, however many, until the page is closed or another tab changes the book.
- If the browser can't save, a warning stays up until a later change is saved, and the page asks before it's left.
- The same goes for a tab that's open when the site's data is cleared, unless it has never had a saved book. It keeps its book and its Undo, and saves nothing until its next change, which saves the whole book.
- If another tab saves while either warning is up, this one takes no more changes, so download its book and reload.
- A saved book that can't be read is kept, and the Book menu downloads it.
- A saved book or a file is checked each time that it's read. It isn't opened if it names something that's missing, has a number out of range, gives a route a retired truck or another route's, or has a truck that's too heavy for one of its steps. A file is also refused if it has used up half of its ids, or has an unknown field, which could be a misspelled limit. In the browser's own book, an unknown field is skipped.

## Its limits

- The way home after a route's last step isn't checked, so a route may end where every road out has a bridge that's too weak for its truck.
- If a gap has no way across, it's reported, but the lanes after it count as cleared, and at minutes that allow no time for it.
- A detour takes one shortest way out and one back, even if a longer one would pass a shed. So a lane with no offer may still be mended by hand.
- Finding offers takes time by the square of a route's steps. In a county of 760 segments, a segment with two missed lanes opens in about 0.2 s if each route has 38 steps, and in about 1.3 s if one route has 760. It also grows with the missed lanes. In a county of 1,740 segments and 60 routes of 116 steps, a segment with two opens in about 3 s, and one with 14 in about 18 s. Accepting an offer there, or splitting it, takes about as long again.
- The drawing is in hundredths of a mile. So a split may not keep a segment's directions if its ends are drawn no more than 0.01 mi apart both across and down, or if it's drawn exactly 0.01 mi farther down or up than across. Each part is then named by its own drawing, like any segment, so one that's a dot or an exact diagonal runs east and west. A split that an older version of the page made keeps its directions until its junction is moved.
- An older version of the page refuses a file from this one. If it saves over the browser's book, the heaps are lost, and with one from before the clock, so are the targets and speeds.
- Undo is limited only by the browser's memory. A change keeps about 1 KB in the sample, and from 6 to 60 KB in a county of 1,740 segments.
- Another tab's change closes an open form.
- If two tabs save within a few milliseconds, one change can be lost with no warning, since a browser has no lock on its storage.
- A tab can only warn that the site's data was cleared once the browser tells it. One that's frozen until another tab has saved a new book takes that for an ordinary change.
- Files are meant to be written by the page, so blank names in one aren't looked for, and a refusal gives no line.
- If the browser's own saved book is edited by hand, a misspelled bridge limit in it is read as no limit, with no warning.
- A "Gap" or "Out of salt" flag moves aside for the map's names and signs. If there's no clear place nearby, it covers as little as it can. A truck's mark can still cover a flag, but the route's panel gives the same finding.

## What's proved

`stet prove --thorough` proves the claims in site/src/rules/, for every book. The proofs stop at that folder, and say that an answer is right if one is given. It isn't proved that nothing panics.

- **Bridges.** No change leaves a truck on a route that it's too heavy for, on its steps or in its gaps, nor a retired truck on a route, nor a truck on two. Opening a saved book takes off the trucks that are too heavy for a gap, and changes nothing else.
- **The way across a gap.** The sheet leaves out no gap, and each road of a way that it gives has a lane in that direction and bears the truck.
- **Changes.** Each change to the targets, the loading time, a junction, a segment, a truck or a route stores just what it was given. The rest of the book is left alone, except that overweight trucks come off and steps follow a segment's ends, as the rules say.
- **Refusals.** A refused change leaves the book as it was. The rules refuse one only if it:
  - names something that isn't in the book, or deletes something that's in use;
  - gives a segment no lanes or the same junction at both ends, or splits one at or past its end;
  - gives a route a truck that's retired, retiring, busy or too heavy;
  - changes a route's heap, steps or start so that its own truck is too heavy.
- **Coverage.** A lane is listed as missed, once, exactly when no route with a truck plows that lane in that direction. The list runs from emergency roads to local ones, and gives true causes. The lane-miles missed and the percentage cleared follow from it, and 100% means every lane.
- **Splitting.** The parts meet at a new junction with no shed, and differ from the whole only in their ends and lengths. Every route follows them in order, with the blade as it was, and keeps its length, its blade-down length, its exact time and its truck. The same stretches of lane are missed, and none that was on time becomes late. Both parts keep the whole's compass directions, but for the two exceptions under Its limits.
- **Swapping.** Swapping a segment's ends and its two lane counts changes no route's length, faults or truck, nor its salt or its time at any step. The same lanes are missed, and the same are late.
- **Continuity.** A route has no faults exactly when each step begins where the truck is, in a lane that exists in its direction. Every fault is listed once, in order, with its true kind and step, and a gap with its two junctions.
- **Salt.** The totals and shortages follow the rules on salt, and a shortage's step and mile are where the salt first runs out. The hopper that a route is said to need is the smallest that would do. A route never has enough salt only by overloading a bridge on its steps.
- **The clock.** Each step's minute and each route's time follow the rules on the clock, including the length of the shortest way across each gap.
- **Late lanes.** A lane is listed as late, once, exactly when it's cleared but not by its target. The list runs from emergency roads to local ones, and then latest first. A lane's minute is the earliest at which it's cleared, and the route that's named does clear it then. The oldest route wins a tie.
- **Spares.** The list has every spare once, and no other truck: first those that can take the route, then those that are short of salt, and last those that are too heavy. Each runs out at the mile, or is over the limit of the bridge, that's given. Any that isn't too heavy is accepted, and retiring a truck changes no other truck's route.
- **Offers.** An offer changes only its route's steps, which then plow the offered lane, all that they plowed before, and nothing else. All that it said is true once it's accepted. A late lane only gets offers that bring it on time, an on-time lane gets none, and the offers are in the order of the ranking.
- **Unsaved work.** A tab keeps a change that the browser wouldn't save. If its book is unsaved, or the browser's is gone, no news from the browser takes that book away, and it only counts as saved if the browser has the same one.

## What's only tested

`stet test --thorough --scripts` runs the tests. The page tests need Chromium, and can take half an hour.

- **The page.** The tests compare what it shows with the rules' answers, on generated books too, and what each form saves with what was entered. Examples cover the walk-through above, the drawing, the keyboard, a phone's width and a county of 760 segments. That the browser's own bubble gives a number's range was only checked by eye.
- **Which roads are taken,** by Close the gap, a click on the map, a detour, the sheet or Let it snow. Slow models check that a way is found if there is one, that it joins up, is legal and is the shortest, which of a gap's weak bridges are named, and where each truck is at any moment.
- **Offers.** A model tries every choice, to check that a route makes an offer when it has one, and makes its best. The tests also check that a detour can be driven, and that the book accepts it.
- **Saving and Undo.** Books are saved and read back, and so are some from before the clock and heaps. Two tabs add, undo, redo, reload and clear the site's data in generated orders, with storage full or not, to check that no change is lost without a warning. Undo is tried through 1,002 changes.
- **Smaller rules.** These are the reason that's given for a refusal, that a split changes no gap or shortage, where its junction is drawn, that a compass direction suits the drawing, which lane a new step plows, and that routes are listed oldest first.

## The code

Everything is in site/src/.

- rules/ has no vars or views, and book.stet is the place to start. The times are in clock.stet, lateness.stet and detours.stet. The head of exits.stet is a guide to the three searches of the roads, and tab_copy.stet has the states that a tab's book can be in.
- store.stet holds the open book and makes each change. persistence.stet saves it, history.stet has Undo, and book_findings.stet works out what's wrong with it.
- map/, panels/ and dialogs/ draw it.
- The page tests share the helpers in dispatcher.tests. The spec functions, wording.tests and the models in rules/model.tests and rules/gaps.tests look like copies of the code that they check. Keep them apart from it, so that one slip can't change both.

The page uses Stet's look, data_table, sortable, panes, gestures, undo, uploads, icons, dialog, toasts, tabs, menus, tooltips and shortcuts. It leaves two parts that might have fit.

- **extra/zoomable** is for a picture that has edges, and a county grows wherever a junction is put. So the map uses extra/gestures, as that guide advises, with zoomable's buttons.
- **widgets/combobox** gives a form the option whose label was typed, and two junctions may share a name. The forms use a plain select, and on a large map it's quicker to click the junctions.
