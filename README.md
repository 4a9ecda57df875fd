# Snowplow Route Book

A county's book of roads, trucks and plow routes. It finds the lanes that nobody clears, those that are cleared late and the routes that run out of salt, and helps a dispatcher mend them. It runs in the browser with no server, and is written in Stet, whose pages are experimental. It has only been tried in Chromium.

    stet run --watch                   # serves the page
    stet prove --thorough              # proves the claims
    stet test --thorough --scripts     # the page tests need Chromium

## Using it

The first visit opens a sample county that has a few things wrong with it.

- **Findings** lists the routes with problems, and the uncovered and late lanes by priority. Open a lane to see which routes could take it on, for how many extra miles and by when. **Edit targets** sets the targets and the loading time.
- **Routes** has each route's time, its steps with their minutes, a chart of its salt and a driver's sheet to print. While one is open, click a junction on the map to send it there, or a lane to plow it. Click a step's number to add steps after that one, and drag its handle to move it. Its speeds and its heap are under **Edit route**.
- **Roads** and **Junctions** can be edited from their tables or on the map. Open a segment to split it.
- **Trucks** has the fleet. Retire one to see which spares can take its route.
- **Let it snow** sends every truck out on the map, by the book's clock. A truck drives across a gap by a shortest way, and waits while it loads.
- On a phone, the **Legend** button explains the map's marks.

Every change is saved in the browser, and can be undone (Ctrl+Z) until the page is closed or another tab changes the book. Undo and Redo reach through every change, however many. The **Book** menu downloads a copy, opens one, or starts an empty county.

If the browser can't save, a warning stays up until a later change is saved, and the page asks before it's left. If another tab saves meanwhile, this one takes no more changes, so download its book and reload. The same goes for a tab that's open when the site's data is cleared. It keeps its book and its Undo, and saves nothing until its next change, which saves the whole book. A tab that has never had a saved book gives no warning. A saved book that can't be read is kept, and the Book menu downloads it.

## Its rules

These three are the brief's.

1. Coverage is counted for each lane and direction, and driving with the blade up never counts.
2. Splitting a segment preserves every route's length.
3. A truck is never assigned a route with a bridge that it's too heavy for.

These are the owner's, on gaps.

- A bridge that the driver can't avoid is on the route. So a truck is also too heavy for a route if there's a way across one of its gaps, obeying one-way roads, and every such way has a bridge too weak for it. The page names one that's on a shortest way across. No truck comes off, or is called too heavy, for any other reason.
- If the truck can go around, it may have the route. The gap's report then names each bridge that's too weak for it on any shortest way across, as one not to cross.
- The driver's sheet gives the way across each gap, just before the next step: each road and the junction that it leads to, in order. It's the shortest way that the truck may use with its heap, and the one that Close the gap takes. With no truck, bridges are ignored. If there's no way across, the sheet says so.
- A gap with no way across is an ordinary gap. Gaps add no miles or salt, and the lanes after one still count.
- A truck refills only where a step begins at a salt shed, and not where a gap does. So removing a step can make a route short of salt.
- An assignment, or a change to a route's steps or start, that would break rule 3 is refused. A change to a truck, or adding, editing or deleting a segment, is kept. The truck comes off, the page says so, and one Undo restores both.
- A saved book or a file with a truck that's too heavy for a gap opens with that truck taken off, and the same notice.

So are these, on forms.

- When a segment's ends are changed, an end that's still one of its junctions, in either box, keeps its part. A step that left it still leaves it, and one that arrived there still does. Lane counts keep their direction too, and the form saves what it shows. If both ends are new, the new From stands for the old From.
- So swapping a segment's ends changes no route's length, salt, gaps or truck, nor which lanes are cleared.
- Every number field says its range, and how many decimals it takes.

And these, on compass directions.

- Both parts of a split segment keep the directions that the whole had, wherever they're named. The limits below give two exceptions.
- Directions follow the drawing, so moving a junction can change them, and its form says so.

And these, on the clock.

- The book has a target for each priority, of 1 to 1,440 minutes, and a loading time of 0 to 30 minutes a ton. Each route has a plowing and a driving speed, of 5 to 60 mph. All are whole numbers. New books, and older ones, begin with targets of 60, 90, 120 and 180 from emergency to local, 2 minutes a ton, and 25 and 35 mph.
- Every truck leaves full at minute 0. A step goes at the plowing speed with the blade down, and else at the driving speed.
- A refill takes the loading time for all the salt that the steps since the last one call for, whatever the hopper holds. Running out doesn't stop the clock.
- A gap takes as long as driving the shortest way across that the truck may use, with no refill on the way. With no truck, bridges are ignored. With no way across, it takes no time.
- Times add up exactly, and are rounded up to a minute only to be shown or compared.
- A lane's minute is the earliest at which a route with a truck finishes a step that plows it, and the first route listed wins a tie. The lane is late if that's past its target. It still counts as cleared, a missed lane is never also late, and nothing is refused for lateness.
- Splitting a segment or swapping its ends changes no route's time, and makes no on-time stretch of lane late.

And these, on offers.

- For a missed or a late lane, a route considers lowering its blade on any step that drives by, and a shortest detour from each point in the route. For a late lane, only those that bring it on time count, and the old pass stays where it is.
- A route offers its best, and the routes' offers are ranked the same way: enough salt, then the fewest late lanes left in the book, the fewest extra miles, the lane's earliest minute, and the first route listed.
- Whatever an offer says is true once it's accepted.

And these, on heaps.

- Each route has a heap of 0 to 3 tons, in tenths, which its truck takes on above a full hopper whenever it leaves or refills. New routes, and those in older books, have 0. With no heap, every answer is as it was before there were heaps.
- A route is short of salt exactly when a stretch between refills takes more than its truck's hopper and its heap together. The chart, Let it snow, offers and each spare's salt go by that too.
- The heap stays with the route when it changes trucks or has none, and changes no truck's own hopper.
- The hopper that a route is said to need is smaller by its heap. If the heap alone is enough, any hopper will do. That's only said of a route with a heap, so one that has none and spreads no salt needs a hopper of 0 lb.
- The open route and its driver's sheet give the heap, if there is one.
- A route's total salt is still what it spreads, and the heap adds nothing to a refill's time.
- A heap counts on a bridge. On its route, a truck weighs its empty weight, a full hopper and the heap, wherever a bridge is judged: for steps, gaps, spares, offers and the ways that the page finds. So a heap can send a truck the long way across a gap, which takes longer.
- A heap that would make the route's truck too heavy is refused, as a change to its steps would be. In the sample, West Farms can have 1.5 t at most with its own truck, and Lakeside 2 t.
- A refusal blames the heap only if the truck could cross the named bridge without it.
- The fleet's table gives each truck's own weight and hopper, with no heap.

The rest were left open, so they were decided here.

- A truck is weighed fully loaded, and may weigh exactly a bridge's limit. A ton is 2,000 pounds.
- A truck has one route at most, and a route with no truck clears nothing.
- A pass plows and salts one lane. Lane 1 is at the shoulder, and there are up to 8 each way.
- A truck leaves full, and spreads at its route's rate while the blade is down.
- A gap, a wrong-way step, a missing lane or a shortage of salt is reported, but not refused. Such a route still covers the lanes that it plows. A route needn't end where it starts.
- A detour comes back to where it left the route. One that leaves at a gap closes the gap, and its extra miles include that.
- If the names in a way across a gap could mean either of two roads, the sheet adds the length and the bridge limit of the one to take.
- The salt for all routes includes those with no truck. Salt is shown rounded up to a pound, and the share that's cleared is rounded down.
- A segment runs north and south if it's drawn steeper than a diagonal, and else east and west. If its ends are at one place, From to To is eastbound. A split's junction is drawn up to 0.01 mi aside, each way, if that keeps the parts' directions.
- Both parts of a split segment keep its weight limit, since the book doesn't know where the bridge is.
- Opening the browser's saved book doesn't save it. So a notice that a truck came off then comes at each visit, until the next change.
- A new segment has no direction to keep, so in its form the lane counts stay in their boxes.
- Two routes tie for a lane if they finish it in the same whole minute. The map gives a lane the color of the route that clears it first.
- Every step that plows a late lane is marked, on any route. A pass in a lane that doesn't exist is never late.
- Of a route's equally good offers, it makes the one that lowers its blade, or else the earliest detour.

## Its limits

- The way home after a route's last step isn't checked, so a route may end where every road out has a bridge that's too weak for its truck.
- If a gap has no way across, it's reported, but the lanes after it count as cleared, and at minutes that allow no time for it.
- A detour takes one shortest way out and one back, even if a longer one would pass a shed. So a lane with no offer may still be mended by hand.
- Finding offers takes time by the square of a route's steps. In a county of 760 segments, a segment with two missed lanes opens in about 0.2 s if each route has 38 steps, and in about 1.3 s if one route has 760. It also grows with the missed lanes. In a county of 1,740 segments and 60 routes of 116 steps, a segment with two opens in about 3 s, and one with 14 in about 18 s. Accepting an offer there, or splitting it, takes about as long again.
- The drawing is in hundredths of a mile. So a split may not keep a segment's directions if its ends are drawn no more than 0.01 mi apart both across and down, or if it's drawn exactly 0.01 mi farther down or up than across. Each part is then named by its own drawing, like any segment, so one that's a dot or an exact diagonal runs east and west. A split that an older version of the page made keeps its directions until its junction is moved.
- An older version of the page refuses a file from this one. If it saves over the browser's book, the heaps are lost, and with one from before the clock, so are the targets and speeds.
- Undo is limited only by the browser's memory. A change keeps about 1 KB in the sample, and from 6 to 60 KB in a county of 1,740 segments.
- Another tab's change closes an open form.
- If two tabs save within a few milliseconds, one change can be lost with no warning, since a browser has no lock on its storage.
- A tab can only warn that the site's data was cleared once the browser tells it. One that's frozen until another tab has saved a new book takes that for an ordinary change.
- Files are meant to be written by the page, so blank names in one aren't looked for, and a refusal gives no line.
- If the browser's own saved book is edited by hand, a misspelled bridge limit in it is read as no limit, with no warning.
- A "Gap" or "Out of salt" flag moves aside for the map's names and signs. If there's no clear place nearby, it covers as little as it can. A truck's mark can still cover a flag, but the route's panel gives the same finding.

## What's proved

The claims are in site/src/rules/, and the proofs stop there. These gaps apply to all that follows.

- What the page passes to the rules, what it shows of their answers, saving and Undo are only tested.
- Choosing which roads to take is only tested. That goes for Close the gap, a click on the map, an offer's detour, the way across a gap on a sheet or in Let it snow, and which of a gap's weak bridges the page names.
- The proofs say that an answer is right if one is given. It isn't proved that nothing panics.

These are proved.

- **Bridges.** No change leaves a truck on a route that it's too heavy for, a retired truck on a route, or a truck on two routes. A truck is weighed with a full hopper and its route's heap. It can cross every bridge on its steps, and if a gap has any way across, it has one that bears the truck. The way home after the last step isn't covered. Opening a saved book takes off the trucks that are too heavy for a gap, and changes nothing else.
- **The way across a gap.** Each road of a way that's found for the driver's sheet has a lane in that direction, and bears the truck with its heap. No gap is left out. That a way is found if there is one, that its roads join up from one side to the other, and that it's the shortest are only tested.
- **Changes.** Setting the targets and the loading time, or adding, editing or deleting a junction, segment, truck or route, stores just what it was given, and leaves the rest of the book alone. There are two exceptions. Editing a truck, or any of those changes to a segment, takes off the trucks that are then too heavy, and no others. And steps follow a segment's ends, as the rule on forms says.
- **Refusals.** A lower bridge limit, or a truck's new weight or hopper, is never refused. A change that's refused leaves the book as it was. The rules refuse one only if it:
  - names something that isn't in the book, or deletes something that's in use;
  - gives a segment no lanes or the same junction at both ends, or splits one at or past its end;
  - hands a retiring truck's route to that same truck;
  - gives a route a truck that's retired, busy or too heavy;
  - changes a route's heap, steps or start so that its own truck is too heavy.
- **Coverage.** A lane is listed as uncovered, once, exactly when no route with a truck plows that lane in that direction. The list runs from emergency roads to local ones. The cause that's given for an uncovered lane is true. The lane-miles missed and the percentage cleared follow from that list, and 100% means every lane.
- **Splitting.** A split at any hundredth of a mile between the ends is accepted. The parts meet at a new junction with no shed, and differ from the whole only in their ends and lengths. Every route follows them in order, with the blade as it was, and keeps its length, its blade-down length, its exact time and its truck. A lane of either part is uncovered exactly when it was before the split, and so is every other lane. No stretch of lane that was on time becomes late. Both parts have the compass directions that the whole had, but for the two exceptions under Its limits. That a direction is the right one for the drawing is only tested.
- **Swapping.** Swapping a segment's ends and its two lane counts changes no route's length, faults or truck, nor its salt or its time at any step. The same lanes are uncovered, and the same are late. That the form swaps the counts is only tested.
- **Continuity.** A route has no faults exactly when each step begins where the truck is, in a lane that exists in its direction. Every fault is listed once, in order, with its true kind and step, and a gap with its two junctions.
- **Salt.** A route's total is its blade-down miles times its rate, and the book's is the sum of those. A shortage is reported exactly when a stretch between refills takes more than the hopper and the heap together. Its step and its mile are where the salt first runs out. The hopper that a route is said to need is the smallest that would do with its heap. A route never has enough salt only by overloading a bridge on its steps.
- **The clock.** The minute when each step is done, and each route's time, follow the rules on the clock, with nothing rounded until the end. A gap takes the time of the shortest way across that the truck may use, or none if there's no way.
- **Late lanes.** A lane is listed as late, once, exactly when it's cleared but no route with a truck finishes plowing that lane, in that direction, by its target. So each lane is on time, late or missed, and never two of those. The list runs from emergency roads to local ones, and then latest first. A lane's minute is the earliest at which it's cleared, and the route that's named does clear it then. The oldest route wins a tie. That routes are listed oldest first is only tested.
- **Spares.** The list has every spare once, and no other truck. First come those that "can take it", which are light enough and have enough salt. Next are those that are short, and each runs out at the mile that's given. Last are those that are too heavy for the route, and each is over the limit of the bridge that's named. Any that isn't too heavy is accepted, whether it's assigned or takes over from a retiring truck. Retiring a truck changes no other truck's route.
- **Offers.** An offer changes only its route's steps. The route then plows the offered lane, all that it plowed before, and nothing else. Once an offer is accepted, what it said is true: the extra miles, "Short of salt", the lane's minute, whether that's late, and how many on-time lanes it makes late. A late lane only gets offers that bring it on time, and an on-time lane gets none. The offers are in the order of the ranking. It's only tested that a route makes an offer when it has one, that it's the route's best, that its detour can be driven, and that the book accepts it.

## What's checked as it runs

A saved book or a file is checked each time that it's read, and isn't opened if it breaks a rule under Bridges other than the one for gaps, names something that's missing or has a number out of range. A file is also refused if it has an unknown field, which could be a misspelled limit, or has used up half of its ids. In the browser's own saved book, an unknown field is skipped.

## What's only tested

- On books that are generated by every kind of change:
  - against a slow model, that a way is found whenever there is one and is the shortest, and the rehearsal's step, place and salt at any moment;
  - against a model that tries out every choice on a copy of the book, that a route makes an offer whenever it has one, and makes its best;
  - that the rehearsal's way across a gap takes the time that the clock allows;
  - against a list of every way across a gap, that the sheet's way is a shortest of those that the truck may use, that the bridge that's named is on a shortest one, and that a gap's report names just the weak bridges on those;
  - that a refusal blames the heap just when the truck could cross without it;
  - that a way is legal, and that a detour is accepted and adds no fault;
  - that a split changes no gap or shortage;
  - that a saved book reads back.
- By examples worked out by hand: the reason that's given for a refusal, that a way or an offer keeps off a bridge that only the heap overloads, where a split's junction is drawn, and which lane a new step plows.
- That the page shows the rules' answers. read_back.tests compares the findings, lists, routes, segments, offers, driver's sheets, spares and the map's colors and late marks with them, for one awkward county and for generated ones. The generated ones take up to ten minutes.
- That with no heap every answer is as before. The older tests still expect the same answers.
- That the page saves what was entered. saving.tests fills in each form, and compares the whole saved book.
- That each number field takes just what it says, at the edges of its range. That the browser's own bubble says the same was only checked by eye.
- That flags cover no name or sign, with gaps and shortages all over the sample, in four sizes of window.
- That no change is lost without a warning. two_tabs.tests has two tabs add, undo, redo, reload and clear the site's data in generated orders, with storage full or not, which takes up to a quarter of an hour.
- The rest of the page, by examples: where things are drawn, the chart, the rehearsal, notices, dragging, Undo and Redo through 1,002 changes (which takes several minutes), where new steps go, the keyboard's focus, files, an unreadable book, books from before the clock and before heaps, a route's figures on one row, the legend, a phone's width and a county of 760 segments.

## The code

site/src/rules/ has no vars or views, and book.stet is the place to start. The times are in clock.stet, lateness.stet and detours.stet. store.stet holds the open book, and map/, panels/ and dialogs/ draw it.

The page uses Stet's look, data_table, sortable, panes, gestures, undo, uploads, icons, dialog, toasts, tabs, menus, tooltips and shortcuts. It leaves two parts that might have fit.

- **extra/zoomable** is for a picture that has edges, and a county grows wherever a junction is put. So the map uses extra/gestures, as that guide advises, with zoomable's buttons.
- **widgets/combobox** gives a form the option whose label was typed, and two junctions may share a name. The forms use a plain select, and on a large map it's quicker to click the junctions.
