# Snowplow Route Book

A county's book of roads, trucks and plow routes. It finds the lanes that nobody clears and the routes that run out of salt, and helps a dispatcher mend them. It runs in the browser with no server, and is written in Stet, whose pages are experimental. It has only been tried in Chromium.

    stet run --watch                   # serves the page
    stet prove --thorough              # proves the claims
    stet test --thorough --scripts     # the page tests need Chromium

## Using it

The first visit opens a sample county that has a few things wrong with it.

- **Findings** lists the routes with problems, and the uncovered lanes by priority. Open a lane to see which routes could take it on, and for how many extra miles.
- **Routes** has each route's steps, a chart of its salt and a driver's sheet to print. While one is open, click a junction on the map to send it there, or a lane to plow it. Click a step's number to add steps after that one, and drag its handle to move it.
- **Roads** and **Junctions** can be edited from their tables or on the map. Open a segment to split it.
- **Trucks** has the fleet. Retire one to see which spares can take its route.
- **Let it snow** sends every truck out on the map, at a steady 25 mph.

Every change is saved in the browser, and can be undone (Ctrl+Z) until the page is closed or another tab changes the book. The **Book** menu downloads a copy, opens one, or starts an empty county.

## Its rules

These three are the brief's.

1. Coverage is counted for each lane and direction, and driving with the blade up never counts.
2. Splitting a segment preserves every route's length.
3. A truck is never assigned a route with a bridge that it's too heavy for.

The brief left these open, so they were decided here.

- A truck is weighed with a full hopper, and may weigh exactly a bridge's limit. A ton is 2,000 pounds.
- If a limit is lowered or a truck gets heavier, the change is kept, the truck comes off its route, and the page says so. An assignment or a step that would break rule 3 is refused.
- A truck has one route at most, and a route with no truck clears nothing.
- A pass plows and salts one lane. Lane 1 is at the shoulder, and there are up to 8 each way.
- A truck leaves full, spreads at its route's rate while the blade is down, and refills whenever it sets off from a junction with a salt shed.
- A gap, a wrong-way step, a missing lane or a shortage of salt is reported, but not refused. Such a route still covers the lanes that it plows. A route needn't end where it starts.
- Both parts of a split segment keep its weight limit, since the book doesn't know where the bridge is.

## What's proved

The claims are in site/src/rules/. A claim about a function's answer covers the calls that return. It isn't proved that nothing panics.

- **Bridges.** No book has a truck on a route with a bridge that it's too heavy for, a retired truck on a route, or a truck on two routes. A saved book or a file is checked for the same each time that it's read. The rules refuse a change to a route only for one of those reasons, or for naming something that isn't in the book. Editing a segment or a truck takes off only the trucks that are then too heavy.
- **Coverage.** A lane is listed as uncovered exactly when no route with a truck plows that lane in that direction. The list is in order of priority.
- **Splitting.** Every route keeps its length, its blade-down length and its truck, and a split at any hundredth of a mile between the ends is accepted.
- **Continuity.** A route has no faults exactly when each step begins where the truck is, in a lane that exists in its direction.
- **Salt.** A shortage is reported exactly when a stretch between refills takes more than the hopper holds, and at the first step where it does.
- **Spares.** The list has every spare and no other truck, and calls one too heavy exactly when it is. Retiring a truck changes no other truck's route.
- A change that's refused leaves the book as it was.

## What's only tested

- On generated books: the mile at which salt runs out, against a slow model; that a split changes no gap, shortage or total of missed lane-miles; that a suggested detour clears its lane and adds no fault; and that a saved book reads back.
- By examples worked out by hand: the totals of salt and lane-miles, the kind of each fault, the cause given for an uncovered lane, a spare's verdict on salt, and that ways and detours are the shortest.
- All that the page shows and does: the map, the chart, the rehearsal, the forms, dragging, Undo, files, two tabs at once, a phone's width and a county of 760 segments.

## The code

site/src/rules/ has no vars or views, and book.stet is the place to start. store.stet holds the open book, and map/, panels/ and dialogs/ draw it.

The page uses Stet's look, data_table, sortable, panes, gestures, undo, uploads, icons, dialog, toasts, tabs, menus, tooltips and shortcuts. It leaves two parts that might have fit.

- **extra/zoomable** is for a picture that has edges, and a county grows wherever a junction is put. So the map uses extra/gestures, as that guide advises, with zoomable's buttons.
- **widgets/combobox** gives a form the option whose label was typed, and two junctions may share a name. The forms use a plain select, and on a large map it's quicker to click the junctions.
