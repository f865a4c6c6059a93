# Dirt Along the Road

This page tells whoever orders fill for a new road how much the site will supply itself. You load a survey, and it works out where earth is dug and where it's needed. It pairs the two within a worthwhile hauling distance, and tells you how much is left to buy and to dump, and where. There's no server, and your road is kept in your browser.

It uses a few of the road builder's words:

- A **chainage** is a place's distance along the road. 1,250 meters is written 1+250.
- A **station** is a chainage at which the ground was surveyed.
- A **cutting** is a stretch where the ground is too high for the road, so earth is dug out.
- An **embankment** is a stretch where the ground is too low, so it's built up with packed earth, which is called **fill**.
- The **formation** is the surface that cuttings are dug down to and embankments are built up to. The road's layers, such as its base, lie on it. With no layers, it's the road itself.

## From a survey to an order

You need Stet, and Node 22.15 or later. Stet's pages are experimental, and this one has only been tried in Chromium.

1. Run `stet run --watch` in this folder, and open http://127.0.0.1:8080. On a first visit, the page shows a sample road of twenty kilometers.
2. Click **Load a survey**, paste these lines, and click **Load pasted rows**. Each line is a station, with the heights of the ground and the finished road, and the road's width, all in meters. Mill Beck needs a bridge of 30 m, which isn't built yet.

   ```
   chainage,ground,road,width,soil,river,span,bridge
   0+000,104.2,101.0,9,sand
   0+300,100.5,101.5,9,peat
   0+520,97.8,102.0,9,clay,Mill Beck,30,no
   0+900,106.3,102.5,9,rock
   ```

3. Read the answer at the top of the page. With the settings of a first visit, this road digs 8,851 m³ and needs 12,893 m³ of fill. What's dug shrinks as it's packed, and makes 7,746 m³ that are hauled. So you **buy 5,147 m³, which weigh 10,809 t**, and dump nothing.
4. Look at the three drawings, which share one scale along the road. They show the long profile, which cutting feeds which embankment, and the running balance of dug and needed earth. To order for a part of the road, put the two cursors round it.
5. Under **Buy and dump**, click **Download CSV**. This is your order, with a row for each bank of the beck:

   ```
   from (m),to (m),what,buy (packed m3),buy (t),dump (m3 in the ground)
   420,505,Buy fill,3797,7974,
   535,560,Buy fill,1350,2835,
   ```

Before you order for a real road, go through the settings beside the drawings. The soils' percentages start as rules of thumb, and there are no layers, stripping or gates until you set them.

## What is proved, and what is only tested

A proved rule holds for every road, while a tested one has held for the roads that were tried. The page divides the road into short slices, and the three rules in SPEC.md are proved of those:

1. In each slice, every whole cubic meter of cutting is either placed or dumped, and every one that's needed is either hauled or bought.
2. Unsuitable soil is never used as fill.
3. No haul crosses a river that has no bridge.

It's also proved that the totals and the lists add up. [How it reckons](#how-it-reckons) gives those rules and the other proved ones.

Reading the survey and measuring each slice's volumes come before the proofs, and are only tested. Showing and downloading the figures come after them, and are only tested too. So is the promise that the plan is the cheapest. It isn't proved that a calculation finishes, or, outside plan.stet, that it can't stop with an error.

Below, a rule is only tested unless it's called proved or checked as the page runs.

## Loading a survey

- Load a CSV file of up to 5 MB, or paste rows from a spreadsheet. A survey can have 10,001 stations and 1,000 rivers over 200 km.
- A survey replaces the rivers and the corrections that were made on the page, which warns of any river that no longer stops the trucks. The other settings are kept.
- Lengths are in meters, and chainages are rounded to whole ones.
- The columns river, span and bridge are optional. A river may have a row of its own, with no heights, width or soil. It has no bridge unless it's said to.
- Other columns than the example's aren't read, and the page says which. "road" is the finished road's top, so a column headed "formation" is never read in its place.
- Semicolons, tabs and decimal commas work too. A number such as 1,250 or 1.250 is refused unless the rest of the table, or else its separator, shows that the mark is a decimal one.
- Two ditto marks (") make one quoted cell of all that's between them, which would hide a station. So a survey is refused, with the line where the cell opens, if a quoted cell holds both a line break and four or more of the table's separators. That's so even if the cell is a real note. Other quoted cells load.

## Working on the page

- **Set the cursors** by dragging or typing, or click a cutting or an embankment. From may be past To, and the amounts are still those between them.
- **Zoom** with the buttons, a pinch, Ctrl and the wheel, or + and −. Drag to pan.
- **Read the figures for a place** by pointing at the drawings, or with Shift and the arrow keys. Enter then does what a click would.
- **Set** the worthwhile distance, the bridges, how each soil packs, which soils are suitable, and how deep each is stripped, from 0.00 to 10.00 m. A soil that the page doesn't know is unsuitable until it's ticked.
- **List the road's layers** from the top, up to six. Each has a name that no other has, whatever the capitals, a thickness from 10 to 1,000 whole millimeters, and a weight from 1.00 to 3.00 tonnes per packed m³. Drag a layer's handle to move it, or press Space and the arrows.
- **List the gates** where trucks can get on and off the road, under Hauling. Give up to 20 different chainages, with spaces between, written as for the cursors. A bad entry is refused whole. A gate beyond either end of the road is kept but not used, and the page says so. The profile marks the others.
- **Correct the survey** under Stations. A soil has to be one of the survey's or one that the page knows, by its whole name in any capitals, or picked from the list under the field. Any other word, even the start of a name, changes nothing, and the page says which soils it takes.
- **Paste rows** under Stations with their chainages or without. If a chainage isn't that of the station it lies over, the whole paste is refused, since only Load a survey adds or moves stations. It can be written as 1250, 1,250 or 1+250, and a point in it is a decimal one. A blank one counts as none.
- **Download** the places to buy and dump, the hauls or the survey, from the lists under the drawings.

Each change to the road or its settings is saved, and can be undone. It's proved that a change to a soil takes effect and leaves the other soils alone. It's also proved that adding, changing or removing a river or a layer leaves the others alone, and so does correcting a station.

These are checked as the page runs:

- The limits on a survey and on each setting, the layers' names, and that the gates are in order and each there once, are checked as they're loaded, typed or read back from the browser's storage. The rivers are only counted as a survey is loaded.
- A slice's volumes have to be from 0 to 10,000,000 m³.
- An edit of a river, a layer or a station is refused if another tab has changed that meanwhile.

## How it reckons

### Measuring the earth

- Heights and widths change evenly between stations, and the ground is taken as level across the road.
- The survey's road height and width are those of the first layer's top. The layers' sides spread downward at the embankment slope, in cuttings too, and the last one's underside is the formation.
- Firm ground lies below the surveyed ground by its soil's depth to strip. Cuttings and embankments are measured between firm ground and the formation, from the formation's width.
- Stripped earth has upright sides, and is as wide as the cutting's top or the embankment's foot. Stripping alone doesn't make a place a cutting.
- What's dug, placed, stripped or dumped is measured in the ground. What's needed, hauled or bought is measured packed, as are the layers.
- Each slice's volumes are in whole cubic meters, with no rounding error building up along the road.
- The fill that a slice's soil makes is rounded down, and the fraction that's left goes to the next slice of suitable soil. A stray cubic meter may still be listed to dump.
- Cuttings and embankments are numbered in order. Each runs on for as long as its slices have a whole cubic meter of it, or up to a river with no bridge.
- Ditches aren't counted, and nor is refilling the stripped ground beside an embankment's foot.

These are proved (slices.stet, soils.stet):

- The slices cover the road with no gap or overlap, and none is over 20 m long or has a river inside it.
- Each has the soil named at the station before it, and that soil is only suitable if it's ticked.
- Nothing is dug, filled, stripped or laid along a bridge's span, built or not. Working out where the span starts and ends is only tested.
- Counted from the start of the road, rounding the fill to whole cubic meters adds none, and loses less than 1 m³ however many slices there are.

### Pairing cuttings with embankments

- The worthwhile distance is read as the point where hauling costs as much as dumping and buying, and the plan is the cheapest on those terms. Costs are counted by the packed cubic meter, the same for every soil. That isn't always the plan that buys least, since one short haul can beat two long ones.
- The plan is always for the whole road. The cursors only choose which part of it is added up.

These are proved, besides the three rules above (plan.stet, pairing.stet):

- No haul is longer than the worthwhile distance, from the middle of one slice to the middle of the other.
- The hauls from a slice take no more than its cutting, so none takes stripped earth, even if its soil is ticked.
- No fill is bought while a slice that could haul there has fill to spare.
- The soil placed from a slice makes as much fill as it packs to, at most 1 m³ more or 1.5 m³ less. Each single haul is within 1.5 m³ either way.

### The amounts between the cursors

These are proved (ledger.stet):

- The amounts count all of each slice between the cursors, and none of a slice outside. A slice that a cursor divides is shared by length, to within 1 m³, even where its earthwork is all at one end.
- Neighboring stretches add up exactly, in cubic meters. This rule and the last hold for the stripping and each layer too.
- For the whole road, the amounts are the sums of what the slices dig, strip, need and lay, and of what the hauls carry.
- Stripped earth counts as dug, and all of it is dumped. So the amount dug is still the amount placed plus the amount dumped.
- The stripping and the layers are the same whatever is hauled.
- Only suitable soil is counted as surplus, and only unsuitable soil as unsuitable.

### Buy and dump

- There's a row for each layer on each stretch between rivers, bridged or not, and one for each unbroken run of a stripped soil. A bridge's span breaks such a run, and a bridged river with no span doesn't. A row that comes to no whole cubic meter is left out.
- The drawings' blocks of fill and of dug earth aren't split at a river, as the rows can be.

These are proved (orders.stet, weight.stet, proofs/survey_to_rows.stet):

- The rows add up to the amounts between the cursors: the fill and each layer in cubic meters and in tonnes, and what's dumped in cubic meters. So all of every layer is bought, and none is hauled.
- Each total in tonnes is rounded up, and each row's weight is right to within a tonne.
- No row of any kind runs across a river that has no bridge, on any road and wherever the cursors are. It's split there, whether or not gates are set.
- The rows are in order, and lie between the cursors. Beyond that, where each one starts and ends, that its amount is the one for that stretch, and its words, such as "Dump surplus rock", are only tested.

### Gates

- While any gate is set, Buy and dump and its download give each row's gate and longest haul. The cursors and the worthwhile distance don't limit which gate is used.
- Gates change no total, and no haul between a cutting and an embankment. The code that works those out is never given the gates.

These are proved, taking each row's ends as they're listed between the cursors (gates.stet, routes.stet):

- A row's gate is one of those that are set, is on the road, and reaches all of the row without crossing a river that has no bridge. A row only says "none" if there's no such gate.
- That rule takes a river as one point, and ignores its span. So a gate along a span can be used, built or not, and is on the bank that's on its side of the river's chainage. One at the river's own chainage serves either bank.
- The longest haul runs along the road from the gate to the row's farther end. No other gate that the row could use would shorten it, and a tie goes to the lower.
- Gates add no row, drop none, and change nothing else in the list.

### The Hauls list

Each row gathers the hauls from one cutting to one embankment, and its stretches are no wider than those hauls. The rest is proved (works.stet, flow_list.stet):

- A row's amounts are those of just the hauls between its two stretches, and it names the cutting and the embankment that those lie in.
- No row reaches over a river with no bridge, or has a mean haul longer than the worthwhile distance.
- Every row that starts or ends between the cursors is listed. For the whole road, the list adds up to what's placed and hauled.

### The running balance

These are proved at each slice's edge, and only tested inside a slice (running_balance.stet):

- The balance is the fill that the cuttings so far can make, less the fill that's needed so far. So neither stripping nor the layers enter it.
- What's "hauled past" a place is what the hauls carry forward there, less what they carry back. That's nothing at either end of the road, and at a river with no bridge.

## Known limits

- With stations 1 or 2 m apart, a shallow earthwork can be listed in many pieces, though the totals are right.
- The click that leaves a bad depth to strip can be lost.
- After a typed distance of 1220, dragging the slider away and back shows figures for 1200 that aren't kept.
- "Use the sample road" doesn't ask first, and a load drops a bridged river with no warning. Undo brings back either.
- The rule for ditto marks misses two in different columns with fewer than four separators between them. Their two rows are then read as one, which is only refused if it has too many cells or a bad one.
- If a station's soil has a name of one letter, a double click leaves that letter in the field, so delete it before typing.

## For its programmer

    stet test              # runs the tests, many of them in Chromium
    stet test --scripts    # also runs the scripts in test/, which need Python 3.10 or later
    stet prove             # proves the claims
    stet release           # writes the site to site/dist

### The code

All of it is in site/src, with each file's tests and styles beside it. In the code, a *haul* goes from one slice to another. A *flow* is all the hauls from one cutting to one embankment, which makes one arch and one row of the Hauls list. An *order* is a row of Buy and dump.

| Part | Files |
|-|-|
| What's loaded or set | survey, soils, layers, gates, weight, project, sample |
| Reading what's entered | chainage, lengths, thousands, typed, survey_file, corrections |
| The rules | volumes, slices, job, plan, balance_line, pairing, ledger |
| What follows from a plan | places, orders, routes, order_list, works, flow_list, running_balance, what_if, downloads |
| Proofs that stand apart | proofs/works has the lemmas about flows, and proofs/survey_to_rows runs through all the rules |
| State | state, cursors, camera, pointing |
| Drawings | chart, panel, profile, arches, balance, readout, overview, with terrain, scale, frame and soil_colors |
| Settings | hauling_settings, reach_settings, gate_settings, river_settings, layer_settings, soil_settings, slope_and_gravel_settings, with item_dialog |
| The rest of the page | app, toolbar, summary, tables, station_grid, loading, help, cross_section, with words |
| What the tests share | small_jobs and sketches for the rules, and page_helpers, drawings, small_road, bank and layered_road for the page |

It uses Stet's look, data_table and its grid, gestures, sortable, undo, uploads, icons, and the combobox, dialog, tabs, toasts, tooltips, shortcuts and range_slider widgets. Three parts were left. From extra/zoomable it takes only the buttons, since that magnifies a picture both ways, and these drawings zoom along the road and refit their heights. extra/panes isn't used, since the page scrolls as one sheet and has nothing to resize. The gates aren't in combobox's MultiSelect, since they're one entry of text that's taken or refused whole, with nothing to pick from.

### How the rest is tested

- The volumes, including how much of a slice is cutting, stripping and layers, are compared with sums by hand. They're also compared with measuring 2 mm at a time, on generated roads with varied heights, widths, slopes, layers, depths to strip and bridge spans.
- With no layers and no stripping, the sample and the roads that are worked out by hand have to give the figures that they gave before there were any.
- The plan's cost is compared with a slow search, on small jobs with uneven slices, mixed soils and several rivers. For generated surveys and the whole sample road, a second search looks for any change that would save something.
- extremes.tests runs the rules on roads as deep, wide and far along as a survey allows, to see that they don't panic.
- Page tests read the figures, lists and drawings back on roads that are worked out by hand, and the figures and downloads on generated roads too. They also cover what a bridge or another distance would save, and that the settings on screen reach the rules. readme.tests follows the example above.
- The scripts in test/ drive the built site through test/chromium.py. test/wheel.py zooms with Ctrl and the wheel, which a page test can't do. test/legends.py looks for the cursors' lines in the titles and legends, and test/crash.py kills the browser and looks for the latest changes.
