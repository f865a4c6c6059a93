# Dirt Along the Road

A page for whoever orders fill for a new road. From a survey, it works out the cuttings and embankments, pairs them within a worthwhile hauling distance, and gives the amounts to buy and to dump between two cursors, including the road's layers and the ground that's stripped under it. It draws the long profile, the hauls and the running balance on one zoomable scale. There's no server, and your road is kept in your browser.

It's written in Stet, whose pages are experimental. It has only been tried in Chromium.

    stet run --watch       # serves it at http://127.0.0.1:8080, and needs Node 22.15 or later
    stet test              # runs the tests, many of them in Chromium
    stet test --scripts    # also runs the scripts in test/, which need Python 3.10 or later
    stet prove             # proves the claims
    stet release           # writes the site to site/dist

## Using it

It opens with a sample of twenty kilometers. Try switching on the bridge over the River Tarn.

- **Load a survey** from a CSV file, or paste rows from a spreadsheet. A survey replaces the rivers and the corrections that were made on the page, which warns of any river that no longer stops the trucks. The other settings are kept.
- **Correct it** under Stations. A soil has to be one of the survey's or one that the page knows, by its whole name in any capitals, or picked from the list under the field. Any other word, even the start of a name, changes nothing, and the page says which soils it takes.
- **Paste rows** under Stations with their chainages or without. If a chainage isn't that of the station it lies over, the whole paste is refused, since only Load a survey adds or moves stations. It can be written as 1250, 1,250 or 1+250, and a point in it is a decimal one. A blank one counts as none.
- **Set the cursors** by dragging or typing, or click a cutting or an embankment. From may be past To, and the amounts are still those between them.
- **Zoom** with the buttons, a pinch, Ctrl and the wheel, or + and −. Drag to pan.
- **Read the figures for a place** by pointing at the drawings, or with Shift and the arrow keys. Enter then does what a click would.
- **Set** the worthwhile distance, the bridges, how each soil packs, which soils are suitable, and how deep each is stripped, from 0.00 to 10.00 m. Each change can be undone.
- **List the road's layers** from the top, up to six. Each has a name that no other has, whatever the capitals, a thickness from 10 to 1,000 whole millimeters, and a weight from 1.00 to 3.00 tonnes per packed m³. Drag a layer's handle to move it, or press Space and the arrows. There are no layers and no stripping until you set them.
- **List the gates** where trucks can get on and off the road, under Hauling. Give up to 20 different chainages, with spaces between, written as for the cursors. A bad entry is refused whole. A gate beyond either end of the road is kept but not used, and the page says so. The profile marks the others. Gates are saved, and a change to them can be undone. There are none until you set them.
- **Download** the places to buy and dump, the hauls or the survey, from the lists under the drawings.

```
chainage,ground,road,width,soil,river,span,bridge
0+000,104.2,101.0,9,sand
0+300,100.5,101.5,9,peat
0+520,97.8,102.0,9,clay,Mill Beck,30,no
0+900,106.3,102.5,9,rock
```

Lengths are in meters, and chainages are rounded to whole ones. The last three columns are optional, and a river may have a row of its own, with no heights, width or soil. Other columns aren't read, and the page says which. "road" is the finished road's top, so a column headed "formation" is never read in its place. Semicolons, tabs and decimal commas work too. A number such as 1,250 or 1.250 is refused unless the rest of the table, or else its separator, shows that the mark is a decimal one. A survey can have 10,001 stations and 1,000 rivers over 200 km.

Two ditto marks (") make one quoted cell of all that's between them, which would hide a station. So a survey is refused, with the line where the cell opens, if a quoted cell holds both a line break and four or more of the table's separators. That's so even if the cell is a real note. Other quoted cells load, so the rule misses two marks in different columns with fewer than four separators between them. Their two rows are then read as one, which is only refused if it has too many cells or a bad one.

## How it reckons

- Heights and widths change evenly between stations, and a soil holds until the next station. The ground is taken as level across the road.
- The survey's road height and width are those of the first layer's top. The layers' sides spread downward at the embankment slope, in cuttings too. The last one's underside is the formation, and with no layers that's the road itself. Every layer is bought in full, and none is hauled.
- Firm ground lies below the surveyed ground by its soil's depth to strip. Cuttings and embankments are measured between firm ground and the formation, from the formation's width.
- Stripped earth has upright sides, and is as wide as the cutting's top or the embankment's foot. It counts as dug and is all dumped, even if its soil is ticked. Stripping alone doesn't make a place a cutting. Neither stripping nor the layers enter the running balance.
- The road is measured in slices of at most 20 m, in whole cubic meters, with no rounding error building up along it. A haul's length is from the middle of one slice to the middle of another.
- A cursor inside a slice divides it by length, even where its earthwork is all at one end.
- What's dug, placed, stripped or dumped is measured in the ground. What's needed, hauled or bought is measured packed, as are the layers. Each slice's fill is rounded down, and the fraction that's left goes to the next slice of suitable soil. A stray cubic meter may still be listed to dump.
- The worthwhile distance is read as the point where hauling costs as much as dumping and buying, and the plan is the cheapest on those terms. Costs are counted by the packed cubic meter, the same for every soil. That isn't always the plan that buys least: one short haul can beat two long ones.
- The plan is always for the whole road. The cursors only choose which part of it is added up.
- A soil that the page doesn't know is unsuitable until it's ticked, and a river has no bridge unless it's said to. Nothing is dug, filled, laid or stripped along a bridge's span, built or not.
- Buy and dump has a row for each layer on each stretch between rivers, bridged or not, and one for each unbroken run of a stripped soil. A bridge's span breaks such a run, and a bridged river with no span doesn't. A row that comes to no whole cubic meter is left out.
- Every kind of row in Buy and dump is split at each river that has no bridge, whether or not gates are set, and each part gets its own gate. That changes no total, and the drawings' blocks aren't split.
- While any gate is set, Buy and dump and its download give each row's gate and longest haul. That haul runs along the road from the gate to the farther end of the row, as it's listed between the cursors. The gate is the one that makes it shortest, or the lower of two that tie. The cursors and the worthwhile distance don't limit which is used. Gates change no total, and no haul between a cutting and an embankment.
- A row can only use a gate that's on the road, and that reaches all of the row without crossing a river that has no bridge. If there's no such gate, it says "none". A gate along a span can be used, built or not, and is on the bank that's on its side of the river's chainage. One at the river's own chainage serves either bank.
- Ditches aren't counted, and nor is refilling the stripped ground beside an embankment's foot. The soils' percentages start as rules of thumb.

## The rules, and how they're checked

The rules work on slices of the road, each at most 20 m long. The files that are named are in site/src.

**Proved of the hauls** (plan.stet, pairing.stet):

- In each slice, every whole cubic meter of cutting is either placed or dumped, and every one that's needed is either hauled or bought.
- No haul takes unsuitable soil. The hauls from a slice take no more than its cutting, so none takes stripped earth.
- No haul crosses a river that has no bridge, or is longer than the worthwhile distance, from the middle of one slice to the middle of the other.
- No fill is bought while a slice that could haul there has fill to spare.
- The soil placed from a slice makes as much fill as it packs to, at most 1 m³ more or 1.5 m³ less. Each single haul is within 1.5 m³ either way.

**Proved of the slices** (slices.stet, soils.stet):

- They cover the road with no gap or overlap, and none is over 20 m long or has a river inside it.
- Each has the soil named at the station before it, and that soil is only suitable if it's ticked.
- Nothing is dug, filled, stripped or laid along a bridge's span. Working out where the span starts and ends is only tested.
- Counted from the start of the road, rounding the fill to whole cubic meters adds none, and loses less than 1 m³ however many slices there are.

**Proved of the amounts between the cursors** (ledger.stet):

- They count all of each slice between the cursors, and none of a slice outside. A slice that a cursor divides is shared by length, to within 1 m³.
- Neighboring stretches add up exactly, in cubic meters. This rule and the last hold for the stripping and each layer too.
- For the whole road, they're the sums of what the slices dig, strip, need and lay, and of what the hauls carry.
- What's dug, stripping included, is what's placed plus what's dumped. All that's stripped is dumped.
- The stripping and the layers are the same whatever is hauled.
- Only suitable soil is counted as surplus, and only unsuitable soil as unsuitable.

**Proved of Buy and dump** (schedule.stet, weight.stet, gates.stet):

- The rows add up to the amounts between the cursors: the fill and each layer in cubic meters and in tonnes, and what's dumped in cubic meters. So all of every layer is bought.
- Each total in tonnes is rounded up, and each row's weight is right to within a tonne.
- No row runs across a river that has no bridge, on any road and wherever the cursors are.
- The rows are in order, and lie between the cursors. Beyond that, where each one starts and ends, that its amount is the one for that stretch, and its words, such as "Dump surplus rock", are only tested. The rules for gates take each row's ends as they're listed.
- A row's gate is one of those that are set, is on the road, and reaches all of the row without crossing a river that has no bridge. A row only says "none" if there's no such gate.
- That rule takes a river as one point, and ignores its span. So it allows a gate on a bridge that isn't built, and lets a gate at the river's own chainage serve both banks.
- No other gate that the row could use would shorten its longest haul, and a tie goes to the lower. The longest haul is the distance from the gate to the row's farther end.
- Gates add no row, drop none, and change nothing else in the list.

**Proved of the Hauls list** (works.stet, schedule.stet), whose rows each gather the hauls from one cutting to one embankment:

- A row's amounts are those of just the hauls between its two stretches, and it names the cutting and the embankment that those lie in.
- No row reaches over a river with no bridge, or has a mean haul longer than the worthwhile distance.
- Every row that starts or ends between the cursors is listed. For the whole road, the list adds up to what's placed and hauled.

**Proved of the running balance,** at each slice's edge (running_balance.stet):

- It's the fill that the cuttings so far can make, less the fill that's needed so far.
- What's "hauled past" a place is what the hauls carry forward there, less what they carry back. That's nothing at either end of the road, and at a river with no bridge.

**Proved of changes** (project.stet, survey.stet):

- A change to a soil takes effect, and leaves the other soils alone.
- Adding, changing or removing a river or a layer leaves the others alone, and so does correcting a station.

**Where the proofs stop.** Reading the survey and measuring each slice's volumes come before the proofs, and are only tested. That includes how much of a slice is cutting and how much is stripped. Showing and downloading the figures come after them, and are only tested too. It isn't proved that a calculation finishes, or, outside plan.stet, that it can't stop with an error.

**Checked at run time:**

- The limits on a survey and on each setting, that no two layers have the same name, and that the gates are in order and each there once, as they're loaded, typed or read back from the browser's storage. The rivers are only counted as a survey is loaded.
- That a slice's volumes are from 0 to 10,000,000 m³.
- That a river, a layer or a station that's being edited hasn't been changed by another tab meanwhile.

**Only tested,** besides the parts named above:

- The volumes, including the stripping and the layers, and that their rounding doesn't build up. They're compared with sums by hand, and with measuring 2 mm at a time on generated roads with varied heights, widths, slopes, layers, depths to strip and bridge spans.
- That with no layers and no stripping the figures are as they were before there were any, on the sample and the roads that are worked out by hand.
- That the plan is the cheapest. Small jobs with uneven slices, mixed soils and several rivers are compared with a slow search. For generated surveys and the whole sample road, a second search looks for any change that would save something.
- That gates leave the totals and the hauls on the page as they were. The code that works those out is never given the gates.
- Reading what's typed under Gates, and which gates the page calls off the road.
- That each cutting and embankment is as long as it can be and is numbered in order, and that a row of the Hauls list has stretches no wider than its hauls.
- The running balance inside a slice, and what a bridge or another distance would save.
- That the rules don't panic on roads as deep, wide and far along as a survey allows.
- That a typed or pasted soil is the one that's stored, and that pasted rows only go to their own chainages.
- Reading and writing files, including the headings and the ditto marks, the warnings after a load, reordering the layers, saving and undo, and passing the settings on screen to the rules.
- All that's shown. Page tests read the figures, lists and drawings back, on roads that are worked out by hand in small_road.tests, layered_road.tests and gated_road.tests, and the figures and downloads on generated roads too. test/wheel.py zooms the built site with Ctrl and the wheel, which a page test can't do, test/legends.py looks for the cursors' lines in the titles and legends, and test/crash.py kills the browser and looks for the latest changes.

## The code

All of it is in site/src, with each file's tests and styles beside it. sketches.tests generates roads for the tests, and site/src/proofs has the lemmas about flows, which is the code's word for the rows of the Hauls list and the arches. The scripts in test/ drive the browser through test/chromium.py.

| | |
|-|-|
| What's loaded | chainage, thousands, survey, soils, layers, gates, weight, typed, project, survey_file, sample |
| The rules | volumes, slices, job, plan, balance_line, pairing, ledger |
| What follows from a plan | works, running_balance, schedule, what_if |
| State | state, cursors, camera, pointing |
| Drawings | chart, panel, profile, arches, balance, readout, overview, with terrain, scale and frame |
| The rest of the page | app, toolbar, summary, reach, gate_settings, river_settings, layer_settings, soil_settings, tables, station_grid, loading, help, cross_section |

It uses Stet's look, data_table and its grid, gestures, sortable, undo, uploads, icons, and the combobox, dialog, tabs, toasts, tooltips, shortcuts and range_slider widgets. Three parts were left. From extra/zoomable it takes only the buttons, since that magnifies a picture both ways, and these drawings zoom along the road and refit their heights. extra/panes isn't used, since the page scrolls as one sheet and has nothing to resize. The gates aren't in combobox's MultiSelect, since they're one entry of text that's taken or refused whole, with nothing to pick from.
