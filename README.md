# Dirt Along the Road

A page for whoever orders fill for a new road. From a survey, it works out the cuttings and embankments, pairs them within a worthwhile hauling distance, and gives the amounts to buy and to dump between two cursors. It draws the long profile, the hauls and the running balance on one zoomable scale. There's no server, and your road is kept in your browser.

It's written in Stet, whose pages are experimental. It has only been tried in Chromium.

    stet run --watch    # serves it at http://127.0.0.1:8080, and needs Node 22.15 or later
    stet test           # runs the tests, many of them in Chromium
    stet prove          # proves the claims
    stet release        # writes the site to site/dist

## Using it

It opens with a sample of twenty kilometers. Try switching on the bridge over the River Tarn.

- **Load a survey** from a CSV file, or paste rows from a spreadsheet. Correct it under Stations.
- **Set the cursors** by dragging or typing, or click a cutting or an embankment.
- **Zoom** with the buttons, a pinch, Ctrl and the wheel, or + and −. Drag to pan.
- **Set** the worthwhile distance, the bridges, how each soil packs, and which soils are suitable. Each change can be undone.
- **Download** the places to buy and dump, the hauls or the survey, from the lists under the drawings.

```
chainage,ground,road,width,soil,river,span,bridge
0+000,104.2,101.0,9,sand
0+300,100.5,101.5,9,peat
0+520,97.8,102.0,9,clay,Mill Beck,30,no
0+900,106.3,102.5,9,rock
```

Lengths are in meters, and chainages are rounded to whole ones. The last three columns are optional, and a river may have a row of its own, with no heights. Semicolons, tabs and decimal commas work too. A survey can have 10,001 stations over 200 km.

## How it reckons

- Heights and widths change evenly between stations, and a soil holds until the next station. The ground is taken as level across the road.
- The road is measured in slices of at most 20 m, in whole cubic meters. A haul's length is from the middle of one slice to the middle of another, and a cursor inside a slice divides it by length.
- What's dug, placed or dumped is measured in the ground. What's needed, hauled or bought is measured packed. Each slice's fill is rounded down, so a stray cubic meter may be listed to dump.
- The worthwhile distance is read as the point where hauling costs as much as dumping and buying, and the plan is the cheapest on those terms. That isn't always the plan that buys least: one short haul can beat two long ones.
- The plan is always for the whole road. The cursors only choose which part of it is added up.
- A soil that the page doesn't know is unsuitable until it's ticked, and a river has no bridge unless it's said to. Nothing is dug or filled along a bridge's span.
- Surfacing, ditches, stripped topsoil and digging out soft ground under an embankment aren't counted. The soils' percentages start as rules of thumb.

## The rules, and how they're checked

**Proved of every plan** (site/src/plan.stet):

- In each slice, every whole cubic meter that's dug is either placed by a haul or dumped, and every one that's needed is either hauled or bought.
- No haul takes unsuitable soil.
- No haul crosses a river that has no bridge, or is longer than the worthwhile distance.
- The soil placed from a slice makes no more fill than it packs to, and rounding loses under 1.5 m³ of that.

**Proved of the steps before and after:**

- The slices cover the road with no gap or overlap, and each has the soil named at the station before it. A soil is only suitable if it's listed as such (slices.stet, soils.stet).
- No fill is bought while a slice that could haul there has fill to spare (pairing.stet).
- The amounts between the cursors include all of each slice inside them and none of a slice outside. Neighboring stretches add up exactly, and the whole road's amounts are the plan's own. The places to buy or dump add up to those amounts (ledger.stet).

**Only tested:**

- The volumes, against sums by hand and against measuring a centimeter at a time.
- That the plan is the cheapest, against a slow search on small generated roads.
- Telling surplus from unsuitable soil in what's dumped, the tonnes, the running balance, and gathering hauls by cutting and embankment.
- Reading and writing files, saving and undo, and passing the settings on screen to the rules.
- All that's shown. Page tests read the figures, lists and drawings back, on a road that's worked out by hand in small_road.tests. Zooming with Ctrl and the wheel has no test, and was checked once in Chromium.

## The code

All of it is in site/src, with each file's tests and styles beside it.

| | |
|-|-|
| What's loaded | chainage, survey, soils, project, survey_file, sample |
| The rules | volumes, slices, job, plan, balance_line, pairing, ledger |
| What follows from a plan | works, running_balance, schedule, what_if |
| State | state, cursors, camera, pointing |
| Drawings | chart, panel, profile, arches, balance, readout, overview, with terrain, scale and frame |
| The rest of the page | app, toolbar, summary, reach, river_settings, soil_settings, tables, station_grid, loading, help |

It uses Stet's look, data_table and its grid, gestures, undo, uploads, icons, and the dialog, tabs, toasts, tooltips, shortcuts and range_slider widgets. Two parts were left. From extra/zoomable it takes only the buttons, since that magnifies a picture both ways, and these drawings zoom along the road and refit their heights. extra/panes isn't used, since the page scrolls as one sheet and has nothing to resize.
