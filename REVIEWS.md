# Reviews

## 2027-01-09, of 2dcb864 (issue 17)

All of this was tried on the built site in Chromium.

- Sixty generated roads with layers, stripping, spans, and rivers and gates at the road's ends and on each other. The volumes were compared with a separate model, and each of 1,046 rows' gates with a plain search. The lists added up, neighboring stretches added up, and no haul crossed a river with no bridge. Nothing differed. I didn't check that the plan is the cheapest.
- Other headings, quotes, odd river names, and loading a downloaded survey again. Bad numbers in the settings, and pasting under Stations.
- Two tabs, Undo of a load, reloading, sorting and paging the list as it changes, and 750 random actions. Nothing panicked, and no saved work was lost.
- Five surveys of 10,001 stations. No step took over 4 s, except with a different soil at every station, where the slowest took 14 s.

### Bugs, worst first

**1. A column headed "formation" is taken as the top of the road, so with layers too little fill is bought.** Add one layer of 500 mm, and load:

```
chainage,ground,formation,width,soil
0,100,102,10,sand
1000,100,102,10,sand
```

- Right: README.md, the help and the card all use "formation" for the underside of the last layer. A formation at 102 makes a bank that's 2 m high and 12 m wide on top, which is **32,000 m³** (67,200 t). The page gives just that for "road" at 102.5. Refusing the heading, or warning that it's read as the top, would be right too.
- Seen: **22,500 m³** (47,250 t), which is 30% short. The only message is "Loaded 2 stations and 0 rivers." The card says "Formation 101.50 m", where the file says 102. It's the same if the layer is added after the load. A file with both "road" and "formation" is refused, with 'More than one column could be "road"'.

**2. Ditto marks drop stations without a warning, even in a column that isn't read.** Paste this, with commas or with tabs:

```
chainage,ground,road,width,soil,note
0,100,102,10,sand,field
100,100,102,10,sand,"
200,100,110,10,sand,"
300,100,102,10,sand,road
```

- Right: four stations and **31,333 m³** to buy, as with any other word for those notes, or else a refusal. The page says that the notes weren't read, so they shouldn't change the order.
- Seen: **8,400 m³**. The station at 0+200 is gone. The page says "Loaded 3 stations and 0 rivers" and "These columns weren't read: note", so only the count shows it, which nobody would notice on a long survey.
- By CSV's rules those two marks enclose one cell, and a file that escapes them as `""""` loads properly. So this is about rows that are typed, or copied without that escaping. A note such as `12" pipe` is refused, with its line.

**3. After a bad depth to strip, the next click is lost.** This is a small one. On the sample, type 11 as till's depth to strip, and without pressing Enter click rock's tick box.

- Right: the depth is refused and rock is unticked. After a good depth, the same click does untick it.
- Seen: the depth's message appears, and rock stays ticked and is still used as fill.

### For the owner to decide

README.md names the first two as open questions. Both could mislead a purchaser.

- **A row across a river with no bridge and no span has no gate, though each bank has one.** On the ticket's bank, add a river at 0+500 and leave its span at the 0 that's offered. With the gates "250 750", all 28,000 m³ are one row that says "none", and its line is `0,1000,Buy fill,28000,58800,,,`. The download doesn't say why. With a span of 1 m there are two rows, with gates 0+250 and 0+750, and 250 m each. Should the row be split at the river?
- **A gate on a bridge that isn't built is used, and at the river's own chainage it serves both banks.** On the sample, "11+400" is the middle of the Tarn's 120 m span. All twelve rows go through it, such as the 131,473 m³ of rock on one bank and the 87,239 m³ of fill on the other, with no warning. It's a likely entry for a gate "at the river". Should such a gate be kept but not used, like one off the road?
- **Some refusals don't say what's allowed.** A worthwhile distance of 30000, a slope of "1,5" or a gravel weight of "2,2" gets only "This isn't valid." Nothing is changed. A depth to strip does take a decimal comma, and its refusal gives the limits.

## 2027-01-09, of 97fc6ef (issue 20)

The code is the same as in the review above, whose findings aren't repeated. All of this was tried on the built site in Chromium.

- The plan's cost on 150 generated roads, against a separate search for the cheapest flow. It agreed each time, to within the rounding of the mean hauls. Each of 152 promises of what a bridge would save was exact when the bridge was switched on.
- Typing and pasting in each column of Stations, dragging the cursors and the distance's slider, moving layers with the keys, Ctrl+Z in fields and dialogs, and a phone's width with a tap and a pinch.
- The same road with stations from 1 m to 1 km apart, a road of 1 m, and one that ends at the last chainage allowed.
- Files in other encodings, a file given twice over, and one that's corrected and chosen again. Full storage and a damaged save are both reported. A tab that's frozen, or returned to with Back, keeps another tab's changes.

### Bugs, worst first

**1. Typing "topsoil" or "silt" as a station's soil stores a suitable soil, which is then used as fill.** Load this road. Under Stations, click the first row's soil once, type `topsoil`, and press Enter.

```
chainage,ground,road,width,soil
0,102,100,10,peat
200,102,100,10,sand
300,98,100,10,sand
500,98,100,10,sand
```

- Right: the soil is topsoil, which is unsuitable, so **5,693 m³** are bought and 5,200 dumped. The page gives just that if the cell is double-clicked first, or if the file says topsoil.
- Seen: the soil is **till**, and **909 m³** are bought and none dumped. There's no message, and only the cell's own word shows it.
- In the same way `silt` gives sand (1,013 m³ bought), and `gravel` gives rock (none bought, where 753 is right). It's the same at 5 keys a second, and on the sample. A single click and typing is how a spreadsheet is used, and it works for the heights and for the other five soils.

**2. Rows that are pasted under Stations with their chainages go to other chainages.** Load a sand road, 10 m wide, with the ground at 100 and the road at 102 at chainages 0, 100, 200 and 300. Click the first chainage, and paste these rows, with tabs between the cells. They add a dip at 0+020.

```
0	100	102	10	sand
20	96	102	10	sand
40	100	102	10	sand
100	100	102	10	sand
```

- Right: a refusal, since the rows name other stations than those they lie over. Or else the dip is at 0+020, which buys **10,267 m³**, as it does from a file.
- Seen: the ground at **0+100** becomes 96, though the pasted row for 100 says 100, and **17,733 m³** are bought. The line under the grid says "Changed 1 cell. 3 cells can't be edited." It doesn't say that the heights went to other places.
- Rows for 300 and 400 that are pasted over the first two stations likewise change 0+000 and 0+100.

**3. With stations close together, one shallow embankment is listed as hundreds.** Load a sand road from 0 to 1,000, 7 m wide, with the ground at 100, the road at 100.05, and a station at every meter.

- Right: one embankment, and **one row** that buys 355 m³ from 0+000 to 1+000. The page gives that with stations 5, 20 or 1,000 m apart. README.md says that each cutting and embankment is as long as it can be.
- Seen: **355 rows** of 1 m³ each, such as `1,2,Buy fill,1,3,` and `4,5,Buy fill,1,2,`, each with its own longest haul once there's a gate. A click on the bank picks one meter of it, and the card said "no earthwork" at 29 of 50 places along it. The totals are right.
- It also happens where an ordinary cutting runs out. Take 10 km of the same sand and width, with the road at 100 and the ground at 100 + 3 sin(chainage / 400), to the centimeter. Stations 5 m apart give four cuttings and 7 rows of Hauls. At 2 m there are 15 rows, and at 1 m there are 45, with the four cuttings named C6, C15, C24 and C34.

**4. The slider can leave a worthwhile distance on screen that isn't kept.** This is a small one. On the sample, type 1220 as the distance. Drag the slider's handle a little to the right, bring it back to where it was, and let go.

- Right: the distance goes back to 1220, or becomes 1200 and stays so.
- Seen: the field says 1200 and the page buys 233,981 m³. Entering a gate, or reloading, then changes those to 1220 and 231,233 m³ with no message, though gates should change no total.

### For the owner to decide

- **A decimal comma in a typed row can be read as a soil and a river.** Use bug 1's road with sand for the peat, under all eight headings that the dialog shows, and write the second row as `200,102,100,9,5,sand`. It loads with a soil "5" and an unbridged river "sand", and buys 6,225 m³, where a width of 9.5 buys 1,118. The page does warn of the new soil. Under five headings the row is refused. Should a soil that's a number be refused too?
- **Loading a survey drops a bridged river that was added on the page, with no warning.** On the ticket's bank, a bridge with a span of 200 m leaves 22,400 m³ to buy. After the same survey is loaded again it's 28,000, and only "0 rivers" shows why. README.md says that the rivers are replaced. Should a lost span be warned of, as a lost barrier is?
- **"Use the sample road" replaces her survey without asking.** Undo brings it back, but not after a reload, and then her corrections and rivers are gone.
- **A cursor inside a slice can buy fill for a stretch that's all cutting,** as README.md allows. Take sand, 10 m wide, with the road at 100, the ground at 110 at chainages 0 and 100 and at 90 at 120 and 220, and a worthwhile distance of 0. From 0+000 to 0+110 the page needs 583 m³, and lists 133 to buy.
