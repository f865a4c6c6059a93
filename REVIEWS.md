# Reviews

## 2027-01-09, of 2dcb864 (issue 17)

All of this was tried on the built site in Chromium.

- Sixty generated roads with layers, stripping, spans, and rivers and gates at the road's ends and on each other. The volumes were compared with a separate model, and each of 1,046 rows' gates with a plain search. The lists added up, neighboring stretches added up, and no haul crossed a river with no bridge. Nothing differed. I didn't check that the plan is the cheapest.
- Other headings, quotes, odd river names, and loading a downloaded survey again. Bad numbers in the settings, and pasting under Stations.
- Two tabs, Undo of a load, reloading, sorting and paging the list as it changes, and 750 random actions. Nothing panicked, and no saved work was lost.
- Five surveys of 10,001 stations. No step took over 4 s, except with a different soil at every station, where the slowest took 14 s.

### Bugs, worst first

**1. A column headed "formation" is taken as the top of the road, so with layers too little fill is bought.** Add one layer of 500 mm, and load:

```
chainage,ground,formation,width,soil
0,100,102,10,sand
1000,100,102,10,sand
```

- Right: README.md, the help and the card all use "formation" for the underside of the last layer. A formation at 102 makes a bank that's 2 m high and 12 m wide on top, which is **32,000 m³** (67,200 t). The page gives just that for "road" at 102.5. Refusing the heading, or warning that it's read as the top, would be right too.
- Seen: **22,500 m³** (47,250 t), which is 30% short. The only message is "Loaded 2 stations and 0 rivers." The card says "Formation 101.50 m", where the file says 102. It's the same if the layer is added after the load. A file with both "road" and "formation" is refused, with 'More than one column could be "road"'.

**2. Ditto marks drop stations without a warning, even in a column that isn't read.** Paste this, with commas or with tabs:

```
chainage,ground,road,width,soil,note
0,100,102,10,sand,field
100,100,102,10,sand,"
200,100,110,10,sand,"
300,100,102,10,sand,road
```

- Right: four stations and **31,333 m³** to buy, as with any other word for those notes, or else a refusal. The page says that the notes weren't read, so they shouldn't change the order.
- Seen: **8,400 m³**. The station at 0+200 is gone. The page says "Loaded 3 stations and 0 rivers" and "These columns weren't read: note", so only the count shows it, which nobody would notice on a long survey.
- By CSV's rules those two marks enclose one cell, and a file that escapes them as `""""` loads properly. So this is about rows that are typed, or copied without that escaping. A note such as `12" pipe` is refused, with its line.

**3. After a bad depth to strip, the next click is lost.** This is a small one. On the sample, type 11 as till's depth to strip, and without pressing Enter click rock's tick box.

- Right: the depth is refused and rock is unticked. After a good depth, the same click does untick it.
- Seen: the depth's message appears, and rock stays ticked and is still used as fill.

### For the owner to decide

README.md names the first two as open questions. Both could mislead a purchaser.

- **A row across a river with no bridge and no span has no gate, though each bank has one.** On the ticket's bank, add a river at 0+500 and leave its span at the 0 that's offered. With the gates "250 750", all 28,000 m³ are one row that says "none", and its line is `0,1000,Buy fill,28000,58800,,,`. The download doesn't say why. With a span of 1 m there are two rows, with gates 0+250 and 0+750, and 250 m each. Should the row be split at the river?
- **A gate on a bridge that isn't built is used, and at the river's own chainage it serves both banks.** On the sample, "11+400" is the middle of the Tarn's 120 m span. All twelve rows go through it, such as the 131,473 m³ of rock on one bank and the 87,239 m³ of fill on the other, with no warning. It's a likely entry for a gate "at the river". Should such a gate be kept but not used, like one off the road?
- **Some refusals don't say what's allowed.** A worthwhile distance of 30000, a slope of "1,5" or a gravel weight of "2,2" gets only "This isn't valid." Nothing is changed. A depth to strip does take a decimal comma, and its refusal gives the limits.
