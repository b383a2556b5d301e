# Notes

## Open questions
SPEC.md leaves these open. Each says what the program does meanwhile.

- **Who knows that a road is divided?** There's no street map, so each line says. A road counts as
  divided unless the line has `"divided": false`, because a spare case costs less than a lost hole.
- **Which side is a report on if it gives no direction?** Nobody can tell, so it may join a case on
  either side, and that may be the wrong one. It never brings the two sides into one case.
- **Does a failed patch get a new number?** No. It's the same hole, so its case is reopened.
- **Do cases outlive a run?** No. Numbers start at 1 and nothing is saved, so to go on with the same
  cases, run the whole log again with the same options.
- **Should a bad line be skipped?** No, it stops the run. If it were skipped and mended later, the
  next run would give other numbers to the lines after it.
- **May a better street match renumber old logs?** Not for now, since numbers are kept by running
  the log again. So some misses stay. The last word that could be a kind of street is taken as one,
  and "N St Charles" doesn't agree with "N St Charles Ave". Nor does "Eleventh" with "11th".

## Rules that must always hold
1. A case number never changes once it's written, and is never given to another hole.
2. Reports on opposite sides of a divided road never share a case.
3. No report is farther than the maximum radius from its case's first location, however many
   reports lie between them.
4. A report of a hole that already has a case gets that case's number, and not a new one.
5. A report of a hole that was just repaired is labeled as a possible failed patch, and no other
   report is.
6. An open case is never forgotten, and a closed one is forgotten once its repair is no longer
   recent.
7. No report is lost or altered: each comes out as it went in, with only its stamp added.

## Other rules
- Blank lines are dropped, and so are byte-order marks at the start of any line and whitespace at
  its end.
- An optional field that's null, and a blank street or direction, count as missing.
- A direction that can't be read is a bad line, and so is a repair of a number that was never given.
- A line that already has `case_status` is refused, and so is a report that has `case`. A null
  counts here, and a repair with `"case": null` is refused too, since a stamp can't replace a field.
- A repair that has both `case` and a position goes by `case` alone.
- A repair by position is matched as a report is, and closes one case. With no direction, that may
  be the one across the road. If the nearest is closed already, its recent period starts again.
- Lines with the same time are taken in the order given.
- Any time in a leap second counts as the start of the second after it.
- A day is 24 hours, and a report at the very end of the period is still a possible failed patch.
- Of two equally precise locations in a case, the earlier is used.
- Reports at a corner that name different streets get different cases. Misspellings aren't mended.
- A distance is 0 to 10,000 km in a straight line, and is rounded to centimeters.
- `--patch-days` is 0 to 65,535.
