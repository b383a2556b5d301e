# Notes

## Open questions
SPEC.md leaves these open. Each says what the program does meanwhile.

- **Should a repair by position prefer an open case?** It doesn't, so that a notice that's sent twice
  can't close a neighbor. But two repairs near two holes may then both close the same one. And one
  with no direction may close the hole across the road, which is then forgotten unrepaired.
- **Who knows that a road is divided?** There's no street map, so each line says. A road counts as
  divided unless the line has `"divided": false`, because a spare case costs less than a lost hole.
  So if one line leaves that out on an undivided road, it may start a spare case, or close one and
  leave the real case open. `divided` is ignored in a line that has no direction.
- **Which side is a report on if it gives no direction?** Nobody can tell, so it may join a case on
  either side, and that may be the wrong one. It never brings the two sides into one case.
- **Does a failed patch get a new number?** No. It's the same hole, so its case is reopened.
- **Do cases outlive a run?** No. Numbers start at 1 and nothing is saved, so to go on with the same
  cases, run the whole log again with the same options.
- **Should a bad line be skipped?** No, it stops the run. If it were skipped and mended later, the
  next run would give other numbers to the lines after it.
- **Should output to the input file be refused?** It isn't. `potholes log >> log` succeeds, and the
  next run refuses the stamped lines that it added.
- **Is there a limit on a line's size, or on the cases within one radius?** No. Each line is held in
  memory and compared with every case nearby. 40,000 cases at one spot take about 13 seconds, and
  50,000 across a city take about 20 with `--max-radius 10000`.

## Rules that must always hold
1. A case number never changes once it's written, and is never given to another hole. Numbers are
   kept by running the log again, so no later version may match lines differently.
2. Reports on opposite sides of a divided road never share a case.
3. No report is farther than the maximum radius from its case's first location, however many
   reports lie between them.
4. A report of a hole that already has a case gets that case's number, and not a new one.
5. A report of a hole that was just repaired is labeled as a possible failed patch, and no other
   report is.
6. An open case is never forgotten, and a closed one is forgotten once its repair is no longer
   recent.
7. No report is lost or altered: each comes out as it went in, with only its stamp added. If one can't
   be written, the run stops there and says so.
8. Every two street names in a case agree. "Main St" never brings "N Main St" and "S Main St"
   together.
9. A report that's sent again never starts a new case while its first case is remembered.
10. A repair that's `too_far` changes no case, and doesn't restart a recent period.

## Other rules
- Blank lines are dropped, and so are byte-order marks at the start of any line and whitespace at
  its end.
- An optional field that's null, and a blank street or direction, count as missing.
- A direction that can't be read is a bad line, and so is a repair of a number that was never given.
- A line that already has `case_status` is refused, and so is a report that has `case`. A null
  counts here, and a repair with `"case": null` is refused too, since a stamp can't replace a field.
- A repair by position is matched as a report is, and closes one case. If the nearest is closed
  already, its recent period starts again.
- A repair by number with no position ignores its `uncertainty`, even a bad one.
- Lines with the same time are taken in the order given.
- Any time in a leap second counts as the start of the second after it.
- A day is 24 hours, and a report at the very end of the period is still a possible failed patch.
- A report that's sent again may join another case than its first, if that one is now nearer.
- Of two equally precise locations in a case, the earlier is used.
- Reports at a corner that name different streets get different cases. Misspellings aren't mended.
- Spaces within a street's name don't count, so "S Park St" agrees with "Spark St". But a
  kind or a compass point can only be left out or moved if it's a word by itself.
- A name's kind is its last word that could be one, unless that's its first word.
- "N.W." and "North West" are one compass point. But the point is just the outer word if only one of
  the two is spelled out ("N West End Ave"), or if both are and only a kind is left ("North West St").
- A name with a compass point at each end agrees with the same name without either or both. They
  can't trade places, so "N 100 W" and "W 100 N" differ.
- Whitespace around "unknown" or "N/A" doesn't count, but "NA" and "Unknown Rd" are names.
- A distance is 0 to 10,000 km in a straight line, and is rounded to centimeters.
- `--patch-days` is 0 to 65,535.
