# Notes

## Rules that must always hold
1. A case number never changes once it's written, and is never given to another hole. Numbers are
   kept by running the log again, so no later version may match lines differently. The number in a
   `no_such_case` repair is only what the crew wrote, and hasn't been given.

   **Take care when you upgrade Stet.** Street names go through `text_search.fold`, and a later
   version of that may fold more characters. More names would then agree, which would renumber old
   logs. src/logs.tests pins only a few names, so compare a real log's stamps before and after.
2. Lines from opposite sides of a divided road never share a case or a stop.
3. No report is farther than the maximum radius from its case's first location, however many
   reports lie between them.
4. A report of a hole that already has a case gets that case's number, and not a new one. So a report
   that's sent again never starts a new case while its first case is remembered.
5. A report of a hole that was just repaired is labeled as a possible failed patch, and no other
   report is.
6. An open case is never forgotten, and a closed one is forgotten once its repair is no longer
   recent.
7. No report is lost or altered by stamping: each comes out as it went in, with only its stamp added.
   If one can't be written, the run stops there and says so.
8. Every two street names in a case agree. "Main St" never brings "N Main St" and "S Main St"
   together.
9. A repair that's `too_far` or `no_such_case` changes no case and restarts no recent period. So it
   changes no other line's stamp, and nothing in the work list.
10. A work list has every open case in exactly one stop, under the number that stamping gives it, and
    counts every waiting report exactly once. No other case is listed.
11. No two cases in a stop are farther apart than their two uncertainties plus the tolerance. There,
    and in passing by, a case's uncertainty counts as at most twice the maximum radius. So no line,
    however vague, reaches across a district.

## Other rules
Reading a line:
- Blank lines are dropped. Byte-order marks are dropped at the start of any line, even a blank one.
- An optional field that's null, and a blank street or direction, count as missing.
- A direction that can't be read is a bad line. So is a repeated key, even within a field that's
  ignored.
- A line that already has `case_status` is refused, and so is a report that has `case`. A null
  counts here, and a repair with `"case": null` is refused too, since a stamp can't replace a field.
- A repair's `case` is a bad line if it's in quotes, or doesn't fit a signed 64-bit integer.
- A repair by number with no position ignores its `uncertainty`, even a bad one.
- `quoted_case` is read by its value, so `7.0` and `7e0` quote case 7, though a repair's `case` can't be
  written so. A negative or huge whole number is one that was never given, and isn't a bad line.

Time:
- Lines with the same time are taken in the order given.
- A `no_such_case` repair's time counts like any line's, so the next line can't be earlier.
- Any time in a leap second counts as the start of the second after it.
- A day is 24 hours, and a report at the very end of the period is still a possible failed patch.

Matching:
- Of two equally precise locations in a case, the earlier is used.
- A repair of a case that's closed already starts its recent period again. So a notice that's sent
  twice can't close a neighbor, but two repairs near two holes may both close the same one.
- One line without `"divided": false` on an undivided road may start a spare case, or close one and
  leave the real case open.
- A quote that's followed settles which hole a report is of. So one that quotes an open case with no
  recent repair is a `repeat`, even at the very spot of another case that was just repaired.
- A report that's sent again may join another case than its first, if that one is now nearer, or the
  number that it quotes has been given since.

Street names:
- A street's words are abbreviated one by one, and then run together. So "S Park St" agrees with
  "Spark St", but a space counts where it sets off a word that has an abbreviation or could be the
  kind. A kind or a compass point can only be left out or moved if it's a word by itself.
- A name's kind is its last word that could be one, unless that's its first word.
- "N.W." and "North West" are one compass point. But the point is just the outer word if only one of
  the two is spelled out ("N West End Ave"), or if both are and only a kind is left ("North West St").
- With a compass point at each end of a name, either or both may be left out, so "N Main St W" agrees
  with "Main St". They can't trade places, so "N 100 W" and "W 100 N" differ.
- Whitespace around "unknown" or "N/A" doesn't count, but "NA" and "Unknown Rd" are names.

Limits:
- A distance is 0 to 10,000 km in a straight line, and is rounded to centimeters. A stop's uncertainty
  is only rounded up after that, so 5.004 is listed as 5, and 5.01 as 6.
- `--patch-days` is 0 to 65,535.
- There's no limit on a line's size, or on the cases within one radius. Each line is compared with
  every case nearby, so 40,000 cases at one spot take about 13 seconds, and 50,000 across a city take
  about 10 with `--max-radius 10000`.
- A case keeps each of its distinct positions and street names in memory until it's forgotten.

Output:
- A stop's `street` and `since` keep any JSON escapes that they were written with.
- Output to the input file isn't refused. `potholes log >> log` succeeds, and the next run refuses
  the stamped lines that it added.
- If the reader of a work list goes away, as `| head` does, the exit code is 3. Stamping ends with 141.
