# Reviews

## 2027-01-07, at 8733a81
One small bug. I found no panic, lost line or breach of SPEC.md's three rules.

### What I tried
- The given cases, and 3,000 random logs against a separate model of README.md's rules, in both modes.
  They had quotes, ties, zero limits, time zones, the pole and the 180th meridian. All matched.
- About 4,700 pairs of street names, and odd quoted numbers, times, options and JSON, with repeated
  keys, deep nesting and a 100 MB line. Both modes refused the same lines.
- A log that's cut short, replaced while it's read, linked or piped back in. Closed and slow pipes, and
  a signal during a work list.
- Logs of a million lines. Stamping took 2 to 8 seconds, and a work list with few vague reports 3 to 8.

### Bug: a space within a street's name can give one hole two cases
```
{"type":"report","time":"2027-01-04T08:00:00Z","lat":45,"lon":-93,"street":"Westwood Dr"}
{"type":"report","time":"2027-01-04T08:00:00Z","lat":45,"lon":-93,"street":"West Wood Dr"}
```
**Right answer:** line 2 is a `repeat` of case 1, as it is for "Lakeshore Dr" and "Lake Shore Dr".
NOTES.md says that "Spaces within a street's name don't count". Its exception is for leaving out or
moving a kind or a compass point, and neither name does that.

**What it did:** line 2 is `new` case 2, even with `"quoted_case":1`, and the work list has two stops
at one spot. With a repair of case 1 between them, it's still `new`, so the failed patch is missed.
These differ too: "Northgate Blvd" and "North Gate Blvd", "Courthouse Rd" and "Court House Rd",
"Fairmount Ave" and "Fair Mount Ave", and "Broadway" and "Broad Way".

Matching these would renumber old logs, which rule 1 in NOTES.md forbids, and README.md says that
other spellings don't agree. So it may be the promise in NOTES.md that has to give way.

### For the owner to decide
I saw each of these. They follow the written rules, but could hurt a user.
1. **A misheard number can take an unrepaired hole off the work list.** At one longitude, report
   `"lat":45,"uncertainty":5`. Report another hole 44 m away, with
   `"lat":45.0004,"uncertainty":3,"quoted_case":1`, and then repair that one by position. The work list
   is empty. Without the quote, case 1 stays listed as `maybe_repaired`. A wrong quote also turns a
   report at the very spot of another case's fresh patch into a `repeat`.
2. **A correct number can be ignored,** which is NOTES.md's open question. At the same spot as case 1 on
   "Hennepin Ave", a report on "Henepin Ave" that quotes 1 gets case 2 and a second stop. So does one
   that names the cross street. A quote 56 m from a first report that was uncertain by 200 m gets case
   2 too. These are the callers that the ticket meant to help.
3. **A repair can close the hole across the road.** One with `"case":1,"direction":"S"`, at southbound
   case 2's exact position, closes northbound case 1, 8 m away. One with no number or direction closes
   whichever is nearer. And a report with no direction joins either side, and is cleared with it.
4. **A repair notice that's sent again clears a failed patch** that was reported between the two
   copies, so the hole leaves the work list. Its time has to be no earlier than that report's.
5. **A repair can miss its case.** With a misspelled street, or without `"divided": false` from the
   other lane of an undivided road, it closes a spare case, and the real one stays `open`. Two repairs
   near two holes can both close the same one.
6. **One repair that's uncertain by 5 km** turned stops 1 and 2 km away to `maybe_repaired`. The ticket
   keeps this rule.
7. **One slip can block the whole log.** After `potholes log >> log`, which exits with 0, or a repair of
   a number that was never given, later lines aren't stamped and there's no work list until the log is
   edited.
8. **Many very vague reports slow the work list.** A million lines for 50,000 holes, a third of them
   repairs, took 7 seconds. With early reports that were uncertain by 5 km, each on a street of its own,
   it took 11 seconds for 300 of them, 22 for 3,000 and 91 for 10,000.

## 2027-01-08, at 248639b
Three bugs. In each, the program doesn't do what README.md or NOTES.md says, and the words may be what
has to change. Only the first is likely to hurt. I found no panic, lost line or breach of SPEC.md's
three rules.

### What I tried
- README.md's advice, followed from a work list to the crew's repairs and on to the next list.
- 36,000 pairs of street names that add, move or change a kind or a compass point, and about 90 by hand,
  many with odd Unicode. Odd times, exponents, escapes, encodings and options.
- Feeds that were quiet, and readers that stalled, for over five minutes. Non-blocking, closed and reset
  streams, named pipes, signals, and a log that's truncated while it's read.
- Memory stayed at 13 MB over three million lines of repaired holes, in both modes. A simulated city's
  million lines, with 44,000 reports uncertain by kilometers, took 4 seconds to stamp and 28 to list.
  40,000 cases at one spot took 20 and 44.

### Bug 1: a repair with a case number and a precise position can still turn a district to `maybe_repaired`
With `--work-list`:
```
{"type":"report","time":"2027-01-04T08:00:00Z","lat":45,"lon":-93,"uncertainty":5}
{"type":"report","time":"2027-01-04T08:00:00Z","lat":45.02,"lon":-93,"uncertainty":5000}
{"type":"repair","time":"2027-01-05T08:00:00Z","lat":45.02,"lon":-93,"uncertainty":3,"case":2}
```
**Right answer:** by README.md's warning, case 1 stays `open`. It blames a very vague repair that fits no
case, and says "So have crews give a case number or a precise position". This crew gave both, and
worked 2.2 km from case 1.

**What it did:** case 1 is `maybe_repaired`. One vague *report* is enough, and ordinary use leads there.
With 400 precise holes and one such report, the list's first stop was cases 211 and 401. Closing those
two by number, at the stop's own position, turned all 399 other stops to `maybe_repaired`. In a smaller
log, a failed patch 3 km away dropped from the top of the list to the bottom.

This does follow README.md's definition of *passed by*, and the ticket keeps that rule for a vague
repair. So at the least the warning is wrong, and the owner should say whether the rule was meant to
reach this far.

### Bug 2: some different streets agree
```
{"type":"report","time":"2027-01-04T08:00:00Z","lat":45,"lon":-93,"street":"Main St E"}
{"type":"report","time":"2027-01-04T08:00:00Z","lat":45,"lon":-93,"street":"Maine St"}
```
**Right answer:** line 2 is `new` case 2, as it is after "Main St". README.md lets a compass point be left
out or go to the other end, and says that other spellings don't agree. NOTES.md adds that spaces don't
count, but these letters are in another order too.

**What it did:** line 2 is a `repeat` of case 1, so one repair clears both. These agree too: "Park Ave S"
and "Parks Ave", "Green St E" and "Greene St", and "N Saint Charles" and "N Charles St". It only matters
where two such streets are close, and parting them would renumber old logs (rule 1 in NOTES.md).

### Bug 3: `divided` isn't ignored in a line with no direction
```
{"type":"report","time":"2027-01-04T08:00:00Z","lat":45,"lon":-93,"direction":"","divided":""}
```
**Right answer:** `new` case 1. NOTES.md says that a blank direction counts as missing, and that
"`divided` is ignored in a line that has no direction".

**What it did:** it stopped with exit code 1 and `"divided": must be true or false`. A test in
src/lines.tests expects such a refusal, so the note probably says too much.

### For the owner to decide
I saw each of these, and the first review doesn't list them. They follow the written rules. Positions
are at one longitude.
1. **A stop can hide a second hole.** Reports at `"lat":45` and `"lat":45.0005`, each uncertain by 3 m, are
   56 m apart. They make one stop that shows only the first position. A crew that fills that hole and
   closes both numbers gets `closed` twice, and the other hole leaves the list.
2. **A stop can show another hole's street.** A precise report with no street, and one 2.2 km away that's
   uncertain by 3 km on "Elm St" going south, make a stop at the first one's position on "Elm St", `S`.
3. **A failed patch can be missed at the crew's exact position.** Report `"lat":45`, repair it by number at
   `"lat":45.0003,"uncertainty":3`, and report that same spot, just as precisely, the next day. It's `new`.
   A vague report 56 m from a fresh patch is `new` too, and one nearer to the hole's spare case is a `repeat`.
4. **A mistyped year gives out a number that doesn't last.** A report of a fresh patch dated 2072 is stamped
   `new` case 2, and the next, correct line is the one that's refused. Once the year is mended, the report
   is case 1, and number 2 goes to another hole.
5. **Other options can make a repair close the wrong hole.** Report `"lat"` 45, 45.0003 and 45.1, and repair
   case 2 by number alone. `--work-list --tolerance 20` drops the hole 11 km away, with no warning.
6. **Reports with no GPS fix share a case,** if they come as `"lat":0,"lon":0` with no street or direction.
7. **More spellings give one hole two cases:** "South West Temple" and "West Temple", "S E St" and "E St",
   and a name with an invisible U+FEFF, U+2060, U+200C or U+200D in it.
