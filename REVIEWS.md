# Reviews

## 2027-01-07, at 8733a81
One small bug. I found no panic, lost line or breach of SPEC.md's three rules.

### What I tried
- The given cases, and 3,000 random logs against a separate model of README.md's rules, in both modes.
  They had quotes, ties, zero limits, time zones, the pole and the 180th meridian. All matched.
- About 4,700 pairs of street names, and odd quoted numbers, times, options and JSON, with repeated
  keys, deep nesting and a 100 MB line. Both modes refused the same lines.
- A log that's cut short, replaced while it's read, linked or piped back in. Closed and slow pipes, and
  a signal during a work list.
- Logs of a million lines. Stamping took 2 to 8 seconds, and a work list with few vague reports 3 to 8.

### Bug: a space within a street's name can give one hole two cases
```
{"type":"report","time":"2027-01-04T08:00:00Z","lat":45,"lon":-93,"street":"Westwood Dr"}
{"type":"report","time":"2027-01-04T08:00:00Z","lat":45,"lon":-93,"street":"West Wood Dr"}
```
**Right answer:** line 2 is a `repeat` of case 1, as it is for "Lakeshore Dr" and "Lake Shore Dr".
NOTES.md says that "Spaces within a street's name don't count". Its exception is for leaving out or
moving a kind or a compass point, and neither name does that.

**What it did:** line 2 is `new` case 2, even with `"quoted_case":1`, and the work list has two stops
at one spot. With a repair of case 1 between them, it's still `new`, so the failed patch is missed.
These differ too: "Northgate Blvd" and "North Gate Blvd", "Courthouse Rd" and "Court House Rd",
"Fairmount Ave" and "Fair Mount Ave", and "Broadway" and "Broad Way".

Matching these would renumber old logs, which rule 1 in NOTES.md forbids, and README.md says that
other spellings don't agree. So it may be the promise in NOTES.md that has to give way.

### For the owner to decide
I saw each of these. They follow the written rules, but could hurt a user.
1. **A misheard number can take an unrepaired hole off the work list.** At one longitude, report
   `"lat":45,"uncertainty":5`. Report another hole 44 m away, with
   `"lat":45.0004,"uncertainty":3,"quoted_case":1`, and then repair that one by position. The work list
   is empty. Without the quote, case 1 stays listed as `maybe_repaired`. A wrong quote also turns a
   report at the very spot of another case's fresh patch into a `repeat`.
2. **A correct number can be ignored,** which is NOTES.md's open question. At the same spot as case 1 on
   "Hennepin Ave", a report on "Henepin Ave" that quotes 1 gets case 2 and a second stop. So does one
   that names the cross street. A quote 56 m from a first report that was uncertain by 200 m gets case
   2 too. These are the callers that the ticket meant to help.
3. **A repair can close the hole across the road.** One with `"case":1,"direction":"S"`, at southbound
   case 2's exact position, closes northbound case 1, 8 m away. One with no number or direction closes
   whichever is nearer. And a report with no direction joins either side, and is cleared with it.
4. **A repair notice that's sent again clears a failed patch** that was reported between the two
   copies, so the hole leaves the work list. Its time has to be no earlier than that report's.
5. **A repair can miss its case.** With a misspelled street, or without `"divided": false` from the
   other lane of an undivided road, it closes a spare case, and the real one stays `open`. Two repairs
   near two holes can both close the same one.
6. **One repair that's uncertain by 5 km** turned stops 1 and 2 km away to `maybe_repaired`. The ticket
   keeps this rule.
7. **One slip can block the whole log.** After `potholes log >> log`, which exits with 0, or a repair of
   a number that was never given, later lines aren't stamped and there's no work list until the log is
   edited.
8. **Many very vague reports slow the work list.** A million lines for 50,000 holes, a third of them
   repairs, took 7 seconds. With early reports that were uncertain by 5 km, each on a street of its own,
   it took 11 seconds for 300 of them, 22 for 3,000 and 91 for 10,000.
