# potholes

A city's reporting line hears about the same pothole many times. This command reads a log of reports
and repair notices, and stamps each line with a case number that all the lines about one hole share.
It allows for vague locations and divided roads, and it flags a report that comes soon after a repair
as a possible failed patch. It can also list the stops that repair crews should make.

The rules for choosing a case are proved for every log, and so are the main rules of the work list.
Reading the input, including how street names are spelled, is only tested.
[The last section](#whats-proved-and-whats-tested) says exactly which is which.

## The everyday round
Build the command once, with `stet release -o out/potholes`. It reads a file, or standard input if you
name none.

### 1. Stamp the log
The log has one JSON object on each line, in time order.

```sh
cat > potholes.log <<'END'
{"type":"report","time":"2027-01-04T08:00:00Z","lat":44.97,"lon":-93.26,"street":"Park Avenue","direction":"N"}
{"type":"report","time":"2027-01-04T09:10:00Z","lat":44.9703,"lon":-93.26,"street":"park ave","uncertainty":40}
{"type":"report","time":"2027-01-04T09:30:00Z","lat":44.97,"lon":-93.2601,"street":"Park Ave","direction":"S"}
END
out/potholes potholes.log
```
```
{"type":"report","time":"2027-01-04T08:00:00Z","lat":44.97,"lon":-93.26,"street":"Park Avenue","direction":"N","case":1,"case_status":"new"}
{"type":"report","time":"2027-01-04T09:10:00Z","lat":44.9703,"lon":-93.26,"street":"park ave","uncertainty":40,"case":1,"case_status":"repeat"}
{"type":"report","time":"2027-01-04T09:30:00Z","lat":44.97,"lon":-93.2601,"street":"Park Ave","direction":"S","case":2,"case_status":"new"}
```

Each line is written back as it arrives, with `case` and `case_status` added. The second report is a
vague one of the first hole. The third is across the road, so it gets a case of its own.

### 2. List the stops
With `--work-list`, the command reads the same log and writes a line for each stop, with the most
urgent first.

```sh
out/potholes --work-list potholes.log
```
```
{"cases":[1],"lat":44.97,"lon":-93.26,"uncertainty":10,"street":"Park Avenue","direction":"N","reports":2,"since":"2027-01-04T08:00:00Z","status":"open"}
{"cases":[2],"lat":44.97,"lon":-93.2601,"uncertainty":10,"street":"Park Ave","direction":"S","reports":1,"since":"2027-01-04T09:30:00Z","status":"open"}
```

### 3. Add the crew's repairs
When a crew has filled a stop's hole, add a repair to the end of the log for each number in that stop's
`cases`. The stop then leaves the list.

```sh
echo '{"type":"repair","time":"2027-01-05T14:00:00Z","case":1}' >> potholes.log
out/potholes --work-list potholes.log
```
```
{"cases":[2],"lat":44.97,"lon":-93.2601,"uncertainty":10,"street":"Park Ave","direction":"S","reports":1,"since":"2027-01-04T09:30:00Z","status":"open"}
```

New reports go at the end of the log too, and the round begins again. If the repaired hole is reported
within 30 days, its case opens again and goes to the top of the list.

```sh
echo '{"type":"report","time":"2027-01-07T07:45:00Z","lat":44.97,"lon":-93.26,"direction":"NB"}' >> potholes.log
out/potholes potholes.log | tail -n 2
```
```
{"type":"repair","time":"2027-01-05T14:00:00Z","case":1,"case_status":"closed"}
{"type":"report","time":"2027-01-07T07:45:00Z","lat":44.97,"lon":-93.26,"direction":"NB","case":1,"case_status":"possible_failed_patch"}
```

Nothing is saved between runs. To keep the same numbers, keep one log of the lines as they arrived,
without their stamps, and always run all of it with the same options. Two million lines take about 6
seconds, and 200,000 reports around one hole take about one.

### Three traps
- **A mistyped year can give out a number that doesn't last.** A report that's dated 2072 is stamped,
  perhaps as a new case, and it's the next line that's refused. Once the year is mended, the report may
  join an older case, and its number then goes to another hole.
- **A repair that's sent again with a later time clears a failed patch** that was reported between the
  two copies, so the hole leaves the work list unrepaired.
- **Reports with no GPS fix that come as `"lat":0,"lon":0` share a case,** unless their streets or
  directions keep them apart, so keep them out of the log until they have a real position.

## Input and options
A line has these fields.

| Field | Meaning |
|-|-|
| `type` | `report` or `repair` |
| `time` | RFC 3339, and no earlier than the line before |
| `lat`, `lon` | The position, in degrees |
| `uncertainty` | Optional. How far off the position may be, in meters |
| `street` | Optional. The street's name, with no house number. `unknown` or `N/A` counts as missing |
| `direction` | Optional. The direction of travel: `N`, `NE` and so on, or as in `NB`, `north` or `northbound` |
| `divided` | Optional. `false` if the road isn't divided. Otherwise it's taken to be. Without a direction it's ignored, and may have any value |
| `quoted_case` | Optional, in a report: [the case number that the caller quoted](#when-a-caller-quotes-a-number). A repair's is ignored |
| `case` | Only in a repair: the case that it closes. The position is then optional, but half of one is a bad line |

Other fields pass through untouched. The options below apply both to stamping and to the work list.

| Option | Default | Meaning |
|-|-|-|
| `--max-radius METERS` | 50 | How far a case may reach from its first location |
| `--tolerance METERS` | 5 | How far apart two exact reports of one hole may be |
| `--default-uncertainty METERS` | 10 | For a line that gives none |
| `--patch-days DAYS` | 30 | How long a repair counts as recent |

A bad line is named on standard error and ends the run with exit code 1, after the lines before it
are written. So does a line that can't be written, as on a full disk, but with exit code 3. The code
is 2 for a bad option or unreadable input.

## How a case is chosen
A line fits an open or recently closed case if all of these hold:
- It's within the maximum radius of the case's first location.
- It's no farther from the case's most precise location than their two uncertainties plus the
  tolerance, or no farther than the tolerance from any earlier line of the case, leaving out repairs
  by number.
- No line of the case names another street (see below).
- No line of the case is across the road from it. That means that their directions differ by a right
  angle or more, unless both say `"divided": false`.

Unless [a quoted number](#when-a-caller-quotes-a-number) decides, it joins the fitting case whose most
precise location is nearest, or the older one in a tie. If none fits, it starts a new case.

**A repair with neither a number nor a direction may close the hole across the road,** which is then
forgotten unrepaired. So have crews give one or the other.

A repair that names its case skips all of this. Its street and direction are ignored, and it never
moves the case. If it gives a position, that guards against a mistyped number: the repair is `too_far`
if it's farther from the case's most precise location than their two uncertainties plus the maximum
radius.

| `case_status` | Meaning |
|-|-|
| `new` | The first report of a hole |
| `repeat` | Another report of an open case |
| `possible_failed_patch` | A report of a case that was recently repaired. The case is open again |
| `closed` | A repair, which closed this case. A hole that nobody reported gets a new number |
| `forgotten` | A repair that names a case that was closed too long ago. Nothing changes |
| `too_far` | A repair that names a remembered case, but was made too far from it. Nothing changes, and the run goes on |
| `no_such_case` | A repair that names a number that no earlier line was given, such as 0. Nothing changes, and the run goes on. A later hole may get that number, and is unaffected |

## When a caller quotes a number
A report with `"quoted_case": 7` joins case 7 if that's open or recently closed, even where another
case is nearer or the report would have started a new one. It still needs its position. It's stamped
as usual, so it's a `repeat` or a `possible_failed_patch`. From then on it's one of that case's lines
like any other, both for matching and in the work list.

**A quote lifts only the second of the four conditions above.** A report that's beyond the case's
maximum radius, on another street or across the road is matched as if it quoted none. So is one whose
number was never given, or whose case is forgotten. The run goes on, and the report keeps its
`quoted_case` as it was written, so tell the caller the number in `case`.

**Within those limits, a misheard number puts two holes in one case,** and repairing either one can
take both off the work list.

A null counts as missing. Any other value that isn't a whole number, such as `"7"` or `1.5`, is a bad
line.

## When street names agree
Letter case, accents, most punctuation, zero-width spaces and the abbreviations in src/streets.stet
don't count. Those include "First" to "Twentieth". Two names also agree, in either order, if they
differ in one or both of these ways:
- One leaves out the kind of street, as in "Main" for "Main St", or "Old Court" for "Old Court Rd".
- One leaves out a compass point from the start or end, or has it at the other end. So "N Main St"
  agrees with "Main St" and "Main St N", but not with "S Main St" or "Main St S". This doesn't apply
  where nothing or only a kind would be left, so "North Ave" and "Avenue N" differ.

Other spellings don't agree, and give one hole two cases. Examples are "5 St" and "5th St",
"Twenty-First" and "21st", "Fort's" and "Forts", and any misspelling.

**A space sometimes counts, and a few different streets agree.** "Lakeshore Dr" agrees with
"Lake Shore Dr", but "Westwood Dr" and "West Wood Dr" differ. "Main St E" and "Maine St" agree, so
nearby holes on them can share a case. This won't change, since old logs have to keep their numbers.

## The work list
A vague report often starts a spare case, so there are more open cases than holes. `--work-list` reads
the log with the same options, and stamps nothing. At the end it writes a line for each stop, which
gathers the open cases that could be one hole.

```sh
out/potholes --work-list <<'END'
{"type":"report","time":"2027-01-04T08:00:00Z","lat":45.0008,"lon":-93.26,"uncertainty":80}
{"type":"report","time":"2027-01-04T09:00:00Z","lat":45.0001,"lon":-93.26,"uncertainty":5,"street":"Main St","direction":"NB"}
{"type":"report","time":"2027-01-05T08:00:00Z","lat":45.0107,"lon":-93.26,"uncertainty":80}
{"type":"repair","time":"2027-01-06T14:00:00Z","lat":45.01,"lon":-93.26,"direction":"S"}
END
```
```
{"cases":[1,2],"lat":45.0001,"lon":-93.26,"uncertainty":5,"street":"Main St","direction":"N","reports":2,"since":"2027-01-04T08:00:00Z","status":"open"}
{"cases":[3],"lat":45.0107,"lon":-93.26,"uncertainty":80,"street":null,"direction":null,"reports":1,"since":"2027-01-05T08:00:00Z","status":"maybe_repaired"}
```

**A `maybe_repaired` stop is a guess, and stays listed until its cases are closed.** Once someone has
seen that the hole is gone, add a repair by number to the log for each of them.

Two cases *may share a stop* if their most precise locations are no farther apart than their two
uncertainties plus the tolerance, and no line of one is across the road from, or names another street
than, any line of the other. A repair by number isn't one of a case's lines. They're *neighbors* if the
same holds with the maximum radius in place of the tolerance.

In both distances, each case's uncertainty counts as at most twice the maximum radius, whether it's
open or repaired. So by default, a stop's cases are never more than 205 m apart, and a repair passes by
nothing more than 250 m from its case. Everything else uses the whole uncertainty, including all of
stamping.

**Within these distances, a stop may still hold two holes.** It shows one position, perhaps with the
other hole's street, and closing all of its numbers takes both off the list.

**A very vague report may keep a spare stop until it's closed by number,** since its hole may be
farther away than these distances reach.

The open cases are taken from the most precise to the least, and the lower number first in a tie. Each
joins the nearest stop that it may share with every case there, or the one started first in a tie. If
there's none, it starts a stop, at its own most precise location.

| Field | Meaning |
|-|-|
| `cases` | The stop's case numbers, in rising order |
| `lat`, `lon`, `uncertainty` | From the line that gave the stop's location. The uncertainty is rounded up to whole meters |
| `street`, `direction` | Each from the first line that has one, taking the cases in the order that they entered the stop, or else null |
| `reports` | How many reports are waiting, which are those since their case was last closed |
| `since` | The time of the first of those in the log |
| `status` | `maybe_repaired` if every case has been passed by, or else `possible_failed_patch` if any waiting report was stamped so, or else `open` |

`lat`, `lon`, `street` and `since` are copied as they were written. A case is *passed by* if, just
after a repair is stamped `closed`, it's a neighbor of that repair's case. That lasts until the passed
case's next report.

Failed patches come first, then `open`, then `maybe_repaired`. Within each, more reports come first,
and then the stop whose first waiting report is earlier in the log.

With no open case, nothing is written. A bad line or unreadable input fails as above, with no list,
and the exit code is 3 if the list can't be written. A million lines that leave 50,000 stops take 3 to
8 seconds, even with ten thousand reports that are uncertain by kilometers.

## What's proved, and what's tested
The proofs cover any sequence of lines in one run, once their fields have been read. A case is
*remembered* while it's open or recently closed. Its *lines* are its reports and its repairs by
position, and not its repairs by number.

These rules of matching are proved:
- A line's case never changes, and a new case gets a number that was never used.
- Two lines whose directions put them on opposite sides of a divided road never share a case. Nor do
  two whose street names don't agree.
- No line is beyond the maximum radius from its case's first location.
- A report joins the remembered case that it quotes, unless that would break one of those rules on
  sides, streets and the radius.
- Any other line joins the nearest remembered case that it [fits](#how-a-case-is-chosen), or the older
  one in a tie. It starts a new case only if it fits none.
- A report that's sent again never starts a new case while its first case is remembered.
- A report is labeled as a possible failed patch exactly when the case that it joins had a recent repair.
- A repair by position is always `closed`. One by number is `no_such_case` if the number was never
  given, `forgotten` if its case is no longer remembered, `too_far` if its position is beyond
  [the limit](#how-a-case-is-chosen), and otherwise `closed`.
- A repair closes no case but its own. One that's `too_far` or `no_such_case` changes no case, uses up
  no number and doesn't restart a recent period.
- A case is forgotten exactly when it's closed and its repair is no longer recent.

These rules of stamping are proved:
- Each report or repair is printed once, with the number and status that those rules give, unless it's
  refused.
- The rest of it is printed byte for byte, less any byte-order marks before it and whitespace after.
- It's only refused if it can't be read or is out of order. Nothing is stamped after that, and the run
  fails.
- It's written out before the next one is handled. If that write fails, so does the run.

These rules of the work list are proved:
- Every open case is in exactly one stop, and no other case is in any.
- Every two cases in a stop [may share one](#the-work-list), and no stop has lines from opposite sides
  of a divided road.
- However vague the lines, a stop's cases are within four times the maximum radius plus the tolerance
  of each other, and a repair passes by no case that's over five times that radius from its own.
- A stop's `reports` counts its cases' reports since each was last closed.
- A case is passed by, and a stop has its status, exactly as [described above](#the-work-list).
- A repair of a number that was never given isn't refused for that. It closes nothing, and passes
  nothing by.
- Once a line is refused, no list is written, and the run fails. If writing the list fails, so does
  the run.

The rest is only tested. The tests check that:
- The input is split into lines, each is handed on, those that can't be read are refused, and each
  field is read rightly. That includes which spellings of a street agree, and turning degrees into
  positions (to about 2 cm).
- The options and their defaults become the limits that the rules use, and the exit codes are right.
- A stamped line is valid JSON.
- A longer log keeps the numbers of a shorter one, and a log gives the same stamps and work list with
  its `no_such_case` repairs as without them.
- The work list takes in every report and repair, gives them the numbers and statuses that stamping
  does, and refuses the same bad lines.
- Cases which could share a stop do share one. The search for the nearest stop that a case may join is
  proved, but not that the case is then put there, or the order in which cases are taken.
- A stop has the right location, street, direction and `since`, and its numbers and the list are in
  order.
- Every stop is then written out, as JSON.
- Large logs stay quick, and don't overflow the stack.

Four things are checked as it runs, and would stop it: that a position is on the earth, that a
distance is in range, that a line that was read as an object ends with `}`, and that a stop has at
most 2^56 reports. The tool's own code is proved to panic nowhere else, unless memory runs out or a
count overflows.
