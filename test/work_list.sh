#!/bin/sh
# Runs a log of a million lines through the built program, and checks its whole work list. Each of
# 50,000 holes is repaired six times and left open, among 50 reports that are uncertain by 40 km. This
# takes about 3 seconds, but far longer if those reports widen every search.
set -eu

awk -v holes=50000 -v vague=50 '
function place(hole, north) {
  return sprintf("\"lat\":%.4f,\"lon\":%.4f",
    44.8 + int(hole / 250) * 0.0012 + north, -93.5 + hole % 250 * 0.0012)
}
function time(day) { return sprintf("\"2027-01-%02dT08:00:00Z\"", day) }
function line(type, day, members) {
  print "{\"type\":\"" type "\",\"time\":" time(day) "," members "}" > "in"
}
function stop(cases, members, reports, day, status) {
  print "{\"cases\":[" cases "]," members ",\"reports\":" reports ",\"since\":" time(day) \
    ",\"status\":\"" status "\"}" > "expected"
}
BEGIN {
  # No repair passes by the vague reports, since they are across the road from every hole.
  for (number = 1; number <= vague; number++) {
    seen[number] = place(number * 999, 0.0006) \
      ",\"uncertainty\":40000,\"street\":null,\"direction\":\"W\""
    line("report", 1, seen[number])
  }
  last = vague + holes
  for (number = vague + 1; number <= last; number++) {
    seen[number] = place(number, 0) \
      ",\"uncertainty\":5,\"street\":\"" int(number / 250) " Street\",\"direction\":\"E\""
  }
  for (day = 1; day <= 20; day++) {
    for (number = vague + 1; number <= last; number++) {
      line(day % 3 ? "report" : "repair", day, day % 6 ? seen[number] : "\"case\":" number)
    }
  }
  for (number = vague + 1; number <= last; number++) {
    stop(number, seen[number], 2, 19, "possible_failed_patch")
  }
  for (number = 1; number <= vague; number++) stop(number, seen[number], 1, 1, "open")
}'

timeout 45 "$PROGRAM" --work-list in > out
cmp expected out
