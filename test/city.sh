#!/bin/sh
# Runs a city of 100,000 holes through the built program, with all of them open at once. Each hole
# is reported twice, repaired, and reported again, and every stamp is checked.
set -eu

awk -v holes=100000 '
function line(type, day, hole, jitter, status,    text) {
  text = sprintf("{\"type\":\"%s\",\"time\":\"2027-01-%02dT08:00:00Z\",\"lat\":%.6f,\"lon\":%.6f",
    type, day, 44.8 + int(hole / 300) * 0.001 + jitter, -93.5 + hole % 300 * 0.001)
  text = text ",\"street\":\"" int(hole / 300) " Street\",\"direction\":\"E\""
  print text "}" > "in"
  print text ",\"case\":" hole ",\"case_status\":\"" status "\"}" > "expected"
}
BEGIN {
  for (hole = 1; hole <= holes; hole++) line("report", 1, hole, 0, "new")
  for (hole = holes; hole >= 1; hole--) line("report", 2, hole, 0.0002, "repeat")
  for (hole = 1; hole <= holes; hole++) line("repair", 3, hole, 0, "closed")
  for (hole = 1; hole <= holes; hole += 2) line("report", 4, hole, -0.0002, "possible_failed_patch")
  for (hole = 1; hole <= holes; hole += 2) line("report", 20, hole, 0, "repeat")
}'

"$PROGRAM" --patch-days 7 in > out
cmp expected out
