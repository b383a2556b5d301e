#!/bin/sh
# Runs 200,000 reports around one hole through the built program, and checks every stamp. This takes
# about a second, but far longer if each report is compared with all the earlier ones.
set -eu

awk '
function report(east, north, uncertainty, number, status,    text) {
  text = sprintf("{\"type\":\"report\",\"time\":\"2027-01-07T08:00:00Z\",\"lat\":%.8f,\"lon\":%.8f",
    45 + north / 111132, -93 + east / 78847) ",\"uncertainty\":" uncertainty
  print text "}" > "in"
  print text ",\"case\":" number ",\"case_status\":\"" status "\"}" > "expected"
}
function scatter(least_meters, most_meters, uncertainty, number,    i, angle, meters) {
  for (i = 1; i < 100000; i++) {
    angle = 6.2832 * rand()
    meters = least_meters + (most_meters - least_meters) * rand()
    report(meters * cos(angle), meters * sin(angle), uncertainty, number, "repeat")
  }
}
BEGIN {
  # Vague reports make a ring. Exact ones then fall inside it, just too far from any of those.
  report(20, 0, 0, 1, "new")
  scatter(6.1, 9, 100, 1)
  report(0, 0, 0, 2, "new")
  scatter(0, 1, 0, 2)
}'

timeout 20 "$PROGRAM" in > out
cmp expected out
