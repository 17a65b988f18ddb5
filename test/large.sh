#!/bin/sh
# Runs large records, whose answers are known, through the built program, $PROGRAM.
set -eu

scratch=$(mktemp -d)
trap 'rm -rf "$scratch"' EXIT
cd "$scratch"

# In each minute of June, east is down for seconds 0 to 20 and west for 10 to 30, so the pair is
# down for 10. All of it is announced. The outages are listed latest first. Customer "pair" depends
# on the pair. 20,000 others depend on a component that was down for one hour, and on a second pair
# whose spare covered all of east's outages.
awk 'function at(t) {
  return sprintf("\"2026-06-%02dT%02d:%02d:%02dZ\"", 1 + t / 86400, t / 3600 % 24, t / 60 % 60, t % 60)
}
function outage(incident, component, start, end) {
  printf "{\"incident\":\"%s\",\"component\":\"%s\",\"start\":%s,\"end\":%s}\n",
    incident, component, at(start), at(end)
}
function customer(id, needs) {
  printf "{\"id\":\"%s\",\"plan\":\"p\",\"monthly_fee\":100,\"depends_on\":[%s]}\n", id, needs
}
BEGIN {
  print "{\"components\":[\"api\",\"east\",\"west\",\"spare\"],\"redundant_groups\":{"
  print "\"db\":[\"east\",\"west\"],\"cache\":[\"east\",\"spare\"]},"
  print "\"plans\":{\"p\":{\"min_notice\":\"1d\",\"monthly_allowance\":\"1h\",\"tiers\":["
  print "{\"below\":99.9,\"percent_of_fee\":10},{\"below\":95,\"percent_of_fee\":50}]}},"
  print "\"notices\":[{\"components\":[\"east\",\"west\"],\"sent\":\"2026-05-01T00:00:00Z\","
  print "\"start\":" at(0) ",\"end\":\"2026-07-01T00:00:00Z\"}],\"customers\":["
  customer("pair", "\"db\"")
  for (i = 0; i < 20000; i++) { printf ","; customer("c" i, "\"api\",\"cache\"") }
  print "],\"outages\":["
  outage("long", "api", 0, 3600)
  for (minute = 43199; minute >= 0; minute--) {
    printf ","; outage("e" minute, "east", minute * 60, minute * 60 + 20)
    printf ","; outage("w" minute, "west", minute * 60 + 10, minute * 60 + 30)
  }
  print "]}"
}' > records.json

timeout 60 "$PROGRAM" 2026-06 records.json --json > out
head -n 1 out | grep -qF '"availability":83.47222,"downtime_seconds":428400,"excused_seconds":3600,'
test "$(grep -cF '"credit":50.00' out)" = 1
test "$(grep -cF '"credit":10.00,"incidents":[{"incident":"long","seconds":3600}]' out)" = 20000

# The first 360 minutes are excused, and each later one has two incidents.
timeout 60 "$PROGRAM" 2026-06 records.json > out
test "$(grep -c '^  [ew][0-9]* *10s$' out)" = 85680
