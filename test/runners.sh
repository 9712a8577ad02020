#!/bin/sh
# Mines 20,000 checks in 100 packages, which each run in a suite of their own beside their package's power-cycling
# check. A runner has all 200 suites, and 100 more layers run that twice over. One package really powers off at the top.
set -eu

mkdir code
cp -R "$(dirname "$0")/../example/go.mod" "$(dirname "$0")/../example/rig" code/
for package in $(seq 100); do
  mkdir "code/p$package"
  awk -v package="$package" 'BEGIN {
    print "package p; import \"acme/line/rig\""
    measure = "f.PowerOn(); f.Settle(); f.Measure(\"V\"); "
    print "func Cycle(f *rig.Fixture) { " measure "f.PowerOff(); " measure "}"
    for (n = 0; n < 200; n++) {
      print "func Check" n "(f *rig.Fixture) { " measure "f.PowerOff() }"
      print "func Suite" n "(f *rig.Fixture) { Check" n "(f); Cycle(f) }"
      all = all "Suite" n "(f); "
    }
    print "func Layer0(f *rig.Fixture) { " all "}"
    for (n = 1; n <= 100; n++) print "func Layer" n "(f *rig.Fixture) { Layer" n - 1 "(f); Layer" n - 1 "(f) }"
    if (package == 1) print "func Guarded(f *rig.Fixture) { defer f.PowerOff(); Layer100(f) }"
  }' > "code/p$package/checks.go"
done

for option in --examples=3 --paths; do
  code=0
  "$PROGRAM" code "$option" > out || code=$?
  test "$code" = 1
  test "$(grep -c ': missing ' out)" = 99
  test "$(grep -c 'checks.go:2: Cycle: missing f.PowerOff after Measure' out)" = 99
  test "$(grep -c '^p1/' out)" = 0
  grep -q '20001 supporting, 99 breaking' out
done
