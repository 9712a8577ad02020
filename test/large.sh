#!/bin/sh
# Mines 20,000 checks in 100 packages, and expects exactly the 20 that were made to skip a step.
set -eu

mkdir code
cp -R "$(dirname "$0")/../example/go.mod" "$(dirname "$0")/../example/rig" code/
for package in $(seq 100); do
  mkdir "code/p$package"
  awk -v package="$package" 'BEGIN {
    print "package p; import \"acme/line/rig\""
    print "func start(f *rig.Fixture) { f.PowerOn(); f.Settle() }"
    print "func read(f *rig.Fixture) { f.Measure(\"V\") }"
    for (n = 0; n < 200; n++) {
      opening = n % 2 ? "start(f)" : "f.PowerOn(); f.Settle()"
      if (n == 77 && package % 5 == 0) opening = "f.PowerOn()"
      print "func Check" n "(f *rig.Fixture) { " opening "; defer f.PowerOff(); read(f) }"
      all = all "Check" n "(f); "
    }
    print "func All(f *rig.Fixture) { " all "}"
  }' > "code/p$package/checks.go"
done

code=0
"$PROGRAM" code > out || code=$?
test "$code" = 1
test "$(grep -c ': missing ' out)" = 20
test "$(grep -c 'Check77: missing f.Settle between PowerOn and Measure' out)" = 20
grep -q '19980 supporting, 20 breaking' out
