#!/bin/sh
# Mines 20,000 checks in 100 packages, and expects exactly the 20 that were made to skip a step.
# Three in five leave powering off to a cleanup, a returned function or a wrapper.
set -eu

mkdir code
cp -R "$(dirname "$0")/../example/go.mod" "$(dirname "$0")/../example/rig" code/
for package in $(seq 100); do
  mkdir "code/p$package"
  awk -v package="$package" 'BEGIN {
    print "package p; import (\"testing\"; \"acme/line/rig\")"
    print "func start(f *rig.Fixture) { f.PowerOn(); f.Settle() }"
    print "func read(f *rig.Fixture) { f.Measure(\"V\") }"
    print "func setup(t *testing.T, f *rig.Fixture) { start(f); t.Cleanup(f.PowerOff) }"
    print "func begin(f *rig.Fixture) func() { start(f); return func() { f.PowerOff() } }"
    print "func powered(f *rig.Fixture, work func()) { defer begin(f)(); work() }"
    ways[0] = "start(f); defer f.PowerOff(); read(f)"
    ways[1] = "f.PowerOn(); f.Settle(); defer f.PowerOff(); read(f)"
    ways[2] = "setup(t, f); read(f)"
    ways[3] = "stop := begin(f); defer stop(); read(f)"
    ways[4] = "powered(f, func() { read(f) })"
    for (n = 0; n < 200; n++) {
      body = ways[n % 5]
      if (n == 77 && package % 5 == 0) body = "f.PowerOn(); defer f.PowerOff(); read(f)"
      print "func Check" n "(t *testing.T, f *rig.Fixture) { " body " }"
      all = all "Check" n "(t, f); "
    }
    print "func All(t *testing.T, f *rig.Fixture) { " all "}"
  }' > "code/p$package/checks.go"
done

code=0
"$PROGRAM" code > out || code=$?
test "$code" = 1
test "$(grep -c ': missing ' out)" = 20
test "$(grep -c 'Check77: missing f.Settle between PowerOn and Measure' out)" = 20
grep -q '19980 supporting, 20 breaking' out
