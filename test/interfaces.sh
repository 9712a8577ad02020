#!/bin/sh
# Mines 20,000 checks that reach their fixture through an interface: in a helper, a bench, an assertion, a generic list or
# a state machine. In 20 packages, the helper may return with the fixture on. One more check has 300 states in a ring.
set -eu

mkdir code
cp -R "$(dirname "$0")/../example/go.mod" "$(dirname "$0")/../example/rig" code/
for package in $(seq 100); do
  mkdir "code/p$package"
  awk -v package="$package" 'BEGIN {
    print "package p; import \"acme/line/rig\"; var bad bool; type Bench struct{ *rig.Fixture }; type step func(Rig) step"
    print "type Rig interface{ PowerOn(); Settle(); Measure(string) float64; PowerOff() }"
    early = package % 5 == 0 ? "if bad { return }; " : ""
    print "func run(r Rig) { r.PowerOn(); r.Settle(); r.Measure(\"V\"); " early "r.PowerOff() }"
    print "func up[T Rig](all []T) { for _, r := range all { r.PowerOn(); r.Settle() } }"
    print "func on(r Rig) step { r.PowerOn(); if bad { return off }; return read }"
    print "func read(r Rig) step { r.Settle(); r.Measure(\"V\"); if bad { return read }; return off }"
    print "func off(r Rig) step { r.PowerOff(); return nil }"
    ways[0] = "run(f)"
    ways[1] = "var r Rig = &Bench{f}; r.PowerOn(); defer r.PowerOff(); r.Settle(); r.Measure(\"V\")"
    ways[2] = "any(f).(Rig).PowerOn(); defer f.PowerOff(); f.Settle(); f.Measure(\"V\")"
    ways[3] = "up(all); for _, f := range all { f.Measure(\"V\"); f.PowerOff() }"
    ways[4] = "for s := step(on); s != nil; { s = s(&Bench{f}) }"
    for (n = 0; n < 200; n++) print "func Check" n "(f *rig.Fixture, all []*rig.Fixture) { " ways[n % 5] " }"
    if (package > 1) exit
    print "func Ring(f *rig.Fixture) { f.PowerOn(); defer f.PowerOff(); for s := step(s0); s != nil; { s = s(f) } }"
    for (n = 0; n < 300; n++) print "func s" n "(r Rig) step { r.Settle(); r.Measure(\"V\"); return s" (n + 1) % 300 " }"
  }' > "code/p$package/checks.go"
done

code=0
"$PROGRAM" code --paths > out || code=$?
test "$code" = 1
test "$(grep -c ': missing ' out)" = 20
test "$(grep -c 'checks.go:3: run: missing r.PowerOff after ' out)" = 20
grep -q 'rig.Fixture: 16081 supporting, 20 breaking' out
