#!/bin/sh
# Mines 20,000 checks in 100 packages, and expects exactly the 40 that were made to skip a step.
# Three in seven leave powering off to a cleanup, a returned function or a wrapper, and two more use a
# helper's result at once.
set -eu

mkdir code
cp -R "$(dirname "$0")/../example/go.mod" "$(dirname "$0")/../example/rig" code/
for package in $(seq 100); do
  mkdir "code/p$package"
  awk -v package="$package" 'BEGIN {
    print "package p; import (\"testing\"; \"acme/line/rig\")"
    print "func start(f *rig.Fixture) { f.PowerOn(); f.Settle() }"
    print "func read(f *rig.Fixture) { f.Measure(\"V\") }"
    print "func setup(t *testing.T, f *rig.Fixture) { start(f); t.Cleanup(f.PowerOff) }"
    print "func begin(f *rig.Fixture) func() { start(f); return func() { f.PowerOff() } }"
    print "func powered(f *rig.Fixture, work func()) { defer begin(f)(); work() }"
    print "func cold(t *testing.T) *rig.Fixture { f := &rig.Fixture{}; f.PowerOn(); t.Cleanup(f.PowerOff); return f }"
    print "func settled(f *rig.Fixture) *rig.Fixture { f.Settle(); return f }"
    print "type Bench struct{ fx *rig.Fixture }"
    print "func bench(t *testing.T) *Bench { return &Bench{fx: settled(cold(t))} }"
    ways[0] = "start(f); defer f.PowerOff(); read(f)"
    ways[1] = "f.PowerOn(); f.Settle(); defer f.PowerOff(); read(f)"
    ways[2] = "setup(t, f); read(f)"
    ways[3] = "stop := begin(f); defer stop(); read(f)"
    ways[4] = "powered(f, func() { read(f) })"
    ways[5] = "read(settled(cold(t)))"
    ways[6] = "read(bench(t).fx)"
    for (n = 0; n < 200; n++) {
      body = ways[n % 7]
      if (n == 77 && package % 5 == 0) body = "f.PowerOn(); defer f.PowerOff(); read(f)"
      if (n == 78 && package % 5 == 0) body = "read(cold(t))"
      print "func Check" n "(t *testing.T, f *rig.Fixture) { " body " }"
      all = all "Check" n "(t, f); "
    }
    print "func All(t *testing.T, f *rig.Fixture) { " all "}"
  }' > "code/p$package/checks.go"
done

code=0
"$PROGRAM" code > out || code=$?
test "$code" = 1
test "$(grep -c ': missing ' out)" = 40
test "$(grep -c 'Check77: missing f.Settle between PowerOn and Measure' out)" = 20
test "$(grep -cF 'Check78: missing cold().Settle between PowerOn and Measure' out)" = 20
grep -q '19960 supporting, 40 breaking' out

# Another 20,000 each run their package's faulty self-test, and settle through a bench that's built by assignment.
for package in $(seq 100); do
  awk 'BEGIN {
    print "package p; import \"acme/line/rig\""
    print "type Bench struct{ fx *rig.Fixture }"
    print "func (b *Bench) wait() { b.fx.Settle() }"
    print "func mount(f *rig.Fixture) *Bench { b := &Bench{}; b.fx = f; return b }"
    print "func selfTest(f *rig.Fixture) { f.PowerOn(); f.Measure(\"V\"); f.PowerOff() }"
    for (n = 0; n < 200; n++) {
      print "func Check" n "(f *rig.Fixture) { selfTest(f); f.PowerOn(); defer f.PowerOff(); mount(f).wait(); f.Measure(\"V\") }"
    }
  }' > "code/p$package/checks.go"
done

code=0
"$PROGRAM" code > out || code=$?
test "$code" = 1
test "$(grep -c ': missing ' out)" = 100
test "$(grep -c 'selfTest: missing f.Settle between PowerOn and Measure' out)" = 100
grep -q '20000 supporting, 100 breaking' out
grep -qF 'Check0: f (through Bench.wait) (apart from selfTest)' out

# Another 20,000 reach their fixture through a line's station's bench, whose setup opens it. Five plain checks set the habits.
for package in $(seq 100); do
  awk -v package="$package" 'BEGIN {
    print "package p; import \"acme/line/rig\""
    print "type Bench struct{ fx *rig.Fixture }; type Station struct{ bench *Bench }; type Line struct{ station *Station }"
    print "func (b *Bench) up() { f := &rig.Fixture{}; f.PowerOn(); b.fx = f; b.fx.Settle() }"
    print "func (b *Bench) read() { old := b.fx; b.fx = &rig.Fixture{}; b.fx = old; b.fx.Measure(\"V\") }"
    print "func (b *Bench) down() { b.fx.PowerOff() }"
    split("up read down", methods)
    for (n = 1; n <= 3; n++) {
      print "func (s *Station) " methods[n] "() { s.bench." methods[n] "() }"
      print "func (l *Line) " methods[n] "() { l.station." methods[n] "() }"
    }
    for (n = 0; n < 200; n++) {
      ending = n == 77 && package % 5 == 0 ? "" : "defer l.down(); "
      print "func Check" n "(l *Line) { " ending "l.up(); l.read() }"
    }
    for (n = 0; package == 1 && n < 5; n++) {
      print "func Plain" n "(f *rig.Fixture) { f.PowerOn(); f.Settle(); f.Measure(\"V\"); f.PowerOff() }"
    }
  }' > "code/p$package/checks.go"
done

code=0
"$PROGRAM" code > out || code=$?
test "$code" = 1
test "$(grep -c 'Check77: missing l.station.bench.fx.PowerOff after Measure' out)" = 20
test "$(grep ': missing ' out | grep -vc 'Check77: ')" = 0
grep -q '19985 supporting, 20 breaking' out

# With --paths, another 20,000 handle errors and give up early, and 20 of them leave the fixture on as they do.
# One more has 2,000 ifs in a row, which each make a call or defer one.
for package in $(seq 100); do
  awk -v package="$package" 'BEGIN {
    print "package p; import \"acme/line/rig\""
    print "func up(f *rig.Fixture, err error) error { if err != nil { return err }; f.PowerOn(); f.Settle(); return nil }"
    for (n = 0; n < 200; n++) {
      early = n == 77 && package % 5 == 0 ? "return" : "f.PowerOff(); return"
      body = n % 2 ? "if f.Measure(\"V\") < 1 { " early " }; f.PowerOff()" : "defer f.PowerOff(); if c { return }; f.Measure(\"V\")"
      print "func Check" n "(f *rig.Fixture, c bool) { if err := up(f, nil); err != nil { return }; " body " }"
      all = all "if c { Check" n "(f, c) }; "
    }
    print "func All(f *rig.Fixture, c bool) { " all "}"
    if (package > 1) exit
    print "func Long(f *rig.Fixture, c bool) { f.PowerOn(); defer f.PowerOff(); f.Settle(); f.Measure(\"V\")"
    for (n = 0; n < 1000; n++) print "if c { f.Measure(\"V\") }; if c { defer f.Measure(\"V\") }"
    print "}"
  }' > "code/p$package/checks.go"
done

code=0
"$PROGRAM" code --paths > out || code=$?
test "$code" = 1
test "$(grep -c ': missing ' out)" = 20
test "$(grep -c 'checks.go:80: Check77: missing f.PowerOff after ' out)" = 20
test "$(grep -c '^  on some paths, ending at p[0-9]*/checks.go:80$' out)" = 20
grep -q '19981 supporting, 20 breaking' out

# Ignoring Measure leaves the same 20 leaks, by a habit that doesn't name it. Ignoring PowerOff leaves none.
code=0
"$PROGRAM" code --paths --ignore acme/line/rig.Fixture.Measure > out || code=$?
test "$code" = 1
test "$(grep -c ': missing ' out)" = 20
test "$(grep -c 'checks.go:80: Check77: missing f.PowerOff after Settle' out)" = 20
"$PROGRAM" code --paths --ignore PowerOff > out
