# Reviews
Bugs 1 and 2 of each review below are fixed, and so is the gap about state machines. README.md gives the rest as limits.

## 2027-01-09, at 3e3a995
I tried about 140 hand-written checks, most with and without `--paths`: error handling, helpers, wrappers, interfaces, generics,
lists and goroutines. I also tried the edges of each option, links, cut and duplicate files, a project inside another, and a
type with 40 methods (5 seconds). On 600 drawn codebases, `--ignore` kept every other habit and finding, counts matched their
lists, and straight code read the same with `--paths`. None of 2,819 files from Go's own compiler tests made it panic or hang.

The examples below are added to this package, with the default thresholds unless they say otherwise:

    type Fixture struct{}  // with PowerOn() error, Settle() error, Measure() and PowerOff()
    type Rig interface{ PowerOn() error; Settle() error; Measure(); PowerOff() }
    type Bench struct{ *Fixture }
    var bad = true
    func G1(f *Fixture) { f.PowerOn(); defer f.PowerOff(); f.Settle(); f.Measure() }  // and so on, to G20

### Bugs
**1. A helper that takes its fixture as an interface or a type parameter can leave it on, and the run passes.** With `--paths`:

    func C(f *Fixture) { run(f) }
    func run(f Rig) { f.PowerOn(); f.Settle(); f.Measure(); if bad { return }; f.PowerOff() }

- Right: `missing f.PowerOff after Measure`, in `run` or in `C`, and exit 1. Running `C` leaves the fixture on (NOTES.md, rules
  8 and 13). The helper powers it on itself and no caller makes up for it, so README.md's limits on helpers don't cover this.
- Got: `0 exceptions` and exit 0. `--rules` even lists `C: f (through run)` as following `PowerOff after Measure`, with no
  warning. `func run[T Rig](f T)` gives the same, while `func run(f *Fixture)` is reported.
- These bodies for `run` also pass with `Rig` or `T`, and get `missing f.Settle between PowerOn and Measure` with `*Fixture`:
  - With `--paths`: `f.PowerOn(); defer f.PowerOff(); if !bad { f.Settle() }; f.Measure()`
  - Without it: `f.PowerOn(); defer f.PowerOff(); f.Settle(); f.Measure(); f.PowerOn(); f.Measure(); f.Settle(); f.Measure()`

**2. Calls on an embedded fixture are lost once the struct around it is held in an interface.** That blames correct code, and
hides leaks. No options are needed:

    func C(f *Fixture) { b := &Bench{f}; var r Rig = b; b.PowerOn(); defer b.PowerOff(); r.Settle(); b.Measure() }

- Right: no finding, since `Settle` is where the rule wants it (rule 4), and NOTES.md says that "converting an object to an
  interface gives the same object".
- Got: `C: missing f.Settle between PowerOn and Measure`, and exit 1. Handing `b` to `func settle(rs ...Rig)` or putting it in
  a field of an interface type gives the same, while handing it to `func settle(r Rig)` is understood.
- `func open(f *Fixture) Rig { f.PowerOn(); return &Bench{f} }` gets three false findings when its caller does
  `r := open(f); defer r.PowerOff(); r.Settle(); r.Measure()`. With `return f` it gets none.
- `func C(f *Fixture) { var r Rig = &Bench{f}; r.PowerOn(); r.Settle(); r.Measure() }` never powers off (rule 8), and exits
  with 0. With `var r Rig = f` it's reported.

**3. A link to a folder of checks is passed over without a word.** In a copy of example/, move board/ outside the copy, leave
a link named `board` to it, and run with `--min-confidence 0.8`.
- Right: a message and exit 2, as README.md says of a link that "leaves the folder" (and rule 6), or else the two findings.
- Got: `0 exceptions to 0 habits in 5 functions`, and exit 0.

### Known gaps, for the owner to decide
README.md or NOTES.md gives or implies each of these. I saw each one, and each could hurt.

With `--paths`, these leave the fixture on, and exit with 0:
- **A setup helper that fails after powering on.** `func up(f *Fixture) error { f.PowerOn(); return f.Settle() }`, used as
  `if err := up(f); err != nil { return }; defer f.PowerOff(); f.Measure()`. So does one that returns `nil, err` in place of its
  stop function. This is a common shape, and the same steps written in the check are reported.
- **`log.Fatal` or `os.Exit` after `defer f.PowerOff()`.** The deferred call counts, but Go doesn't run it.
- **A helper that powers off only sometimes,** as `defer func() { if err != nil { f.PowerOff() } }()` does.
- **A leaky helper, once one of its callers makes up for it.** Its other callers still leak.
- **`log.Panic`, or a helper that calls `t.Fatal` or `panic`,** before a `PowerOff` that isn't deferred. The helper case is
  close to the limit that the last ticket settled.

With `--paths`, a failed `PowerOn` is falsely blamed for `missing f.PowerOff` when its error is tested by a `switch`, by a
`for`'s condition, by `errors.Is`, after a line of logging or after a retry loop.

With or without it:
- A parent test's `defer f.PowerOff()` is taken to run after a `t.Parallel()` subtest measures. It really runs before.
- `m[a].Settle()` counts for `m[b]`, and a variable's calls still count for each other after `f, g = g, f`.
- Correct code is blamed when it uses `defer off()` with `off := sync.OnceFunc(…)`, a table of steps such as
  `[]func() error{f.PowerOn, f.Settle}`, `fs[i] = f`, or a `TestMain` that powers a shared fixture.
- If a build tag leaves out every file, the run passes with `0 functions`. `--tag hw,x`, as the go command would take it, sets
  neither tag and says nothing.
- A `replace` that points at a folder in the codebase whose go.mod has another module name isn't followed. That one exits with 2.

## 2027-01-09, a second look, at 8eea112
The code is the same as above, so those bugs stand. I tried about 170 more hand-written checks, each with and without `--paths`:
type assertions, fixtures whose methods call each other, how openers are learned, endless loops, runners and state machines. I also
tried workspaces, vendor folders, the module cache, `GOROOT` layouts, CRLF and odd file names, which were fine apart from bug 5.
Three runs on 4,449 functions of Go's library printed the same bytes. Of 14 large shapes, such as 2,000 subtests or a runner of
2,000 checks, 12 took under 2 seconds. The slowest, 2,000 loops over one list of 200 fixtures, took 28.

The examples are added to the same package as above.

### Bugs
**1. A check isn't judged at all if its first call on the fixture goes through another type.** No options are needed:

    type Dev interface{ Name() string }  // which *Fixture has too
    func C(d Dev) { println(d.Name()); f := d.(*Fixture); f.PowerOn(); f.Measure() }

- Right: a missing `Settle` and a missing `PowerOff`, and exit 1 (rule 8). Both calls are made on a `*Fixture`, in the check itself.
  It does get those two findings once the `println` is moved to the end.
- Got: no finding, and exit 0. `--rules` doesn't list `C` on either side.
- These pass too, though neither settles or powers off. The second is reported if `on` takes `[]*Fixture`.
  - `func C(f *Fixture) { if r, ok := any(f).(interface{ Reset() }); ok { r.Reset() }; f.PowerOn(); f.Measure() }`
  - `func C(fs []*Fixture) { on(fs); for _, f := range fs { f.Measure() } }`, with
    `func on[T Rig](all []T) { for _, r := range all { r.PowerOn() } }`

**2. Adding one correct check can hide the other checks' early leaks.** Write G1 to G20 with the `defer` first, as
`defer f.PowerOff(); f.PowerOn(); f.Settle(); f.Measure()`, give the fixture a `Log` method, and run with `--paths`:

    func C(f *Fixture) { f.PowerOn(); f.Settle(); f.Measure(); if bad { return }; f.PowerOff() }
    func D(f *Fixture) { f.Log(); defer f.PowerOff(); f.PowerOn(); f.Settle(); f.Measure() }

- Right: `C: missing f.PowerOff after Measure`, and exit 1 (rule 8), which is what it gives without `D`.
- Got: no finding, and exit 0. `--rules` now says `PowerOff closes Log`, on the word of 1 place in 21. NOTES.md's line on openers
  can be read to allow that, but no owner would want one log line to turn off the search for leaks.

**3. With `--paths`, a correct soak loop is told that it doesn't measure.**

    func C(f *Fixture, done, tick chan int) {
        f.PowerOn(); defer f.PowerOff(); f.Settle()
        for { select { case <-done: return; case <-tick: f.Measure() } }
    }

- Right: no finding. The call is where the rule wants it (rule 4), and README.md lets a check give up early if it closes what it
  opened. Writing `for true {` gives none.
- Got: `C: missing f.Measure between Settle and PowerOff`, with no `on some paths`, and exit 1. So does
  `for { if bad { break }; f.Measure() }`. NOTES.md says that a path which stays in such a loop runs no deferred call, but not
  that this gets correct code blamed.

**4. The fixture's own methods are blamed for not calling themselves.** No options are needed. Let `PowerOff` wait for the rails
to drain, as `func (f *Fixture) PowerOff() { f.Settle() }`, and change nothing else.
- Right: no finding. All 20 checks are alike and correct, and `PowerOff` can't be mended by calling `PowerOff`.
- Got: `Fixture.PowerOff: missing f.PowerOff after Settle` and `Fixture.PowerOff: missing f.Measure after Settle`, and exit 1.
- If `PowerOn`, `Measure` and `PowerOff` each call an exported `f.Send()`, the run is clean until one check calls `Send` too. Then
  the driver gets five findings, such as `Fixture.Measure: missing f.Measure after Send`.

**5. Some code that the go command accepts can't be checked.** Each of these should give example/'s two findings and exit 1, with
`--min-confidence 0.8`. Each exits with 2 instead, so none is silent. All but the last say `its source wasn't found`.
- `GOROOT` is a folder whose `src` is a link to `../../share/go/src`, as Debian lays Go out. `fmt` isn't found, so README.md's advice
  to set `GOROOT=$(go env GOROOT)` doesn't help. Naming the folder that really holds `src` does.
- rig is another module, vendored beside a go.work as `go work vendor` does. README.md says that vendor folders are searched.
- rig is in the module cache, and `GOPATH` lists two folders.
- A test imports a package under testdata/.
- A folder's plain files and its tests are both in `package e2e_test`. The tests get `undefined:` for the others' functions.

### Known gaps, for the owner to decide
README.md or NOTES.md gives or implies each of these. I saw each one, and each could hurt.

With `--paths`, these aren't reported:
- **An early leak, if most checks call something between `PowerOn` and their `defer`.** With `f.PowerOn(); f.Log(); defer
  f.PowerOff()` the opener is `Log`, so a leaky check that doesn't log is forgiven. With `--ignore Log` the run then passes, and
  those are the very checks that the last ticket is about.
- **A leak by `continue` in a `for` with no condition,** as in `for { if done() { return }; f.PowerOn(); f.Settle(); f.Measure();
  if bad { continue }; f.PowerOff() }`. The same loop as `for !done()` is reported.
- **A return straight after `PowerOn`, if the driver's `PowerOn` calls `PowerOff` when it fails.**
- An early leak in a function that has a `goto` anywhere, and the skipped `Settle` in `if bad && f.Settle() != nil`.

With or without it:
- **If the driver's `Measure` powers off on a fault,** as in `if bad { f.PowerOff() }`, a check that measures and never powers off
  passes with exit 0. One line in the driver does that for every check.
- **A state machine, `for s := state(idle); s != nil; { s = s() }`, exits with 2,** for `read only 32 deep`, even with one
  state and no fixture. Nothing turns that off, so such a codebase never passes.
- Correct code is blamed if it uses `fs[0]` and leaves a call to `settle(fs, 0)`, or to a loop over `fs`.
