# Reviews

## 2027-01-09, at 3e3a995
I tried about 140 hand-written checks, most with and without `--paths`: error handling, helpers, wrappers, interfaces, generics,
lists and goroutines. I also tried the edges of each option, links, cut and duplicate files, a project inside another, and a
type with 40 methods (5 seconds). On 600 drawn codebases, `--ignore` kept every other habit and finding, counts matched their
lists, and straight code read the same with `--paths`. None of 2,819 files from Go's own compiler tests made it panic or hang.

The examples below are added to this package, with the default thresholds unless they say otherwise:

    type Fixture struct{}  // with PowerOn() error, Settle() error, Measure() and PowerOff()
    type Rig interface{ PowerOn() error; Settle() error; Measure(); PowerOff() }
    type Bench struct{ *Fixture }
    var bad = true
    func G1(f *Fixture) { f.PowerOn(); defer f.PowerOff(); f.Settle(); f.Measure() }  // and so on, to G20

### Bugs
**1. A helper that takes its fixture as an interface or a type parameter can leave it on, and the run passes.** With `--paths`:

    func C(f *Fixture) { run(f) }
    func run(f Rig) { f.PowerOn(); f.Settle(); f.Measure(); if bad { return }; f.PowerOff() }

- Right: `missing f.PowerOff after Measure`, in `run` or in `C`, and exit 1. Running `C` leaves the fixture on (NOTES.md, rules
  8 and 13). The helper powers it on itself and no caller makes up for it, so README.md's limits on helpers don't cover this.
- Got: `0 exceptions` and exit 0. `--rules` even lists `C: f (through run)` as following `PowerOff after Measure`, with no
  warning. `func run[T Rig](f T)` gives the same, while `func run(f *Fixture)` is reported.
- These bodies for `run` also pass with `Rig` or `T`, and get `missing f.Settle between PowerOn and Measure` with `*Fixture`:
  - With `--paths`: `f.PowerOn(); defer f.PowerOff(); if !bad { f.Settle() }; f.Measure()`
  - Without it: `f.PowerOn(); defer f.PowerOff(); f.Settle(); f.Measure(); f.PowerOn(); f.Measure(); f.Settle(); f.Measure()`

**2. Calls on an embedded fixture are lost once the struct around it is held in an interface.** That blames correct code, and
hides leaks. No options are needed:

    func C(f *Fixture) { b := &Bench{f}; var r Rig = b; b.PowerOn(); defer b.PowerOff(); r.Settle(); b.Measure() }

- Right: no finding, since `Settle` is where the rule wants it (rule 4), and NOTES.md says that "converting an object to an
  interface gives the same object".
- Got: `C: missing f.Settle between PowerOn and Measure`, and exit 1. Handing `b` to `func settle(rs ...Rig)` or putting it in
  a field of an interface type gives the same, while handing it to `func settle(r Rig)` is understood.
- `func open(f *Fixture) Rig { f.PowerOn(); return &Bench{f} }` gets three false findings when its caller does
  `r := open(f); defer r.PowerOff(); r.Settle(); r.Measure()`. With `return f` it gets none.
- `func C(f *Fixture) { var r Rig = &Bench{f}; r.PowerOn(); r.Settle(); r.Measure() }` never powers off (rule 8), and exits
  with 0. With `var r Rig = f` it's reported.

**3. A link to a folder of checks is passed over without a word.** In a copy of example/, move board/ outside the copy, leave
a link named `board` to it, and run with `--min-confidence 0.8`.
- Right: a message and exit 2, as README.md says of a link that "leaves the folder" (and rule 6), or else the two findings.
- Got: `0 exceptions to 0 habits in 5 functions`, and exit 0.

### Known gaps, for the owner to decide
README.md or NOTES.md gives or implies each of these. I saw each one, and each could hurt.

With `--paths`, these leave the fixture on, and exit with 0:
- **A setup helper that fails after powering on.** `func up(f *Fixture) error { f.PowerOn(); return f.Settle() }`, used as
  `if err := up(f); err != nil { return }; defer f.PowerOff(); f.Measure()`. So does one that returns `nil, err` in place of its
  stop function. This is a common shape, and the same steps written in the check are reported.
- **`log.Fatal` or `os.Exit` after `defer f.PowerOff()`.** The deferred call counts, but Go doesn't run it.
- **A helper that powers off only sometimes,** as `defer func() { if err != nil { f.PowerOff() } }()` does.
- **A leaky helper, once one of its callers makes up for it.** Its other callers still leak.
- **`log.Panic`, or a helper that calls `t.Fatal` or `panic`,** before a `PowerOff` that isn't deferred. The helper case is
  close to the limit that the last ticket settled.

With `--paths`, a failed `PowerOn` is falsely blamed for `missing f.PowerOff` when its error is tested by a `switch`, by a
`for`'s condition, by `errors.Is`, after a line of logging or after a retry loop.

With or without it:
- A parent test's `defer f.PowerOff()` is taken to run after a `t.Parallel()` subtest measures. It really runs before.
- `m[a].Settle()` counts for `m[b]`, and a variable's calls still count for each other after `f, g = g, f`.
- Correct code is blamed when it uses `defer off()` with `off := sync.OnceFunc(…)`, a table of steps such as
  `[]func() error{f.PowerOn, f.Settle}`, `fs[i] = f`, or a `TestMain` that powers a shared fixture.
- If a build tag leaves out every file, the run passes with `0 functions`. `--tag hw,x`, as the go command would take it, sets
  neither tag and says nothing.
- A `replace` that points at a folder in the codebase whose go.mod has another module name isn't followed. That one exits with 2.
