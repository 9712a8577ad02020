// These tests run the real main, and the real Go code, on a simulated machine. That has no Go
// standard library, so imports of it are tried in test/run.sh.
import file_details
import server/scenarios { CommandResult, run_command }
import ./letters { Letter, SmallSupport, Tenths }
import ./rules { Rule }
import ./snippets

fn with_files(files: [(Str, [u8])], scene: fn()) {
  scenarios.run(main, autostart: false, files: files, scene)
}

const incomplete =
  "habits: some code couldn't be understood, so the report may be wrong or incomplete\n"

test "imports are found in the module, in other modules and in vendor" with scenarios {
  with_files(
    [
      ("code/line/go.mod", "// The line.\nmodule \"acme/line\" // quoted\n"),
      ("code/line/a.go", `package line; import (_ "acme/line/b"; _ "acme/rig"; _ "x.io/dmm")`),
      ("code/line/b/b.go", "package b"),
      ("code/line/b/b_test.go", `package b_test; import _ "acme/line"`),
      ("code/line/vendor/x.io/dmm/dmm.go", "package dmm"),
      ("code/rig/go.mod", "module acme/rig"),
      ("code/rig/rig.go", "package rig"),
    ],
    () => { expect run_command("code").stderr == "" },
  )
}

test "files that a build leaves out are passed over" with scenarios {
  with_files(
    [
      ("code/a.go", "package a"),
      ("code/lab.go", "//go:build lab\n\npackage a\nvar x = y"),
      ("code/_old.go", "junk"),
      ("code/.git/b.go", "junk"),
      ("code/testdata/c.go", "junk"),
    ],
    () => {
      expect run_command("code").exit_code == 0
      expect run_command("code --tag lab").stderr
        == "habits: lab.go:4:9: undefined: y\n{incomplete}"
    },
  )
}

table Damage     | source: Str                      | message: Str {
  syntax         | "package a; func"                | "a.go:1:16: expected 'IDENT', found 'EOF'"
  empty          | ""                               | "a.go:1:1: expected 'package', found 'EOF'"
  missing_import | `package a; import _ "x.io/dmm"` | "a.go:1:21: could not import x.io/dmm (its source wasn't found)"
  cycle          | `package a; import _ "a"`        | "a.go:1:21: could not import a (the imports form a cycle)"
}

test "code that can't be understood doesn't pass as clean" with scenarios {
  damage = each(Damage.all)
  with_files([("code/go.mod", "module a"), ("code/a.go", damage.source)], () => {
    result = run_command("code")
    expect result.stderr == "habits: {damage.message}\n{incomplete}"
    expect result.exit_code == 2
  })
}

test "calls that a dependency's missing import hides don't pass as clean" with scenarios {
  (statement, stderr) = each(
    ("dmm.Reset()", ""),
    (
      "c := dmm.Open(); c.Close()",
      "habits: a.go:1:61: the type of c isn't known, perhaps because of vendor/x.io/dmm/dmm.go:1:21: could not import y.io/bus (its source wasn't found)\n{incomplete}",
    ),
  )
  with_files(
    [
      ("code/go.mod", "module a"),
      ("code/a.go", "package a; import \"x.io/dmm\"; func F() \{ {statement} }"),
      (
        "code/vendor/x.io/dmm/dmm.go",
        `package dmm; import "y.io/bus"; func Open() *bus.Conn { return nil }; func Reset() {}`,
      ),
    ],
    () => {
      result = run_command("code")
      expect result.stderr == stderr
      expect result.exit_code == if stderr.is_empty() { 0 } else { 2 }
    },
  )
}

test "a folder that's missing, or has no Go code, is refused" with scenarios {
  with_files([("code/notes.txt", "")], () => {
    expect run_command("code")
      == CommandResult { exit_code: 2, stderr: "habits: there are no Go files in code\n" }
    expect run_command("x")
      == CommandResult { exit_code: 2, stderr: "habits: \"x\": no such file or folder\n" }
  })
}

// Nine functions let the fixture settle, one of them through a helper, and the tenth doesn't.
fn with_one_exception(scene: fn()) {
  var source = "package rig\n"
  source.add("func bad(fx *Fixture) \{ fx.On(); fx.Measure() }\n")
  source.add("func helped(f *Fixture) \{ f.On(); wait(f); f.Measure() }\n")
  for n in 0..8 {
    source.add("func good{n}(f *Fixture) \{ f.On(); f.Settle(); f.Measure() }\n")
  }

  source.add("func wait(f *Fixture) \{ f.Settle() }\n")
  with_files([("code/a.go", source), ("code/fixture.go", snippets.fixture)], scene)
}

test "a finding shows the missing call and places that follow the custom" with scenarios {
  stdout = """
    a.go:2: bad: missing fx.Settle between On and Measure
      habit of Fixture: 9 supporting, 1 breaking (90%)
      follows a.go:3: helped: f (through wait)
      follows a.go:4: good0: f
      follows a.go:5: good1: f
      and 6 more

    1 exception to 5 habits in 16 functions

    """
  with_one_exception(() => {
    expect run_command("code") == CommandResult { exit_code: 1, stdout }
  })
}

test "each rule's counts match the places that are listed for it" with scenarios {
  with_one_exception(() => {
    result = run_command("code --rules")
    expect result.exit_code == 1
    expect result.stdout.contains(
      "Fixture: Settle between On and Measure: 9 supporting, 1 breaking (90%)\n  breaks  a.go:2: bad: fx\n"
    )

    blocks = result.stdout.split_text("\n\n").filter(block => block.starts_with("Fixture"))
    expect blocks.size == 5
    for block in blocks {
      expect block.contains(
        ": {block.count("\n  follows")} supporting, {block.count("\n  breaks")} breaking"
      )
    }
  })
}

test "nothing is reported below the user's thresholds" with scenarios {
  option = each("--min-support 10", "--min-confidence 0.91")
  with_one_exception(() => {
    result = run_command("code {option}")
    expect result.exit_code == 0 and result.stdout.starts_with("0 exceptions")
  })
}

fn letter_of(method: Size) -> Text { "{Char(u8(method))}" }

fn wording_of(rule: Rule) -> Text {
  when = match rule.trigger {
    :together(all) => "along with {all.map(method => letter_of(method)).join(" and ")}"
    :before(method) => "before {letter_of(method)}"
    :after(method) => "after {letter_of(method)}"
    :between(first, second) => "between {letter_of(first)} and {letter_of(second)}"
  }

  "{letter_of(rule.expected)} {when}"
}

// Function n is at line n + 2, and makes the calls of the nth word.
fn source_of(words: [Text]) -> Text {
  // A rule lists its methods in the order that the source first has them.
  var source = "package rig; func First(f Other) \{ f.m(); f.o(); f.p(); f.s() }\n"
  for n, word in words {
    source.add("func F{n}(f T) \{ {word.char_list().map(letter => "f.{letter}(); ").join("")}}\n")
  }

  source + `type T interface{ m(); o(); p(); s() }; type Other interface{ T }`
}

test "what's printed is just what a slow model finds at the user's thresholds" (
  functions: [List<Letter>; 6],
  support: SmallSupport,
  tenths: Tenths,
) with scenarios {
  words = functions.map(word => letters.spell(word))
  var blocks = Set<Text>(), missed = Set<Text>()
  for rule in letters.every_rule() {
    verdicts = words.map(word => letters.follows(rule, word.bytes))
    (good, bad) =
      (verdicts.count(follows => follows == true), verdicts.count(follows => follows == false))
    if good < support or good * 10 < tenths * (good + bad) { continue }

    var block =
      "T: {wording_of(rule)}: {good} supporting, {bad} breaking ({good * 100 / (good + bad)}%)"
    for (label, follows) in [("breaks ", false), ("follows", true)] {
      for n, verdict in verdicts {
        if verdict != follows { continue }
        block.add("\n  {label} a.go:{n + 2}: F{n}: f")
        if not follows {
          missed.add("a.go:{n + 2}: F{n}: missing f.{letter_of(rule.expected)}")
        }
      }
    }

    blocks.add(block)
  }

  with_files([("code/a.go", source_of(words))], () => {
    command =
      "code --max-calls 4 --min-support {support} --min-confidence {tenths / 10}.{tenths % 10}"
    listed = run_command("{command} --rules").stdout.split_text("\n\n")
    kept = listed.filter(block => block.starts_with("T:"))
    expect kept.all(block => blocks.has(block)) and kept.is_empty() == blocks.is_empty()

    result = run_command(command)
    found = result.stdout.lines().filter(line => line.starts_with("a.go"))
    expect found.map(line => line.words().list()[..4].join(" ")).sorted() == missed.keys().sorted()
    expect result.exit_code == if missed.is_empty() { 0 } else { 1 }
  })
}

test "an option that's out of range is refused" with scenarios {
  option = each("--min-support 0", "--min-confidence 90", "--max-calls 1", "--examples -1")
  with_one_exception(() => {
    result = run_command("code {option}")
    expect result.exit_code == 2 and result.stdout.is_empty()
  })
}

const line_fixture: List<Str> = [
  `package line; type Fixture struct{}`,
  `func (*Fixture) PowerOn() {}; func (*Fixture) Settle() {}`,
  `func (*Fixture) Measure() {}; func (*Fixture) PowerOff() {}`,
]

// Returns the report on these lines, which start at line 2 of b.go, beside six plain checks.
fn report_on(lines: [Str], examples: Size = 0) -> Text {
  var plain = line_fixture.join("\n") + "\n", report = ""
  for n in 0..6 {
    plain.add(
      "func Plain{n}(f *Fixture) \{ f.PowerOn(); defer f.PowerOff(); f.Settle(); f.Measure() }\n"
    )
  }

  with_files(
    [
      ("code/a.go", plain),
      ("code/b.go", "package line; import \"testing\"; var _ testing.T\n{lines.join("\n")}"),
      ("code/testing/go.mod", "module testing"),
      ("code/testing/testing.go", snippets.testing),
    ],
    () => {
      result = run_command("code --min-support 3 --min-confidence 0.55 --examples {examples}")
      expect result.stderr == ""
      expect result.exit_code == if result.stdout.starts_with("0 exceptions") { 0 } else { 1 }
      report = result.stdout
    },
  )

  report
}

fn findings_on(lines: [Str]) -> List<Text> {
  report_on(lines).lines().filter(line => line.starts_with("b.go")).map(line => copy line)
}

const leak = `func Leak(f *Fixture) { f.PowerOn(); f.Settle(); f.Measure() }`
const setup = `func setup(t *testing.T) *Fixture { f := &Fixture{}; f.PowerOn(); t.Cleanup(f.PowerOff); f.Settle(); return f }`

test "a check may leave powering off to a helper's cleanup" with scenarios {
  expect report_on([
    setup,
    `func TestCore(t *testing.T) { f := setup(t); f.Measure() }`,
    `func power(t testing.TB, f *Fixture) { f.PowerOn(); t.Cleanup(func() { f.PowerOff() }) }`,
    `func ready(t *testing.T, f *Fixture) { power(t, f); f.Settle() }`,
    `func TestRadio(t *testing.T) { f := &Fixture{}; ready(t, f); f.Measure() }`,
  ]) == "0 exceptions to 8 habits in 16 functions\n"
}

test "checks that use a cleanup support the habit, however many there are" with scenarios {
  count = each(2, 80)
  tests = List.filled_by(count, n => "func Test{n}(t *testing.T) \{ f := setup(t); f.Measure() }")
  following = count + 6
  expect report_on([leak, setup, tests.join("\n")]) == """
    b.go:2: Leak: missing f.PowerOff after Measure
      habit of Fixture: {following} supporting, 1 breaking ({following * 100 / (following + 1)}%)
      and {following} more

    1 exception to 8 habits in {count + 12} functions

    """
}

test "a cleanup powers off only its own fixture" with scenarios {
  expect report_on([
    `func TestPair(t *testing.T) { f := &Fixture{}; f.PowerOn(); f.Settle(); g := setup(t); f.Measure(); g.Measure() }`,
    setup,
  ]) == """
    b.go:2: TestPair: missing f.PowerOff after Measure
      habit of Fixture: 7 supporting, 1 breaking (87%)
      and 7 more

    1 exception to 8 habits in 12 functions

    """
}

test "a helper's own defer runs when that helper returns" with scenarios {
  expect report_on([
    `func setup() *Fixture { f := &Fixture{}; f.PowerOn(); defer f.PowerOff(); f.Settle(); return f }`,
    `func CheckCore() { f := setup(); f.Measure() }`,
  ]) == """
    b.go:2: setup: missing f.Measure between Settle and PowerOff
      habit of Fixture: 6 supporting, 1 breaking (85%)
      and 6 more

    b.go:3: CheckCore: missing f.PowerOff after Measure
      habit of Fixture: 6 supporting, 1 breaking (85%)
      and 6 more

    2 exceptions to 8 habits in 12 functions

    """
}

test "a helper with a cleanup is excused by a caller that measures, and else blamed"
    with scenarios {
  idle = `func TestIdle(t *testing.T) { f := setup(t); _ = f }`
  expect findings_on([setup, idle])
    == ["b.go:2: setup: missing f.Measure between Settle and PowerOff"]
  expect findings_on([setup, idle, `func TestCore(t *testing.T) { f := setup(t); f.Measure() }`])
    == ["b.go:3: TestIdle: missing f.Measure between Settle and PowerOff (through setup)"]
}

test "a cleanup counts for other helpers, even if its own helper measures" with scenarios {
  expect findings_on([
    `func zero(t *testing.T, f *Fixture) { f.PowerOn(); t.Cleanup(f.PowerOff); f.Settle(); f.Measure() }`,
    `func read(f *Fixture) { f.Measure() }`,
    `func TestCore(t *testing.T) { f := &Fixture{}; zero(t, f); read(f) }`,
  ]) == []
}

const powered =
  `func powered(f *Fixture, work func()) { f.PowerOn(); defer f.PowerOff(); f.Settle(); work() }`

test "a check may hand its work to a wrapper that powers the fixture" with scenarios {
  expect report_on([
    powered,
    `func CheckCore(f *Fixture) { powered(f, func() { f.Measure() }) }`,
    `func CheckRadio(f *Fixture) { powered(f, f.Measure) }`,
  ]) == "0 exceptions to 8 habits in 14 functions\n"
}

test "a wrapper that settles only after the work is reported" with scenarios {
  expect findings_on([
    `func late(f *Fixture, work func()) { f.PowerOn(); defer f.PowerOff(); work(); f.Settle() }`,
    `func CheckCore(f *Fixture) { late(f, f.Measure) }`,
  ]).has("b.go:3: CheckCore: missing f.Settle between PowerOn and Measure")
}

test "one caller's work doesn't count for another" with scenarios {
  wrapper = each(
    `func with(f *Fixture, work func(*Fixture)) { f.PowerOn(); f.Settle(); work(f) }`,
    `func with(_ *Fixture, work func(*Fixture)) { f := &Fixture{}; f.PowerOn(); f.Settle(); work(f) }`,
  )
  expect findings_on([
    wrapper,
    `func CheckLeak(f *Fixture) { with(f, (*Fixture).Measure) }`,
    `func CheckCore(f *Fixture) { with(f, func(g *Fixture) { g.Measure(); g.PowerOff() }) }`,
  ]) == ["b.go:3: CheckLeak: missing f.PowerOff after Measure"]
}

test "a wrapper and its work complete each other, even if one follows the rule alone"
    with scenarios {
  expect findings_on([
    powered,
    `func CheckCore(f *Fixture) { powered(f, func() { f.Settle(); f.Measure() }) }`,
    `func zeroed(f *Fixture, work func()) { f.PowerOn(); f.Settle(); f.Measure(); work(); f.PowerOff() }`,
    `func CheckRadio(f *Fixture) { zeroed(f, func() { f.Measure() }) }`,
  ]) == []
}

test "a wrapper doesn't excuse a check that runs before it" with scenarios {
  expect findings_on([
    leak,
    powered,
    `func CheckAll(f *Fixture) { Leak(f); powered(f, f.Measure) }`,
  ]) == ["b.go:2: Leak: missing f.PowerOff after Settle"]
}

test "a check that takes a hook is blamed once, and not in each caller" with scenarios {
  expect findings_on([
    `func check(f *Fixture, hook func()) { f.PowerOn(); hook(); f.Measure(); f.PowerOff() }`,
    `func CheckCore(f *Fixture) { check(f, func() {}) }`,
    `func CheckRadio(f *Fixture) { check(f, nil) }`,
  ]) == ["b.go:2: check: missing f.Settle between PowerOn and Measure"]
}

test "layers of wrappers don't multiply their work" with scenarios {
  var layers = ""
  for n in 0..40 {
    layers.add("func w{n}(f *Fixture, work func()) \{ w{n + 1}(f, work); w{n + 1}(f, work) }\n")
  }

  expect findings_on([
    `func CheckCore(f *Fixture) { w0(f, f.Measure) }`,
    layers,
    powered.replace("powered", "w40"),
  ]) == []
}

const start =
  `func start(f *Fixture) func() { f.PowerOn(); f.Settle(); return func() { f.PowerOff() } }`

const check_core = `func CheckCore(f *Fixture) { stop := start(f); defer stop(); f.Measure() }`

test "a check may leave powering off to a function that a helper returns" with scenarios {
  expect report_on([
    start,
    check_core,
    `func begin(f *Fixture) func() { f.PowerOn(); f.Settle(); return f.PowerOff }`,
    `func CheckRadio(f *Fixture) { defer begin(f)(); f.Measure() }`,
    `func open() (*Fixture, func()) { f := &Fixture{}; f.PowerOn(); f.Settle(); return f, func() { f.PowerOff() } }`,
    `func CheckUSB() { f, done := open(); f.Measure(); done() }`,
  ]) == "0 exceptions to 8 habits in 18 functions\n"
}

test "a check that defers a returned function supports the habit" with scenarios {
  expect report_on([leak, start, check_core]) == """
    b.go:2: Leak: missing f.PowerOff after Measure
      habit of Fixture: 7 supporting, 1 breaking (87%)
      and 7 more

    1 exception to 8 habits in 14 functions

    """
}

test "a caller that throws a returned function away is blamed, and nobody else" with scenarios {
  opening = each("start(f)", "_ = start(f)", "stop := start(f); _ = stop")
  other = each("", check_core)
  expect findings_on(["func CheckLeak(f *Fixture) \{ {opening}; f.Measure() }", start, other])
    == ["b.go:2: CheckLeak: missing f.PowerOff after Measure"]
}

test "a caller that throws it away is blamed even if the helper does all the rest" with scenarios {
  expect findings_on([
    `func CheckLeak() { whole() }`,
    `func whole() func() { f := &Fixture{}; f.PowerOn(); f.Settle(); f.Measure(); return f.PowerOff }`,
  ]) == ["b.go:2: CheckLeak: missing f.PowerOff after Measure (through whole)"]
}

test "a caller that calls a returned function before it measures is blamed" with scenarios {
  expect findings_on([
    `func CheckEarly(f *Fixture) { stop := start(f); stop(); f.Measure() }`,
    start,
    check_core,
  ])
    == [
      "b.go:2: CheckEarly: missing f.PowerOff after Measure",
      "b.go:2: CheckEarly: missing f.Measure between Settle and PowerOff (through start.func)",
    ]
}

test "a helper and the function that it returns complete each other" with scenarios {
  expect findings_on([
    `func zero(f *Fixture) func() { f.PowerOn(); f.Settle(); f.Measure(); return func() { f.Measure(); f.PowerOff() } }`,
    `func CheckCore(f *Fixture) { defer zero(f)() }`,
    `func Uncalled(f *Fixture) func() { f.PowerOn(); f.Settle(); f.Measure(); return func() { f.PowerOff() } }`,
  ]) == []
}

test "work that a wrapper never runs is missing, and isn't blamed itself" with scenarios {
  found = findings_on([
    `func CheckCore(f *Fixture) { skip(f, func() { f.Measure() }) }`,
    `func skip(f *Fixture, work func()) { f.PowerOn(); f.Settle(); f.PowerOff() }`,
  ])
  expect found.has("b.go:3: skip: missing f.Measure between Settle and PowerOff")
  expect found.all(finding => finding.contains("missing f.Measure"))
}

const cold = `func cold(t *testing.T) *Fixture { f := &Fixture{}; f.PowerOn(); t.Cleanup(f.PowerOff); return f }`
const measure = `func read(f *Fixture) { f.Measure() }`
const settled = `func settled(f *Fixture) *Fixture { f.Settle(); return f }`

test "a check may use a helper's result at once" with scenarios {
  expect report_on([setup, measure, `func TestCore(t *testing.T) { read(setup(t)) }`])
    == "0 exceptions to 8 habits in 13 functions\n"
}

test "a check may call a method of a helper's result" with scenarios {
  expect report_on([setup, `func TestCore(t *testing.T) { setup(t).Measure() }`])
    == "0 exceptions to 8 habits in 12 functions\n"
}

test "a helper's result may go through another helper, or have its field used" with scenarios {
  expect report_on([
    cold,
    measure,
    settled,
    `type Bench struct{ fx *Fixture }`,
    `func bench(t *testing.T) *Bench { f := &Fixture{}; f.PowerOn(); t.Cleanup(f.PowerOff); f.Settle(); return &Bench{fx: f} }`,
    `func TestCore(t *testing.T) { f := settled(cold(t)); f.Measure() }`,
    `func TestRadio(t *testing.T) { read(bench(t).fx) }`,
  ]) == "0 exceptions to 8 habits in 16 functions\n"
}

test "a fixture that no variable keeps is reported by its helper's name" with scenarios {
  expect report_on([
    cold,
    measure,
    `func TestCore(t *testing.T) { f := cold(t); f.Settle(); read(f) }`,
    `func TestRadio(t *testing.T) { cold(t).Measure() }`,
    `func TestMemory(t *testing.T) { read(cold(t)) }`,
  ]) == """
    b.go:5: TestRadio: missing cold().Settle between PowerOn and Measure
      habit of Fixture: 7 supporting, 2 breaking (77%)
      and 7 more

    b.go:6: TestMemory: missing cold().Settle between PowerOn and Measure (through read)
      habit of Fixture: 7 supporting, 2 breaking (77%)
      and 7 more

    2 exceptions to 8 habits in 15 functions

    """
}

test "each call of a helper that makes a fixture is a place of its own" with scenarios {
  expect report_on([
    cold,
    `func TestCore(t *testing.T) {`,
    `  cold(t).Settle()`,
    `  cold(t).Measure()`,
    `}`,
  ]) == """
    b.go:4: TestCore: missing cold().Measure between Settle and PowerOff (through cold)
      habit of Fixture: 6 supporting, 1 breaking (85%)
      and 6 more

    b.go:5: TestCore: missing cold().Settle after PowerOn (through cold)
      habit of Fixture: 7 supporting, 1 breaking (87%)
      and 7 more

    2 exceptions to 8 habits in 12 functions

    """
}

test "a fixture that no variable keeps supports the habit" with scenarios {
  expect report_on(
    [
      setup,
      cold,
      `func TestCore(t *testing.T) { f := cold(t); f.Settle(); f.Measure() }`,
      `func TestRadio(t *testing.T) { setup(t).Measure() }`,
      leak,
    ],
    examples: 9,
  ) == """
    b.go:6: Leak: missing f.PowerOff after Measure
      habit of Fixture: 8 supporting, 1 breaking (88%)
      follows a.go:4: Plain0: f
      follows a.go:5: Plain1: f
      follows a.go:6: Plain2: f
      follows a.go:7: Plain3: f
      follows a.go:8: Plain4: f
      follows a.go:9: Plain5: f
      follows b.go:4: TestCore: f (through cold)
      follows b.go:5: TestRadio: setup() (through setup)

    1 exception to 8 habits in 15 functions

    """
}

test "a getter's result is reported by the name that its caller has for it" with scenarios {
  expect report_on([
    `type Bench struct{ fx *Fixture }`,
    `func (b *Bench) Fx() *Fixture { return b.fx }`,
    `func TestCore(t *testing.T) { b := &Bench{}; b.Fx().PowerOn(); b.Fx().Settle(); b.Fx().Measure(); b.Fx().PowerOff() }`,
    `func TestRadio(t *testing.T) { b := &Bench{}; b.Fx().PowerOn(); b.Fx().Measure(); b.Fx().PowerOff() }`,
  ]) == """
    b.go:5: TestRadio: missing b.fx.Settle between PowerOn and Measure
      habit of Fixture: 7 supporting, 1 breaking (87%)
      and 7 more

    1 exception to 8 habits in 13 functions

    """
}

const bench = `type Bench struct{ fx *Fixture }; func (b *Bench) Fx() *Fixture { return b.fx }`

test "a fixture that's put in a bench is still one fixture" with scenarios {
  check = each(
    `b := mount(cold(t)); b.fx.Measure()`,
    `f := cold(t); b := mount(f); b.fx.Measure()`,
    `b := &Bench{fx: cold(t)}; mount(b.Fx()); b.Fx().Measure()`,
    `mount(cold(t)).checked().fx.Measure()`,
  )
  expect findings_on([
    cold,
    bench,
    `func mount(f *Fixture) *Bench { f.Settle(); return &Bench{fx: f} }`,
    `func (b *Bench) checked() *Bench { return b }`,
    "func TestCore(t *testing.T) \{ {check} }",
  ]) == []
}

const rack = """
  type Rack struct\{ f, g *Fixture; m map[string]*Fixture; all []*Fixture; in Source; n int; next *Rack }
  type Source interface\{ Fx() *Fixture; Load() any; Open() *Fixture }; var std = &Fixture\{}
  """

// Returns the findings on a check, which is at line 2, when a rack's method fx has this body.
fn findings_with(getter: Str, check: Str) -> List<Text> {
  findings_on([
    "func Check(s, r *Rack) \{ {check} }",
    "func (s *Rack) fx() *Fixture \{ {getter} }",
    if check.contains("on(s)") { `func on(s *Rack) { s.fx().PowerOn() }` } else { "" },
    if check.contains("read(") { measure } else { "" },
    rack,
  ])
}

const cache = `if f, ok := s.m["a"]; ok { return f }; f := &Fixture{}; s.m["a"] = f; return f`

const caches: List<Str> = [
  cache,
  `f, ok := s.m["a"]; if !ok { f = &Fixture{}; s.m["a"] = f }; return f`,
  `if s.m == nil { s.m = make(map[string]*Fixture) }; if f := s.m["a"]; f != nil { return f }; f := new(Fixture); s.m["a"] = f; return s.m["a"]`,
]

// Checks that make every call, on whatever s.fx() gives.
const sound_checks: List<Str> = [
  `s.fx().PowerOn(); defer s.fx().PowerOff(); s.fx().Settle(); s.fx().Measure()`,
  `on(s); defer s.fx().PowerOff(); s.fx().Settle(); read(s.fx())`,
  `f := s.fx(); f.PowerOn(); defer f.PowerOff(); f.Settle(); f.Measure()`,
  `f := s.fx(); f.PowerOn(); defer s.fx().PowerOff(); f.Settle(); f.Measure()`,
]

test "a getter that fills a cache gives the same fixture each time" with scenarios {
  expect findings_with(each(caches), each(sound_checks)) == []
}

test "a cached fixture is the one that its caller has, and is reported by that name"
    with scenarios {
  getter = each(caches)
  expect findings_with(
    getter,
    `a := s.fx(); a.PowerOn(); b := s.fx(); defer b.PowerOff(); s.m["a"].Settle(); s.fx().Measure()`,
  ) == []
  expect findings_with(
    getter,
    `s.fx().PowerOn(); defer s.fx().PowerOff(); r.fx().Settle(); s.fx().Measure()`,
  ).has(`b.go:2: Check: missing s.m["a"].Settle between PowerOn and Measure`)
}

test "a helper that only keeps a note of what it makes gives a new fixture each time"
    with scenarios {
  maker = each(
    `f := &Fixture{}; s.f = f; return f`,
    `f := &Fixture{}; s.all = append(s.all, f); return f`,
    `if s.n > 0 { return new(Fixture) }; var f Fixture; return &f`,
    `if s.n > 0 { s.n--; return s.fx() }; return &Fixture{}`,
  )
  expect findings_with(maker, sound_checks[0]).size == 12
}

const chooser = `if s.f != nil { return s.f }; return std`

const choosers: List<Str> = [
  chooser,
  `switch s.n { case 0: return s.f; case 1: return s.g }; return nil`,
  `f := s.f; if f == nil { f = s.g }; return f`,
  `if s.n > 0 { return s.f }; if s.g == nil { s.g = &Fixture{} }; return s.g`,
  `for _, f := range s.all { if f != nil { return f } }; return s.f`,
  `for _, f := range []*Fixture{s.f, s.g} { if f != nil { return f } }; return nil`,
]

test "a getter that chooses among fixtures gives the same one each time" with scenarios {
  check = each(
    each(sound_checks),
    `a := s.fx(); a.PowerOn(); b := s.fx(); defer b.PowerOff(); s.fx().Settle(); a.Measure()`,
  )
  expect findings_with(each(choosers), check) == []
}

test "what a getter chose is reported by its variable, or else by the getter" with scenarios {
  (check, name) = each(
    (`s.fx().PowerOn(); defer s.fx().PowerOff(); s.fx().Measure()`, "fx()"),
    (`f := s.fx(); f.PowerOn(); defer s.fx().PowerOff(); f.Measure()`, "f"),
  )
  expect findings_with(each(choosers), check)
    == ["b.go:2: Check: missing {name}.Settle between PowerOn and Measure"]
}

// Returns whether a check is clean if it gets a fixture in one way, and settles it in another.
fn is_same_fixture(first: Str, second: Str) -> Bool {
  findings_on([
    "func Check(t *testing.T, s, r *Rack, i, j int) \{ {first}.PowerOn(); {second}.Settle(); {first}.Measure(); {first}.PowerOff() }",
    "func (s *Rack) fx() *Fixture \{ {chooser} }; func (s *Rack) other() *Fixture \{ {chooser} }",
    `func (s *Rack) checked() *Fixture { f := s.fx(); if f == nil { panic(0) }; return f }`,
    `func (s *Rack) at(n int) *Fixture { if n > 0 { return s.f }; return s.g }`,
    `func (s *Rack) after(n int) *Fixture { return s.at(n + 1) }`,
    `func (s *Rack) named(k string) *Fixture { f := s.m[k]; if f == nil { f = &Fixture{}; s.m[k] = f }; return f }`,
    `func (s *Rack) last() *Fixture { n := s; for n.next != nil { n = n.next }; return n.f }`,
    `func by(get func() *Fixture) *Fixture { return get() }; func fresh() *Fixture { return new(Fixture) }`,
    `func either(_ *testing.T, a, b *Rack) *Fixture { if a.f != nil { return a.f }; return b.f }`,
    `var spare *Fixture; func current(n int) *Fixture { if n > 0 { return spare }; return std }`,
    rack,
  ]).is_empty()
}

test is_same_fixture with scenarios {
  "s.fx()", "s.checked()"              => true
  "s.fx()", "r.fx()"                   => false
  "s.fx()", "s.other()"                => false
  "s.at(1)", "s.at(2 - 1)"             => true
  "s.at(1)", "s.at(0)"                 => false
  "s.at(i)", "s.at(i)"                 => true
  "s.at(i)", "s.at(j)"                 => false
  "s.after(0)", "s.after(-1)"          => false
  `s.named("a")`, `s.named("a")`       => true
  `s.named("a")`, `s.named("b")`       => false
  "either(t, s, r)", "either(t, s, r)" => true
  "either(t, s, r)", "either(t, r, r)" => false
  "either(t, s, s)", "s.f"             => true
  "s.last()", "s.last()"               => true
  "s.last()", "s.f"                    => false
  "by(fresh)", "by(fresh)"             => false
  "current(0)", "current(0)"           => true
  "current(i)", "current(i)"           => true
  "current(0)", "current(1)"           => false
}

// Returns whether a check is clean if a helper, up, powers and settles a fixture that it then
// finds.
fn is_found_again(up: Str, call: Str, found: Str) -> Bool {
  findings_on([
    "func Check(t *testing.T, s, r *Rack, i int) \{ {call}; {found}.Measure(); {found}.PowerOff() }",
    "func up(u *testing.T, s, r *Rack, i int) \{ {up}.PowerOn(); {up}.Settle() }",
    "func (s *Rack) of(*testing.T) *Fixture \{ {chooser} }",
    `func (s *Rack) or(r *Rack) *Fixture { if s.f != nil { return s.f }; return r.f }`,
    `var spare *Fixture; func current(n int) *Fixture { if n > 0 { return spare }; return std }`,
    rack,
  ]).is_empty()
}

test is_found_again with scenarios {
  "s.of(u)", "up(t, s, r, 0)", "s.of(t)"         => true
  "s.of(u)", "up(t, r, s, 0)", "s.of(t)"         => false
  "s.or(r)", "up(t, s, s, 0)", "s.or(r)"         => false
  "current(1)", "up(t, s, r, 0)", "current(1)"   => true
  "current(i)", "up(t, s, r, i+1)", "current(i)" => false
}

test "a variable isn't a getter's fixture if it or the getter's argument changes" with scenarios {
  names = each(`i := 0; a := s.at(i); i++; b := s.at(i)`, `a := s.at(0); b := s.at(0); b = r.f`)
  expect findings_on([
    "func Check(s, r *Rack) \{ {names}; a.PowerOn(); b.Settle(); a.Measure(); a.PowerOff() }",
    `func (s *Rack) at(n int) *Fixture { if n > 0 { return s.f }; return s.g }`,
    rack,
  ]).has("b.go:2: Check: missing a.Settle between PowerOn and Measure")
}

test "a variable may be given what its own getter chooses" with scenarios {
  expect findings_on([
    `func Check() { var s *Rack; s = s.up(); s.f.PowerOn(); s.f.Settle(); s.f.Measure(); s.f.PowerOff() }`,
    `func (s *Rack) up() *Rack { if s == nil { return s }; return s.next }`,
    rack,
  ]) == []
}

test "two variables stay apart if their getter moves on" with scenarios {
  getter = each(
    `s.n++; if s.n > 1 { return s.f }; return s.g`,
    `if len(s.all) == 0 { return s.f }; f := s.all[0]; s.all = s.all[1:]; return f`,
    `if s.f != nil { return s.f }; return &Fixture{}`,
  )
  expect findings_with(
    getter,
    `a, b := s.fx(), s.fx(); a.PowerOn(); b.Settle(); a.Measure(); a.PowerOff()`,
  ).has("b.go:2: Check: missing a.Settle between PowerOn and Measure")
}

test "a helper's calls on what a package's getter chose stay with the helper's result"
    with scenarios {
  (check, helpers) = each(
    (
      `s.f = started(); s.f.Measure(); s.f.PowerOff()`,
      `func started() *Fixture { f := current(); f.PowerOn(); f.Settle(); return f }`,
    ),
    (
      `b := started(); b.fx.Measure(); b.fx.PowerOff()`,
      `func started() *Bench { return start(mount()) }; func mount() *Bench { return &Bench{fx: current()} }`
        + `; func start(b *Bench) *Bench { b.fx.PowerOn(); b.fx.Settle(); return b }`,
    ),
  )
  expect findings_on([
    "func Check(s *Rack) \{ {check} }",
    helpers,
    bench,
    `var spare *Fixture; func current() *Fixture { if spare != nil { return spare }; return std }`,
    rack,
  ]) == []
}

// The source doesn't say whether these give the same fixture each time.
const fetchers: List<Str> = [
  `return s.in.Fx()`,
  `return s.in.Load().(*Fixture)`,
  `f, _ := s.in.Load().(*Fixture); if f == nil { f = &Fixture{} }; return f`,
  `switch f := s.in.Load().(type) { case *Fixture: return f }; return nil`,
  `var f *Fixture; func() { f = s.f }(); return f`,
  `if s.f != nil { return s.f }; return &Fixture{}`,
  `s.n++; if s.n > 1 { return s.f }; return s.g`,
  `if s.n > 0 { return (&Rack{}).fx() }; return s.f`,
  `return func(f *Fixture) *Fixture { return f }(s.in.Fx())`,
]

test "calls that are written alike give one fixture, unless it's known to be new" with scenarios {
  getter = each(fetchers)
  for check in sound_checks { expect findings_with(getter, check) == [] }
  expect findings_with(getter, `s.fx().PowerOn(); defer s.fx().PowerOff(); s.fx().Measure()`)
    == ["b.go:2: Check: missing fx().Settle between PowerOn and Measure"]
  expect findings_with(getter, `s.fx().PowerOn(); r.fx().Settle(); s.fx().Measure()`)
    .has("b.go:2: Check: missing fx().Settle between PowerOn and Measure")
}

test "each variable keeps its own fixture if the source doesn't settle that they're one"
    with scenarios {
  expect findings_with(
    each(fetchers),
    `a, b := s.fx(), s.fx(); a.PowerOn(); b.Settle(); a.Measure(); a.PowerOff()`,
  ).has("b.go:2: Check: missing a.Settle between PowerOn and Measure")
}

test "a call that isn't followed makes a new fixture if its name says so" with scenarios {
  maker = each(
    `return s.in.Open()`,
    `f := s.in.Open(); if f == nil { return new(Fixture) }; return f`,
    `return func(f *Fixture) *Fixture { return f }(s.in.Open())`,
  )
  expect findings_with(maker, sound_checks[0]).size == 12
}

test "no getter gives new fixtures when it's passed as a function value" with scenarios {
  expect findings_with(
    each(caches + choosers + fetchers),
    `func(get func() *Fixture) { get().PowerOn(); defer get().PowerOff(); get().Settle(); get().Measure() }(s.fx)`,
  ) == []
}

test "a fixture that a getter gives is the same one in each new bench" with scenarios {
  expect findings_on([
    `func Check(s *Rack) { s.bench().fx.PowerOn(); defer s.bench().fx.PowerOff(); s.bench().fx.Settle(); s.bench().fx.Measure() }`,
    "func (s *Rack) bench() *Bench \{ return &Bench\{fx: {each("s.fx()", "s.in.Fx()", "s.f")}} }",
    "func (s *Rack) fx() *Fixture \{ {each(cache, chooser)} }",
    bench,
    rack,
  ]) == []
}

// Returns the problems that are reported for some lines, and expects the run to fail if there are
// any.
fn problems_with(lines: [Str]) -> List<Text> {
  var problems = List<Text>()
  with_files(
    [
      ("code/a.go", line_fixture.join("\n")),
      ("code/b.go", "package line; import \"testing\"; var _ testing.T\n{lines.join("\n")}"),
      ("code/testing/go.mod", "module testing"),
      ("code/testing/testing.go", snippets.testing),
    ],
    () => {
      result = run_command("code")
      problems = result.stderr.trim_suffix(incomplete).lines().map(line => copy line)
      expect result.exit_code == if problems.is_empty() { 0 } else { 2 }
    },
  )

  problems
}

// Past the limit, the call of PowerOff would be missed.
test "I'm told if a call leads to too many function values" with scenarios {
  (doublings, expected) = each((8, 0), (14, 1))
  told = problems_with([
    "func Check(f *Fixture) \{ w := f.Measure; {"w = both(w, w); ".repeat(doublings)}both(w, f.PowerOff)() }",
    `func both(a, b func()) func() { return func() { a(); b() } }`,
  ])
  expect told == List.filled(
    expected,
    "habits: b.go:2: Check: a call leads to more than 10,000 function values and cleanups, and the rest weren't followed",
  )
}

test "I'm told if a function hands itself on too deep" with scenarios {
  expect problems_with([`func Check() { walk(nil) }`, `func walk(visit func(any)) { visit(walk) }`])
    == ["habits: b.go:2: Check: a function that hands itself on was read only 32 deep"]
}

// Past the limit, one of the fixtures would seem never to be measured.
test "I'm told if some runs of my work are left out, unless they only repeat the others"
    with scenarios {
  (runs, fixtures, between, expected) = each(
    (32, 32, "", 0),
    (33, 33, "", 1),
    (33, 2, "", 1),
    (33, 1, "", 0),
    (33, 1, "all[0].Settle(); ", 1),
  )
  calls = List.filled_by(runs, n => "with(all[{n % fixtures}], work); {between}")
  told = problems_with([
    "func sweep(all []*Fixture, work func(*Fixture)) \{ {calls.join("")}}",
    `func with(f *Fixture, work func(*Fixture)) { f.PowerOn(); f.Settle(); work(f); f.PowerOff() }`,
    `func Check(all []*Fixture) { sweep(all, (*Fixture).Measure) }`,
  ])
  expect told == List.filled(
    expected,
    "habits: b.go:2: sweep: some work is run more than 32 times, and only its first 31 runs and its last were read",
  )
}

test "I'm told if cleanups that differ are taken for one" with scenarios {
  (pairs, expected) = each((16, 0), (17, 1))
  told = problems_with([
    "func Check(t, u *testing.T, f *Fixture) \{ {"t.Cleanup(f.Settle); u.Cleanup(f.PowerOff); ".repeat(pairs)}}",
  ])
  expect told.size == expected
  expect told.all(
    problem => problem.starts_with("habits: b.go:2: Check: there are more than 32 cleanups")
  )
}

// Runs the command on these lines, which start at line 3 of checks.go, beside some plain checks.
fn run_beside(plain_count: Size, options: Str, lines: [Str]) -> CommandResult {
  var fixture = "package line\n\ntype Fixture struct\{}\n\n"
  for method in ["PowerOn", "Settle", "Measure", "PowerOff"] {
    fixture.add("func (*Fixture) {method}() \{}\n")
  }

  for n in 1..=plain_count {
    fixture.add("\nfunc Plain{n}(f *Fixture) \{ {whole_check} }")
  }

  var result = CommandResult {}
  with_files(
    [("code/a_fixture.go", fixture), ("code/checks.go", "package line\n\n{lines.join("\n")}")],
    () => { result = run_command("code {options}") },
  )

  result
}

const whole_check = `f.PowerOn(); defer f.PowerOff(); f.Settle(); f.Measure()`
const self_test = `func selfTest(f *Fixture) { f.PowerOn(); f.Measure(); f.PowerOff() }`

fn self_tested_checks(count: Size) -> Text {
  List
    .filled_by(count, n => "func Check{n + 1}(f *Fixture) \{ selfTest(f); {whole_check} }")
    .join("\n")
}

test "a faulty helper is reported even if every check runs it" with scenarios {
  stdout = """
    checks.go:3: selfTest: missing f.Settle between PowerOn and Measure
      habit of Fixture: 10 supporting, 1 breaking (90%)
      follows checks.go:4: Check1: f (apart from selfTest)
      follows checks.go:5: Check2: f (apart from selfTest)
      follows checks.go:6: Check3: f (apart from selfTest)
      and 7 more

    1 exception to 12 habits in 15 functions

    """
  lines = [self_test, self_tested_checks(10)]
  expect run_beside(0, "", lines) == CommandResult { exit_code: 1, stdout }
  expect run_beside(0, "--rules", lines).stdout
    .contains("  follows checks.go:13: Check10: f (apart from selfTest)\n")
}

test "a call that only a blamed helper supplies is no evidence of a habit" with scenarios {
  sound = self_test.replace("f.Measure", "f.Settle(); f.Measure")
  expect run_beside(0, "", [sound, self_tested_checks(10)])
    == CommandResult { stdout: "0 exceptions to 16 habits in 15 functions\n" }
}

test "a faulty helper doesn't hide another check's fault" with scenarios {
  custom = """
      habit of Fixture: 6 supporting, 2 breaking (75%)
      follows a_fixture.go:10: Plain1: f
      follows a_fixture.go:11: Plain2: f
      follows a_fixture.go:12: Plain3: f
      follows a_fixture.go:13: Plain4: f
      follows checks.go:4: Check1: f (apart from selfTest)
      follows checks.go:5: Check2: f (apart from selfTest)
    """
  stdout = """
    checks.go:3: selfTest: missing f.Settle between PowerOn and Measure
    {custom}

    checks.go:6: Hasty: missing f.Settle between PowerOn and Measure
    {custom}

    2 exceptions to 8 habits in 12 functions

    """
  expect run_beside(4, "--min-confidence 0.75 --examples 9", [
    self_test,
    self_tested_checks(2),
    `func Hasty(f *Fixture) { f.PowerOn(); defer f.PowerOff(); f.Measure() }`,
  ]) == CommandResult { exit_code: 1, stdout }
}

test "a helper between a check and a blamed one keeps its own calls" with scenarios {
  stdout = """
    checks.go:3: selfTest: missing f.Settle between PowerOn and Measure
      habit of Fixture: 6 supporting, 1 breaking (85%)
      follows a_fixture.go:10: Plain1: f
      follows a_fixture.go:11: Plain2: f
      follows a_fixture.go:12: Plain3: f
      follows a_fixture.go:13: Plain4: f
      follows a_fixture.go:14: Plain5: f
      follows checks.go:5: CheckCore: f (through prepare) (apart from selfTest)

    1 exception to 8 habits in 12 functions

    """
  expect run_beside(5, "--min-confidence 0.85 --examples 9", [
    self_test,
    `func prepare(f *Fixture) { selfTest(f); f.PowerOn(); f.Settle() }`,
    `func CheckCore(f *Fixture) { prepare(f); f.Measure(); f.PowerOff() }`,
  ]) == CommandResult { exit_code: 1, stdout }
}

const lenient = "--min-support 3 --min-confidence 0.55 --examples 0"

const new_bench = """
  type Bench struct\{ fx *Fixture }
  func (b *Bench) wait() \{ b.fx.Settle() }
  func newBench(f *Fixture) *Bench \{ b := &Bench\{}; b.fx = f; return b }
  """

test "a fixture that's assigned to a bench's field is still that fixture" with scenarios {
  expect run_beside(6, lenient, [
    new_bench,
    `func CheckCore(f *Fixture) { b := newBench(f); f.PowerOn(); defer f.PowerOff(); b.wait(); f.Measure() }`,
    `func CheckRadio(f *Fixture) { var b Bench; b.fx = f; f.PowerOn(); defer f.PowerOff(); b.wait(); f.Measure() }`,
  ]) == CommandResult { stdout: "0 exceptions to 8 habits in 14 functions\n" }
}

test "so it is if the bench is used at once" with scenarios {
  stdout = """
    checks.go:7: CheckRadio: missing s.f.Settle between PowerOn and Measure
      habit of Fixture: 7 supporting, 1 breaking (87%)
      and 7 more

    1 exception to 8 habits in 13 functions

    """
  expect run_beside(6, lenient, [
    `type Bench struct{ fx *Fixture }`,
    `type Station struct{ f *Fixture }`,
    `func (s *Station) bench() Bench { var b Bench; b.fx = s.f; return b }`,
    `func CheckCore(s *Station) { s.bench().fx.PowerOn(); defer s.bench().fx.PowerOff(); s.bench().fx.Settle(); s.bench().fx.Measure() }`,
    `func CheckRadio(s *Station) { s.f.PowerOn(); defer s.f.PowerOff(); s.bench().fx.Measure() }`,
  ]) == CommandResult { exit_code: 1, stdout }
}

test "a bench settles only the fixture that was assigned to it" with scenarios {
  stdout = """
    checks.go:6: CheckPair: missing f.Settle between PowerOn and Measure
      habit of Fixture: 7 supporting, 1 breaking (87%)
      and 7 more

    1 exception to 8 habits in 13 functions

    """
  expect run_beside(6, lenient, [
    new_bench,
    `func CheckPair(f, g *Fixture) { b := newBench(g); g.PowerOn(); defer g.PowerOff(); f.PowerOn(); defer f.PowerOff(); b.wait(); g.Measure(); f.Measure() }`,
  ]) == CommandResult { exit_code: 1, stdout }
}

test "a bench doesn't settle a fixture that has been replaced" with scenarios {
  building = each(`b := &Bench{fx: f}`, `b := newBench(f)`)
  replacing = each(`b.fx = g`, `b.use(g)`)
  expect run_beside(6, lenient, [
    new_bench,
    `func (b *Bench) use(g *Fixture) { b.fx = g }`,
    "func Check(f, g *Fixture) \{ {building}; {replacing}; f.PowerOn(); defer f.PowerOff(); b.wait(); f.Measure() }",
  ]).stdout.contains("checks.go:7: Check: missing f.Settle between PowerOn and Measure\n")
}

// Returns the findings on these lines, each from its function's name on.
fn faults_in(lines: [Str], options: Str = lenient) -> List<Text> {
  result = run_beside(9, options, lines)
  expect result.stderr == ""
  result.stdout.lines()
    .filter(line => line.contains(": missing "))
    .map(line => copy (line.cut(' ').1 else panic("a finding has spaces")))
}

const station = """
  type Bench struct\{ fx *Fixture }; type Station struct\{ bench *Bench }
  func (b *Bench) up() \{ b.fx.PowerOn(); b.fx.Settle() }; func (s *Station) up() \{ s.bench.up() }
  func (b *Bench) read() \{ b.fx.Measure() }; func (s *Station) read() \{ s.bench.read() }
  func (b *Bench) down() \{ b.fx.PowerOff() }; func (s *Station) down() \{ s.bench.down() }
  func CheckCore(s *Station) \{ s.up(); s.read(); s.down() }
  """

test "a check may reach its fixture through a station's bench" with scenarios {
  expect faults_in([station]) == []
  expect faults_in([station, `func Leak(s *Station) { s.up(); s.read() }`])
    == ["Leak: missing s.bench.fx.PowerOff after Measure (through Station.read)"]
}

const waiting_bench = """
  type Bench struct\{ fx *Fixture }
  func (b Bench) wait() \{ b.fx.Settle() }
  func CheckBench(b Bench) \{ b.fx.PowerOn(); defer b.fx.PowerOff(); b.wait(); b.fx.Measure() }
  """

// A correct check that settles by this statement.
fn settling_by(statement: Str) -> Text {
  "func Check(f *Fixture) \{ f.PowerOn(); defer f.PowerOff(); {statement}; f.Measure() }"
}

test "a fixture is the same one after a type switch, a conversion or a named result"
    with scenarios {
  (statement, helper) = each(
    (`wait(f)`, `func wait(x any) { switch v := x.(type) { case *Fixture: v.Settle() } }`),
    (`wait(Settler(f))`, `type Settler interface{ Settle() }; func wait(s Settler) { s.Settle() }`),
    (`wait(f)`, `func wait[T any](x T) { if v, ok := any(x).(*Fixture); ok { v.Settle() } }`),
    (`wait(f)`, `func wait(f *Fixture) (g *Fixture) { g = f; g.Settle(); return }`),
    (`mount(f).wait()`, `func mount(f *Fixture) (b *Bench) { b = &Bench{f}; return }`),
    (`b := &Bench{f}; (*b).wait()`, ""),
    (`b := Bench{f}; Bench.wait(b)`, ""),
  )
  expect faults_in([waiting_bench, helper, settling_by(statement)]) == []
}

test "a bench's constructor may return in several places" with scenarios {
  constructor = each(
    `func mount(f *Fixture) (Bench, bool) { if f == nil { return Bench{}, false }; return Bench{f}, true }`,
    `func mount(f *Fixture) (*Bench, bool) { b := &Bench{f}; if f == nil { return b, false }; return b, true }`,
  )
  expect faults_in([waiting_bench, constructor, settling_by(`b, _ := mount(f); b.wait()`)]) == []
}

test "a helper may be kept in a package's variable, and called from another package"
    with scenarios {
  rig = """
    package rig
    type Fixture struct\{}
    func (*Fixture) PowerOn() \{}; func (*Fixture) Settle() \{}; func (*Fixture) Measure() \{}; func (*Fixture) PowerOff() \{}
    var Wait = func(f *Fixture) \{ f.Settle() }
    """
  checks = List.filled_by(9, n => "func Plain{n}(f *Fixture) \{ {whole_check} }")
    + [settling_by(`rig.Wait(f)`)]
  with_files(
    [
      ("code/go.mod", "module line"),
      ("code/rig/rig.go", rig),
      (
        "code/a.go",
        "package a; import \"line/rig\"; type Fixture = rig.Fixture\n{checks.join("\n")}",
      ),
    ],
    () => {
      expect run_command("code")
        == CommandResult { stdout: "0 exceptions to 8 habits in 15 functions\n" }
    },
  )
}

test "a check may settle its fixtures as a list" with scenarios {
  wait_all = """
    func waitAll(all []*Fixture) \{ for _, x := range all \{ x.Settle() } }
    func CheckAll(all []*Fixture) \{ for _, x := range all \{ x.PowerOn(); defer x.PowerOff() }; waitAll(all); for _, x := range all \{ x.Measure() } }
    """
  statement = each(
    `for _, x := range []*Fixture{f} { x.Settle() }`,
    `waitAll([]*Fixture{f})`,
    `all := [1]*Fixture{f}; waitAll(all[:])`,
  )
  expect faults_in([wait_all, settling_by(statement)]) == []
}

test "a helper's result that's kept in a list is reported by its place there" with scenarios {
  list = `var all = []*Fixture{fresh(), fresh()}`
  (outside, inside) = each((list, ""), ("", list))
  expect faults_in([
    "{outside}\nfunc Check() \{\n{inside}",
    `for _, f := range all { f.PowerOn(); f.Settle(); f.Measure() }; all[0].PowerOff() }`,
    `func fresh() *Fixture { return &Fixture{} }`,
  ]) == ["Check: missing all[1].PowerOff after Measure"]
}

test "a loop's body runs where its iterator yields, and before its post statement" with scenarios {
  check = each(
    `func Check(f *Fixture) { for range powered(f) { f.Measure() } }`,
    `func Check(f *Fixture) error { for x := range powered(f) { x.Measure(); return nil }; return nil }`,
    `func Check(f *Fixture) { for n := 0; n < 3; f.PowerOff() { f.PowerOn(); f.Settle(); f.Measure(); n++ } }`,
  )
  expect faults_in([iterator, check]) == []
}

const iterator = """
  func powered(f *Fixture) func(func(*Fixture) bool) \{
    return func(yield func(*Fixture) bool) \{ f.PowerOn(); defer f.PowerOff(); f.Settle(); yield(f) }
  }
  func CheckByCall(f *Fixture) \{ powered(f)(func(x *Fixture) bool \{ x.Measure(); return true }) }
  """

test "a new fixture's calls don't count for the one that its variable had" with scenarios {
  fresh = `func fresh() *Fixture { return &Fixture{} }`
  unfinished = `f.PowerOn(); f.Settle(); f.Measure()`
  expect faults_in([
    fresh,
    "func Check() \{ f := fresh(); {unfinished}; f = fresh(); {whole_check} }",
  ]) == ["Check: missing f.PowerOff after Measure"]
  expect faults_in([
    fresh,
    "func Check(f *Fixture) \{ {unfinished}; spare(f) }",
    "func spare(f *Fixture) \{ f = fresh(); {whole_check} }",
  ]) == ["Check: missing f.PowerOff after Measure"]
}

const layered_line = """
  {station}
  type Line struct\{ station *Station }
  func (l *Line) up() \{ l.station.up() }; func (l *Line) read() \{ l.station.read() }
  func (l *Line) down() \{ l.station.down() }
  func Good(l *Line) \{ l.up(); defer l.down(); l.read() }
  """

test "a leak is reported however many layers lie between a check and its fixture" with scenarios {
  stdout = """
    checks.go:12: Leak: missing l.station.bench.fx.PowerOff after Measure (through Line.read)
      habit of Fixture: 11 supporting, 1 breaking (91%)
      and 11 more

    1 exception to 8 habits in 25 functions

    """
  expect run_beside(9, "--examples 0", [layered_line, `func Leak(l *Line) { l.up(); l.read() }`])
    == CommandResult { exit_code: 1, stdout }
}

test "so it is if the check also reaches the fixture down a recursion" with scenarios {
  expect faults_in(
    [
      layered_line,
      `func (b *Bench) poll(n int) { b.fx.Measure(); if n > 0 { b.poll(n - 1) } }`,
      `func (s *Station) poll() { s.bench.poll(3) }; func (l *Line) poll() { l.station.poll() }`,
      `func Patient(l *Line) { l.up(); defer l.down(); l.poll() }`,
      `func Leak(l *Line) { l.up(); l.poll() }`,
    ],
    "--min-confidence 0.8",
  ) == ["Leak: missing l.station.bench.fx.PowerOff after Settle (through Line.up)"]
}

test "a lock that's three layers down makes no habit of its own" with scenarios {
  notes = List.filled_by(6, n => "func Note{n}(r *Rig) \{ r.hold(); r.free() }").join("\n")
  expect faults_in([
    `type Mutex struct{}; func (*Mutex) Lock() {}; func (*Mutex) Unlock() {}`,
    `type Sink struct{ mu Mutex }; type Logger struct{ sink *Sink }; type Rig struct{ log *Logger }`,
    `func (s *Sink) hold() { s.mu.Lock() }; func (s *Sink) free() { s.mu.Unlock() }`,
    `func (l *Logger) hold() { l.sink.hold() }; func (l *Logger) free() { l.sink.free() }`,
    `func (r *Rig) hold() { r.log.hold() }; func (r *Rig) free() { r.log.free() }`,
    notes,
    `func Stuck(r *Rig) { r.hold() }`,
  ])
    == [
      "Stuck: missing r.log.sink.free after hold (through Rig.hold)",
      "Stuck: missing r.log.free after hold (through Rig.hold)",
      "Stuck: missing r.free after hold",
    ]
}

const built_station = """
  type Bench struct\{ fx *Fixture }; func (b *Bench) wait() \{ b.fx.Settle() }
  type Station struct\{ bench *Bench }; func (s *Station) wait() \{ s.bench.wait() }
  func newBench(f *Fixture) *Bench \{ return &Bench\{fx: f} }
  func newStation(f *Fixture) *Station \{ return &Station\{bench: newBench(f)} }
  """

test "a bench keeps its fixture inside a station" with scenarios {
  expect faults_in([
    built_station,
    `func Literal(f *Fixture) { s := Station{&Bench{f}}; f.PowerOn(); defer f.PowerOff(); s.wait(); f.Measure() }`,
    `func Built(f *Fixture) { s := newStation(f); f.PowerOn(); defer f.PowerOff(); s.wait(); f.Measure() }`,
    `func Other(f, g *Fixture) { s := newStation(g); f.PowerOn(); defer f.PowerOff(); g.PowerOn(); defer g.PowerOff(); s.wait(); f.Measure(); g.Measure() }`,
  ]) == ["Other: missing f.Settle between PowerOn and Measure"]
}

test "a fixture that a constructor puts in a station and in its bench is one fixture"
    with scenarios {
  expect faults_in([
    built_station,
    `type Line struct{ fx *Fixture; *Station }`,
    `func newLine() *Line { f := &Fixture{}; f.PowerOn(); return &Line{f, newStation(f)} }`,
    `func Good() { l := newLine(); defer l.fx.PowerOff(); l.wait(); l.bench.fx.Measure() }`,
    `func Leak() { l := newLine(); l.wait(); l.fx.Measure() }`,
  ]) == ["Leak: missing l.fx.PowerOff after Measure"]
}

const set_up_bench = """
  type Bench struct\{ fx *Fixture }
  func (b *Bench) wait() \{ b.fx.Settle() }; func (b *Bench) done() \{ b.fx.PowerOff() }
  func (b *Bench) attach(f *Fixture) \{ b.fx = f }
  func open() (*Fixture, error) \{ return &Fixture\{}, nil }
  func (b *Bench) setup() error \{ f, err := open(); if err != nil \{ return err }; f.PowerOn(); b.fx = f; return nil }
  func Good(b *Bench) \{ b.setup(); defer b.done(); b.wait(); b.fx.Measure() }
  """

test "a setup method may open a fixture and put it in its bench" with scenarios {
  expect faults_in([set_up_bench]) == []
  expect faults_in([
    set_up_bench,
    `func Hasty(b *Bench) { b.setup(); defer b.done(); b.fx.Measure() }`,
    `func Again(b *Bench) { b.setup(); b.wait(); b.fx.Measure(); Good(b) }`,
  ])
    == [
      "Hasty: missing b.fx.Settle between PowerOn and Measure",
      "Again: missing b.fx.PowerOff after Measure",
    ]
}

test "a fixture is its bench's from where it's assigned or attached, and not before"
    with scenarios {
  expect faults_in([
    set_up_bench,
    `func Given(b *Bench, f *Fixture) { b.fx = f; f.PowerOn(); defer f.PowerOff(); b.wait(); f.Measure() }`,
    `func Attached(f *Fixture) { var b Bench; b.attach(f); f.PowerOn(); defer f.PowerOff(); b.wait(); f.Measure() }`,
    `func Late(b *Bench, f *Fixture) { f.PowerOn(); b.fx.PowerOn(); b.wait(); b.fx.Measure(); b.fx.PowerOff(); b.attach(f); f.Measure(); f.PowerOff() }`,
  ]) == ["Late: missing f.Settle between PowerOn and Measure"]
}

test "a bench has its fixture again after a helper has put it back" with scenarios {
  restoring = each(`b.fx = old`, `defer func() { b.fx = old }()`, `if old != nil { b.fx = old }`)
  expect faults_in([
    waiting_bench,
    "func (b *Bench) try(g *Fixture) \{ old := b.fx; b.fx = g; {restoring} }",
    `func Tried(f, g *Fixture) { b := &Bench{fx: f}; f.PowerOn(); defer f.PowerOff(); b.try(g); b.wait(); f.Measure() }`,
    `func Kept(f, g *Fixture) { b := &Bench{fx: f}; f.PowerOn(); defer f.PowerOff(); b.try(g); g.PowerOn(); defer g.PowerOff(); b.wait(); f.Measure(); g.Measure() }`,
  ]) == ["Kept: missing g.Settle between PowerOn and Measure"]
}

// Where a link leads. A denied file is no link, but may not be read.
table Unreadable | target: Str {
  dangling       | "nowhere.go"
  leaving        | "../outside.go"
  absolute       | "/here/outside.go"
  looping        | "NAME"
  to_folder      | "sub"
  denied         | ""
}

test "a file that can't be read is named, and the report is that on the rest" with scenarios {
  (kind, name) = (each(Unreadable.all), each("0.go", "z_test.go", "go.mod"))
  files: List<(Str, [u8])> = [
    (
      "code/a.go",
      `package rig; func F(f *Fixture) { f.On(); f.Off() }; func G(f *Fixture) { f.On() }`,
    ),
    ("code/fixture.go", snippets.fixture),
    ("code/sub/b.go", "package sub"),
    ("outside.go", "package rig; func Secret() \{}"),
  ]
  with_files(files, () => {
    command = "code --min-support 1 --min-confidence 0.5"
    without = run_command(command)
    expect without.exit_code == 1
    if kind is :denied {
      scenarios.write_file("code/{name}", "")
      file_details.chmod("code/{name}", 0)
    } else {
      file_details.make_symlink(system.any_path(kind.target.replace("NAME", name)), "code/{name}")
    }

    result = run_command(command)
    expect result.stdout == without.stdout and result.exit_code == 2
    expect result.stderr.starts_with("habits: ") and result.stderr.lines()[0].contains(name)
    expect result.stderr.lines().size == 2 and result.stderr.ends_with(incomplete)
  })
}

test "a wrapper's work gets the fixture that the wrapper has put in the bench" with scenarios {
  expect faults_in([
    set_up_bench,
    `func (b *Bench) run(work func()) { b.setup(); defer b.done(); work() }`,
    `func (b *Bench) with(g *Fixture, work func()) { old := b.fx; b.fx = g; work(); b.fx = old }`,
    `func Patient(b *Bench) { b.run(func() { b.wait(); b.fx.Measure() }) }`,
    `func Lent(f, g *Fixture) { b := &Bench{f}; f.PowerOn(); g.PowerOn(); b.with(g, func() { b.wait() }); f.Measure(); g.Measure(); f.PowerOff(); g.PowerOff() }`,
  ]) == ["Lent: missing f.Settle between PowerOn and Measure"]
}

test "a setup method may try again by calling itself" with scenarios {
  expect faults_in([
    set_up_bench,
    `func (b *Bench) retry() { f, err := open(); if err != nil { b.retry(); return }; f.PowerOn(); b.fx = f }`,
    `func Check(b *Bench) { b.retry(); defer b.done(); b.wait(); b.fx.Measure() }`,
  ]) == []
}

// Runs the command on a.go, which has four methods, some good checks from line 11, and then `rest`.
fn run_on_methods(methods: [Str], good: (Size, Str), options: Str, rest: Str) -> CommandResult {
  var source = "package p\nimport \"testing\"\nvar t *testing.T\nvar c bool\nvar n int\n"
  source.add("type Fixture struct\{}\n")
  for method in methods {
    source.add("func (*Fixture) {method}() error \{ return nil }\n")
  }

  for n in 1..=good.0 {
    source.add("func Good{n}(f *Fixture) error \{ {good.1}; return nil }\n")
  }

  var result = CommandResult {}
  with_files(
    [("code/a.go", source + rest), ("code/vendor/testing/testing.go", snippets.testing)],
    () => { result = run_command("code {options}") },
  )

  result
}

fn run_after_good(count: Size, options: Str, rest: Str) -> CommandResult {
  run_on_methods(["PowerOn", "Settle", "Measure", "PowerOff"], (count, whole_check), options, rest)
}

test "a leak on some paths is reported with the lines where they end" with scenarios {
  checks = """
    func Low(f *Fixture) error \{
      f.PowerOn()
      f.Settle()
      f.Measure()
      if c \{
        return nil
      }
      if c \{
        f.PowerOff()
        return nil
      }
      if c \{
        t.Fatal("high")
      }
      f.PowerOff()
      return nil
    }
    """
  stdout = """
    a.go:23: Low: missing f.PowerOff after Measure
      on some paths, ending at a.go:25, a.go:32
      habit of Fixture: 9 supporting, 1 breaking (90%)
      follows a.go:11: Good1: f
      follows a.go:12: Good2: f
      follows a.go:13: Good3: f
      and 6 more

    1 exception to 8 habits in 14 functions

    """
  expect run_after_good(9, "--paths", checks) == CommandResult { exit_code: 1, stdout }
}

test "a check may give up early, or stay in its loop, if it leaves nothing on" with scenarios {
  checks = """
    func Fails(f *Fixture) error \{
      if err := f.PowerOn(); err != nil \{
        return err
      }
      defer f.PowerOff()
      if c \{
        t.Skip()
      }
      f.Settle()
      if err := f.Measure(); err != nil \{
        return err
      }
      return nil
    }
    func GivesUp(f *Fixture) error \{
      f.PowerOn()
      if c \{
        f.PowerOff()
        return nil
      }
      f.Settle()
      f.Measure()
      if err := f.PowerOff(); err != nil \{
        return err
      }
      return nil
    }
    func Retries(f *Fixture) error \{
      for range 3 \{
        f.PowerOn()
        if c \{
          f.PowerOff()
          continue
        }
        f.Settle()
        f.Measure()
        f.PowerOff()
        break
      }
      return nil
    }
    func Polls(f *Fixture) error \{
      f.PowerOn()
      f.Settle()
      for \{
        f.Measure()
        if c \{
          f.PowerOff()
          return nil
        }
      }
      return nil
    }
    """
  stdout = """
    0 exceptions to 8 habits in 13 functions

    """
  expect run_after_good(5, "--paths --min-confidence 0.6", checks) == CommandResult { stdout }
}

test "a call on one branch doesn't count for another" with scenarios {
  checks = """
    func Slow(f *Fixture) error \{
      f.PowerOn()
      defer f.PowerOff()
      if c \{
        f.Settle()
      }
      f.Measure()
      return nil
    }
    func Cases(f *Fixture) error \{
      f.PowerOn()
      defer f.PowerOff()
      switch n \{
      case 1:
        f.Settle()
        f.Measure()
      case 2:
        f.Measure()
      }
      return nil
    }
    func Both(f *Fixture) error \{
      f.PowerOn()
      defer f.PowerOff()
      switch n \{
      case 1:
        f.Settle()
      default:
        f.Settle()
      }
      f.Measure()
      return nil
    }
    """
  stdout = """
    a.go:25: Slow: missing f.Settle between PowerOn and Measure
      on some paths, ending at a.go:26
      habit of Fixture: 9 supporting, 2 breaking (81%)
      follows a.go:11: Good1: f
      follows a.go:12: Good2: f
      follows a.go:13: Good3: f
      and 6 more

    a.go:36: Cases: missing f.Settle between PowerOn and Measure
      on some paths, ending at a.go:38
      habit of Fixture: 9 supporting, 2 breaking (81%)
      follows a.go:11: Good1: f
      follows a.go:12: Good2: f
      follows a.go:13: Good3: f
      and 6 more

    2 exceptions to 8 habits in 15 functions

    """
  expect run_after_good(8, "--paths --min-confidence 0.8", checks)
    == CommandResult { exit_code: 1, stdout }
}

test "a fixture that's on has to be turned off, however the path gives up" with scenarios {
  checks = """
    func Late(f *Fixture) error \{
      f.PowerOn()
      if c \{
        return nil
      }
      defer f.PowerOff()
      f.Settle()
      f.Measure()
      return nil
    }
    func Unread(f *Fixture) error \{
      f.PowerOn()
      f.Settle()
      if err := f.Measure(); err != nil \{
        return err
      }
      f.PowerOff()
      return nil
    }
    func Skips(f *Fixture) error \{
      for range 3 \{
        f.PowerOn()
        f.Settle()
        f.Measure()
        if c \{
          continue
        }
        f.PowerOff()
      }
      return nil
    }
    """
  stdout = """
    a.go:21: Late: missing f.PowerOff after PowerOn
      on some paths, ending at a.go:23
      habit of Fixture: 9 supporting, 3 breaking (75%)
      follows a.go:11: Good1: f
      follows a.go:12: Good2: f
      follows a.go:13: Good3: f
      and 6 more

    a.go:32: Unread: missing f.PowerOff after Settle
      on some paths, ending at a.go:34
      habit of Fixture: 10 supporting, 2 breaking (83%)
      follows a.go:11: Good1: f
      follows a.go:12: Good2: f
      follows a.go:13: Good3: f
      and 7 more

    a.go:43: Skips: missing f.PowerOff after Measure
      on some paths, ending at a.go:49
      habit of Fixture: 11 supporting, 1 breaking (91%)
      follows a.go:11: Good1: f
      follows a.go:12: Good2: f
      follows a.go:13: Good3: f
      and 8 more

    3 exceptions to 9 habits in 16 functions

    """
  expect run_after_good(9, "--paths --min-confidence 0.75", checks)
    == CommandResult { exit_code: 1, stdout }
}

test "closers are listed before the rules, and a call that fails opens nothing" with scenarios {
  checks = """
    func NoPower(f *Fixture) error \{ f.Clamp(); if err := f.PowerOn(); err != nil \{ f.Unclamp(); return err }; f.PowerOff(); f.Unclamp(); return nil }
    func Stuck(f *Fixture) error \{ f.Clamp(); if err := f.PowerOn(); err != nil \{ return err }; f.PowerOff(); f.Unclamp(); return nil }
    """
  var stdout = "Fixture: PowerOff closes PowerOn\nFixture: Unclamp closes Clamp\n\n"
  var followers = ""
  for n in 1..=5 { followers.add("  follows a.go:{n + 10}: Good{n}: f\n") }
  followers.add("  follows a.go:16: NoPower: f\n")
  for rule in [
    "Clamp before PowerOn",
    "PowerOn after Clamp",
    "PowerOn before PowerOff",
    "PowerOff after PowerOn",
    "Unclamp after PowerOff",
    "PowerOff before Unclamp",
  ] {
    stdout.add("Fixture: {rule}: 7 supporting, 0 breaking (100%)\n")
    stdout.add("{followers}  follows a.go:17: Stuck: f\n\n")
  }

  stdout.add("Fixture: Unclamp after Clamp: 6 supporting, 1 breaking (85%)\n")
  stdout.add("  breaks  a.go:17: Stuck: f\n{followers}\n1 exception to 7 habits in 11 functions\n")
  expect run_on_methods(
    ["Clamp", "PowerOn", "PowerOff", "Unclamp"],
    (5, "f.Clamp(); defer f.Unclamp(); f.PowerOn(); defer f.PowerOff()"),
    "--paths --min-confidence 0.8 --rules --max-calls 2",
    checks,
  ) == CommandResult { exit_code: 1, stdout }
}

test "a closer may have no opener, and nothing is listed if there's no closer" with scenarios {
  (good, options, beginning) = each(
    ("defer f.D(); f.A()", "--paths", "Fixture: D closes any call\n\nFixture: "),
    ("defer f.D(); f.A()", "", "Fixture: D after A"),
    ("f.A(); f.D()", "--paths", "Fixture: A before D"),
  )
  result = run_on_methods(["A", "B", "C", "D"], (5, good), "--rules {options}", "")
  expect result.stdout.starts_with(beginning)
}

test "sixty ifs in a row are followed at once" with scenarios {
  readings = "if c \{\nf.Measure()\n}\n".repeat(60)
  check = "func Long(f *Fixture) error \{\nf.PowerOn()\nf.Settle()\n{readings}"
    + "if c \{\nreturn nil\n}\nf.PowerOff()\nreturn nil\n}"
  stdout = """
    a.go:24: Long: missing f.PowerOff after Measure
      on some paths, ending at a.go:204
      habit of Fixture: 9 supporting, 1 breaking (90%)
      follows a.go:11: Good1: f
      follows a.go:12: Good2: f
      follows a.go:13: Good3: f
      and 6 more

    1 exception to 8 habits in 14 functions

    """
  expect run_after_good(9, "--paths", check) == CommandResult { exit_code: 1, stdout }
}

test "many small leaks don't hide a whole one" with scenarios {
  checks = """
    func Small1(f *Fixture) error \{ f.PowerOn(); f.Settle(); f.Measure(); if c \{ return nil }; f.PowerOff(); return nil }
    func Small2(f *Fixture) error \{ f.PowerOn(); f.Settle(); f.Measure(); if c \{ return nil }; f.PowerOff(); return nil }
    func Small3(f *Fixture) error \{ f.PowerOn(); f.Settle(); f.Measure(); if c \{ return nil }; f.PowerOff(); return nil }
    func Whole(f *Fixture) error \{ f.PowerOn(); f.Settle(); f.Measure(); return nil }
    """
  stdout = """
    a.go:20: Whole: missing f.PowerOff after Measure
      habit of Fixture: 9 supporting, 1 breaking (90%), on some path
      follows a.go:11: Good1: f
      follows a.go:12: Good2: f
      follows a.go:13: Good3: f
      and 6 more

    1 exception to 8 habits in 14 functions

    """
  expect run_after_good(6, "--paths", checks) == CommandResult { exit_code: 1, stdout }
  expect run_after_good(6, "--paths --rules", checks).stdout.contains(
    "Fixture: PowerOff after Measure: 9 supporting, 1 breaking (90%), on some path\n  breaks  a.go:20: Whole: f\n"
  )
}

test "a helper is judged on its own paths, and excused only by its callers" with scenarios {
  checks = """
    func powerUp(f *Fixture) error \{ if err := f.PowerOn(); err != nil \{ return err }; f.Settle(); return nil }
    func sweep(f *Fixture) error \{ f.PowerOn(); f.Settle(); f.Measure(); if c \{ return nil }; f.PowerOff(); return nil }
    func Fine(f *Fixture) error \{ if err := powerUp(f); err != nil \{ return err }; defer f.PowerOff(); f.Measure(); return nil }
    func Guarded(f *Fixture) error \{ defer f.PowerOff(); sweep(f); return nil }
    func Leaks(f *Fixture) error \{
      if err := powerUp(f); err != nil \{
        return err
      }
      f.Measure()
      if c \{
        return nil
      }
      f.PowerOff()
      return nil
    }
    func Run(f *Fixture) error \{ Leaks(f); return nil }
    """
  stdout = """
    a.go:27: Leaks: missing f.PowerOff after Measure
      on some paths, ending at a.go:29
      habit of Fixture: 10 supporting, 1 breaking (90%)
      follows a.go:11: Good1: f
      follows a.go:12: Good2: f
      follows a.go:13: Good3: f
      and 7 more

    1 exception to 8 habits in 18 functions

    """
  expect run_after_good(8, "--paths", checks) == CommandResult { exit_code: 1, stdout }
}

test "a leak that's reported without paths still is, if its helper is forgiven" with scenarios {
  checks = """
    func finish(f *Fixture) \{ if c \{ f.Measure(); f.PowerOff(); return }; f.Measure() }
    func Check(f *Fixture) \{ f.PowerOn(); f.Settle(); f.Measure(); finish(f) }
    """
  (options, finding) = each(
    ("", "a.go:41: finish: missing f.PowerOff after Measure"),
    ("--paths", "a.go:42: Check: missing f.PowerOff after Measure (through finish)"),
  )
  expect run_after_good(30, options, checks).stdout.starts_with("{finding}\n  habit of Fixture: ")
}

test "a check needn't power off where its test for no error doesn't hold" with scenarios {
  checks = """
    func Careful(f *Fixture) error \{
      if err := f.PowerOn(); err == nil \{
        f.Measure()
        f.PowerOff()
      }
      return nil
    }
    func Careless(f *Fixture) error \{
      if err := f.PowerOn(); err == nil \{
        f.Measure()
      }
      return nil
    }
    """
  stdout = """
    a.go:38: Careless: missing f.PowerOff after Measure
      habit of Fixture: 19 supporting, 1 breaking (95%)
      follows a.go:11: Good1: f
      follows a.go:12: Good2: f
      follows a.go:13: Good3: f
      and 16 more

    1 exception to 5 habits in 24 functions

    """
  expect run_on_methods(
    ["PowerOn", "Settle", "Measure", "PowerOff"],
    (18, "f.PowerOn(); defer f.PowerOff(); f.Measure()"),
    "--paths",
    checks,
  ) == CommandResult { exit_code: 1, stdout }
}

// Nine checks log, though not all at the same point, and a tenth doesn't. Then comes `rest`.
fn run_on_logging(options: Str, rest: Str = "") -> CommandResult {
  checks = """
    func Good8(f *Fixture) \{ f.PowerOn(); f.Log(); f.Measure(); f.PowerOff() }
    func Good9(f *Fixture) \{ f.PowerOn(); f.Measure(); f.Log(); f.PowerOff() }
    func Quiet(f *Fixture) \{ f.PowerOn(); f.Measure(); f.PowerOff() }
    {rest}
    """
  run_on_methods(
    ["PowerOn", "Measure", "PowerOff", "Log"],
    (7, "f.Log(); f.PowerOn(); f.Measure(); f.PowerOff()"),
    options,
    checks,
  )
}

const leaky = `func Leaky(f *Fixture) { f.PowerOn(); f.Measure(); f.Log() }`

test "a check that lacks only an ignored method passes" with scenarios {
  expect run_on_logging(each("", "--ignore Unknown")).stdout.contains("Quiet: missing f.Log")
  expect run_on_logging("--ignore Log")
    == CommandResult { stdout: "0 exceptions to 5 habits in 14 functions\n" }
}

test "the other habits keep their findings" with scenarios {
  stdout = """
    a.go:21: Leaky: missing f.PowerOff after Measure
      habit of Fixture: 10 supporting, 1 breaking (90%)
      follows a.go:11: Good1: f
      follows a.go:12: Good2: f
      follows a.go:13: Good3: f
      and 7 more

    1 exception to 5 habits in 15 functions

    """
  expect run_on_logging("--ignore Log", leaky) == CommandResult { exit_code: 1, stdout }
}

test "the other habits are listed with all their places" with scenarios {
  var followers = ""
  for n in 1..=9 { followers.add("  follows a.go:{n + 10}: Good{n}: f\n") }
  followers.add("  follows a.go:20: Quiet: f")
  stdout = """
    Fixture: PowerOn before Measure: 11 supporting, 0 breaking (100%)
    {followers}
      follows a.go:21: Leaky: f

    Fixture: Measure after PowerOn: 11 supporting, 0 breaking (100%)
    {followers}
      follows a.go:21: Leaky: f

    Fixture: PowerOn before PowerOff: 10 supporting, 0 breaking (100%)
    {followers}

    Fixture: PowerOff after Measure: 10 supporting, 1 breaking (90%)
      breaks  a.go:21: Leaky: f
    {followers}

    Fixture: Measure between PowerOn and PowerOff: 10 supporting, 0 breaking (100%)
    {followers}

    1 exception to 5 habits in 15 functions

    """
  expect run_on_logging("--rules --ignore Fixture.Log", leaky)
    == CommandResult { exit_code: 1, stdout }
}

test "a method is ignored on every type, or on one that's written in full" with scenarios {
  rig = """
    package rig
    type Fixture struct\{}; func (*Fixture) Log() \{}; func (*Fixture) Measure() \{}
    type Meter struct\{}; func (*Meter) Log() \{}; func (*Meter) Read() \{}
    type Relay struct\{}; func (*Relay) Close() \{}; func (*Relay) Open() \{}
    """
  parameters = "f *rig.Fixture, m *rig.Meter, r *rig.Relay"
  var board = "package board\nimport \"acme.io/line/rig\"\n"
  for n in 1..=9 {
    board.add(
      "func Good{n}({parameters}) \{ r.Close(); f.Measure(); f.Log(); m.Read(); m.Log(); r.Open() }\n"
    )
  }

  board.add("func Terse({parameters}) \{\nr.Close()\nf.Measure()\nm.Read()\n}\n")
  stdout = """
    board/board.go:13: Terse: missing r.Open after Close
      habit of acme.io/line/rig.Relay: 9 supporting, 1 breaking (90%)
      follows board/board.go:3: Good1: r
      and 8 more

    board/board.go:15: Terse: missing m.Log after Read
      habit of acme.io/line/rig.Meter: 9 supporting, 1 breaking (90%)
      follows board/board.go:3: Good1: m
      and 8 more

    2 exceptions to 4 habits in 16 functions

    """
  with_files(
    [
      ("code/go.mod", "module acme.io/line"),
      ("code/rig/rig.go", rig),
      ("code/board/board.go", board),
    ],
    () => {
      names = "--ignore acme.io/line/rig.Fixture.Log --ignore Meter.Log --ignore open"
      expect run_command("code --examples 1 {names}") == CommandResult { exit_code: 1, stdout }
      expect run_command("code --ignore Log --ignore Close")
        == CommandResult { stdout: "0 exceptions to 0 habits in 16 functions\n" }
    },
  )
}

test "a closer that's ignored is still listed" with scenarios {
  var stdout = "Fixture: PowerOff closes PowerOn\n\n"
  for rule in ["PowerOn before Measure", "Measure after PowerOn"] {
    stdout.add("Fixture: {rule}: 5 supporting, 0 breaking (100%)\n")
    for n in 1..=5 { stdout.add("  follows a.go:{n + 9}: Good{n}: f\n") }
    stdout.add("\n")
  }

  expect run_on_methods(
    ["PowerOn", "Measure", "PowerOff"],
    (5, "f.PowerOn(); defer f.PowerOff(); f.Measure()"),
    "--paths --rules --max-calls 2 --ignore PowerOff",
    "",
  ) == CommandResult { stdout: stdout + "0 exceptions to 2 habits in 8 functions\n" }
}

test "a leak is still reported if the habit that told of it names an ignored method"
    with scenarios {
  (options, rule) =
    each(("", "Log"), ("--ignore Log", "Measure"), ("--paths --ignore Log", "Measure"))
  result = run_on_methods(
    ["PowerOn", "Measure", "PowerOff", "Log"],
    (9, "f.PowerOn(); f.Measure(); f.Log(); f.PowerOff()"),
    options,
    leaky,
  )
  expect result.exit_code == 1 and result.stdout.contains("\n1 exception to ")
  expect result.stdout.starts_with(
    "a.go:20: Leaky: missing f.PowerOff after {rule}\n  habit of Fixture: 9 supporting, 1 breaking"
  )
}

test "a name that's empty, or begins or ends with a dot, is refused" with scenarios {
  result = run_on_logging("--ignore Log --ignore={each("", ".", ".Log", "Fixture.")}")
  expect result.exit_code == 2 and result.stdout.is_empty() and result.stderr.contains("--ignore")
}

// Runs the command on a.go, which has a fixture, its interface Rig and nine good checks, and then
// `rest` from line 19.
fn run_on_rig(
  options: Str,
  rest: Str,
  good: Str = "(f *Fixture) \{ {whole_check} }",
) -> CommandResult {
  var source = "package p\nvar bad bool\ntype Fixture struct\{}\n"
  for method in ["PowerOn", "Settle", "Measure", "PowerOff", "Log"] {
    source.add("func (*Fixture) {method}() \{}\n")
  }

  source.add("type Rig interface\{ PowerOn(); Settle(); Measure(); PowerOff() }\n")
  for n in 1..=9 { source.add("func Good{n}{good}\n") }

  var result = CommandResult {}
  with_files([("code/a.go", source + rest)], () => { result = run_command("code {options}") })
  result
}

// The lines that end a finding, where the good checks are the first to follow its habit.
fn custom(type_name: Str, support: Size, breaks: Size) -> Text {
  """
    habit of {type_name}: {support} supporting, {breaks} breaking ({support * 100 / (support + breaks)}%)
      follows a.go:10: Good1: f
      follows a.go:11: Good2: f
      follows a.go:12: Good3: f
      and {support - 3} more

    """
}

test "a check that logs before it defers doesn't turn off the search for leaks" with scenarios {
  checks = """
    func Logs(f *Fixture) \{ f.Log(); defer f.PowerOff(); f.PowerOn(); f.Settle(); f.Measure() }
    func Low(f *Fixture) \{
      f.PowerOn()
      f.Settle()
      f.Measure()
      if bad \{
        return
      }
      f.PowerOff()
    }
    """
  stdout = """
    a.go:23: Low: missing f.PowerOff after Measure
      on some paths, ending at a.go:25
      {custom("Fixture", 10, 1)}
    1 exception to 8 habits in 16 functions

    """
  good = `(f *Fixture) { defer f.PowerOff(); f.PowerOn(); f.Settle(); f.Measure() }`
  expect run_on_rig("--paths", checks, good) == CommandResult { exit_code: 1, stdout }
}

test "a check is judged even if its first call goes through another type" with scenarios {
  checks = """
    type Logger interface\{ Log() }
    func Asserts(d Logger) \{ d.Log(); f := d.(*Fixture); f.PowerOn(); f.Settle(); f.Measure() }
    func Resets(f *Fixture) \{ if r, ok := any(f).(interface\{ Reset() }); ok \{ r.Reset() }; f.PowerOn(); f.Settle(); f.Measure() }
    func on[T Rig](all []T) \{ for _, r := range all \{ r.PowerOn() } }
    func Lists(all []*Fixture) \{ on(all); for _, f := range all \{ f.Settle(); f.Measure(); f.PowerOff() } }
    func Leaves(all []*Fixture) \{ on(all); for _, f := range all \{ f.Settle(); f.Measure() } }
    """
  stdout = """
    a.go:20: Asserts: missing d.PowerOff after Measure
      {custom("Fixture", 10, 3)}
    a.go:21: Resets: missing f.PowerOff after Measure
      {custom("Fixture", 10, 3)}
    a.go:24: Leaves: missing all[].PowerOff after Measure
      {custom("Fixture", 10, 3)}
    3 exceptions to 8 habits in 19 functions

    """
  expect run_on_rig("--min-confidence 0.7", checks) == CommandResult { exit_code: 1, stdout }
}

test "an interface's habits still judge it after an assertion" with scenarios {
  check = `func Logs(f Rig) { f.(*Fixture).Log(); f.PowerOn(); f.Settle(); f.Measure() }`
  stdout = """
    a.go:19: Logs: missing f.PowerOff after Measure
      {custom("Rig", 9, 1)}
    1 exception to 8 habits in 15 functions

    """
  expect run_on_rig("", check, "(f Rig) \{ {whole_check} }")
    == CommandResult { exit_code: 1, stdout }
}

test "a check that knows only an interface answers for what its helper leaves undone"
    with scenarios {
  (helper, opening) = each(
    (`func up(r Rig) Rig { f := r.(*Fixture); f.PowerOn(); return f }`, "r := up(given)"),
    (`func up(r Rig) { r.(*Fixture).PowerOn() }`, "r := given; up(r)"),
    (`func up() Rig { f := new(Fixture); f.PowerOn(); return f }`, "r := up()"),
  )
  result = run_on_rig(
    "",
    """
      {helper}
      func Whole(given Rig) \{ {opening}; r.Settle(); r.Measure(); r.PowerOff() }
      func Leaks(given Rig) \{ {opening}; r.Settle(); r.Measure() }
      """,
  )
  expect result.stdout.starts_with("a.go:21: Leaks: missing ")
  expect result.stdout.ends_with(
    ".PowerOff after Measure\n  {custom("Fixture", 10, 1)}\n1 exception to 8 habits in 17 functions\n"
  )
}

test "a type that no call goes through gets no habits, and one that doesn't fit judges nothing"
    with scenarios {
  checks = """
    func peek(x any) \{ if f, ok := x.(*Fixture); ok \{ f.Measure() } }
    func Whole(f *Fixture) \{ f.PowerOn(); f.Settle(); peek(f); f.PowerOff() }
    func Fails(err error) \{ peek(err) }
    """
  expect run_on_rig("", checks, "(x any) \{ f := x.(*Fixture); {whole_check} }")
    == CommandResult { stdout: "0 exceptions to 8 habits in 17 functions\n" }
}

test "a helper that takes an interface or a type parameter is judged on its paths" with scenarios {
  checks = """
    func leak(f Rig) \{
      f.PowerOn()
      f.Settle()
      f.Measure()
      if bad \{
        return
      }
      f.PowerOff()
    }
    func hurry[T Rig](f T) \{
      f.PowerOn()
      defer f.PowerOff()
      if !bad \{
        f.Settle()
      }
      f.Measure()
    }
    func Leaks(f *Fixture) \{ leak(f) }
    func Hurries(f *Fixture) \{ hurry(f) }
    """
  stdout = """
    a.go:22: leak: missing f.PowerOff after Measure
      on some paths, ending at a.go:24
      {custom("Fixture", 10, 1)}
    a.go:34: hurry: missing f.Settle between PowerOn and Measure
      on some paths, ending at a.go:35
      {custom("Fixture", 10, 1)}
    2 exceptions to 8 habits in 18 functions

    """
  expect run_on_rig("--paths --min-confidence 0.8", checks)
    == CommandResult { exit_code: 1, stdout }
}

test "such a helper is blamed once, unless its interface lacks one of the rule's methods"
    with scenarios {
  checks = """
    func leak(f Rig) \{ f.PowerOn(); f.Settle(); f.Measure() }
    func One(f *Fixture) \{ leak(f) }
    func Two(f *Fixture) \{ leak(f) }
    func Three(f *Fixture) \{ leak(f) }
    func twice(f Rig) \{ {whole_check}; f.PowerOn(); f.Measure(); f.Settle(); f.Measure() }
    func Twice(f *Fixture) \{ twice(f) }
    type Meter interface\{ Measure() }
    func read(m Meter) \{ m.Measure() }
    func Reads(f *Fixture) \{ f.PowerOn(); f.Settle(); read(f) }
    """
  stdout = """
    a.go:19: leak: missing f.PowerOff after Measure
      {custom("Fixture", 10, 2)}
    a.go:23: twice: missing f.Settle between PowerOn and Measure
      {custom("Fixture", 11, 1)}
    a.go:27: Reads: missing f.PowerOff after Measure (through read)
      {custom("Fixture", 10, 2)}
    3 exceptions to 8 habits in 22 functions

    """
  expect run_on_rig("--min-confidence 0.8", checks) == CommandResult { exit_code: 1, stdout }
}

test "a fixture that a bench embeds gets the calls on an interface that holds the bench"
    with scenarios {
  checks = """
    type Bench struct\{ *Fixture }
    type Station struct\{ rig Rig }
    func settle(all ...Rig) \{ for _, r := range all \{ r.Settle() } }
    func open(f *Fixture) Rig \{ f.PowerOn(); return &Bench\{f} }
    func Kept(f *Fixture) \{ b := &Bench\{f}; var r Rig = b; b.PowerOn(); defer b.PowerOff(); r.Settle(); b.Measure() }
    func Passed(f *Fixture) \{ b := &Bench\{f}; b.PowerOn(); defer b.PowerOff(); settle(b); b.Measure() }
    func Held(f *Fixture) \{ b := &Bench\{f}; s := Station\{b}; b.PowerOn(); defer b.PowerOff(); s.rig.Settle(); b.Measure() }
    func Opened(f *Fixture) \{ r := open(f); defer r.PowerOff(); r.Settle(); r.Measure() }
    func Leaks(f *Fixture) \{ var r Rig = &Bench\{f}; r.PowerOn(); r.Settle(); r.Measure() }
    """
  stdout = """
    a.go:27: Leaks: missing f.PowerOff after Measure
      {custom("Fixture", 13, 1)}
    1 exception to 8 habits in 21 functions

    """
  expect run_on_rig("--min-support 8", checks) == CommandResult { exit_code: 1, stdout }
}

const quick = `type Quick struct{ *Fixture }; func (Quick) PowerOff() {}`

test "a bench's own method doesn't power its fixture off, even in a helper that's right for others"
    with scenarios {
  checks = """
    {quick}; func run(f Rig) \{ {whole_check} }
    func Plain(f *Fixture) \{ run(f) }
    func Leaks(f *Fixture) \{ run(Quick\{f}) }
    """
  stdout = """
    a.go:21: Leaks: missing f.PowerOff after Measure (through run)
      {custom("Fixture", 10, 1)}
    1 exception to 8 habits in 18 functions

    """
  expect run_on_rig("", checks) == CommandResult { exit_code: 1, stdout }
}

test "an interface's habits still judge one that holds a bench" with scenarios {
  (literal, name) = each(("&Bench", "f"), ("Quick", "r"))
  checks = """
    {quick}; type Bench struct\{ *Fixture }
    func Whole(f *Fixture) \{ var r Rig = {literal}\{f}; r.PowerOn(); r.Settle(); r.Measure(); r.PowerOff() }
    func Leaks(f *Fixture) \{ var r Rig = {literal}\{f}; r.PowerOn(); r.Settle(); r.Measure() }
    """
  stdout = """
    a.go:21: Leaks: missing {name}.PowerOff after Measure
      {custom("Rig", 10, 1)}
    1 exception to 8 habits in 17 functions

    """
  expect run_on_rig("", checks, "(f Rig) \{ {whole_check} }")
    == CommandResult { exit_code: 1, stdout }
}

test "a state machine whose states form a cycle meets no limit" with scenarios {
  machine = """
    type state func() state
    func idle() state \{ if bad \{ return nil }; return busy }
    func busy() state \{ return idle }
    func Spins() \{ for s := state(idle); s != nil; \{ s = s() } }
    """
  expect run_on_rig("", machine)
    == CommandResult { stdout: "0 exceptions to 8 habits in 17 functions\n" }
}

test "a check that's written as steps is judged by all that its loop can reach" with scenarios {
  machine = """
    type step func(*Fixture) step
    func on(f *Fixture) step \{ f.PowerOn(); if bad \{ return off }; return wait }
    func wait(f *Fixture) step \{ f.Settle(); return read }
    func read(f *Fixture) step \{ f.Measure(); if bad \{ return wait }; return off }
    func off(f *Fixture) step \{ f.PowerOff(); return nil }
    func Whole(f *Fixture) \{ for s := step(on); s != nil; \{ s = s(f) } }
    func Cold(f *Fixture) \{ for s := step(wait); s != nil; \{ s = s(f) } }
    """
  stdout = """
    a.go:25: Cold: missing f.PowerOn before Settle (through wait)
      {custom("Fixture", 10, 1)}
    1 exception to 8 habits in 20 functions

    """
  expect run_on_rig("", machine) == CommandResult { exit_code: 1, stdout }
}

const cycling =
  `f.PowerOn(); f.Settle(); f.Measure(); f.PowerOff(); f.PowerOn(); f.Settle(); f.Measure()`

test "a check that power-cycles the fixture is blamed once, whatever runs it" with scenarios {
  (type_name, runners, functions) = each(
    ("*Fixture", `func All(f *Fixture) { Good1(f); Cycle(f); Good2(f) }`, 16),
    ("*Fixture", `func Board1(f *Fixture) { Cycle(f) }`, 16),
    (
      "*Fixture",
      `func Board1(f *Fixture) { Cycle(f) }; func Board2(f *Fixture) { Cycle(f) }; func Board3(f *Fixture) { Cycle(f) }`,
      18,
    ),
    (
      "*Fixture",
      `func Suite(f *Fixture) { Good1(f); Cycle(f); Cycle(f) }; func All(f *Fixture) { Suite(f); Good2(f) }`,
      17,
    ),
    ("Rig", `func All(f *Fixture) { Good1(f); if bad { Cycle(f) }; Good2(f) }`, 16),
  )
  stdout = """
    a.go:19: Cycle: missing f.PowerOff after Measure
      {custom("Fixture", 9, 1)}
    1 exception to 8 habits in {functions} functions

    """
  expect run_on_rig(each("", "--paths"), "func Cycle(f {type_name}) \{ {cycling} }\n{runners}")
    == CommandResult { exit_code: 1, stdout }
}

test "a check that measures too early is blamed in a runner, though it measures again"
    with scenarios {
  checks = """
    func Early(f *Fixture) \{ f.Measure(); {whole_check} }
    func All(f *Fixture) \{ Good1(f); Early(f); Good2(f) }
    """
  stdout = """
    a.go:19: Early: missing f.PowerOn before Measure
      {custom("Fixture", 9, 1)}
    a.go:19: Early: missing f.Settle before Measure
      {custom("Fixture", 9, 1)}
    2 exceptions to 9 habits in 16 functions

    """
  expect run_on_rig("", checks) == CommandResult { exit_code: 1, stdout }
}

test "a good check that goes on to run a power-cycling one is followed apart from it"
    with scenarios {
  checks = """
    func Cycle(f *Fixture) \{ {cycling} }
    func Both(f *Fixture) \{ f.PowerOn(); f.Settle(); f.Measure(); f.PowerOff(); Cycle(f) }
    """
  good = List.filled_by(9, n => "  follows a.go:{n + 10}: Good{n + 1}: f").join("\n")
  stdout = """
    a.go:19: Cycle: missing f.PowerOff after Measure
      habit of Fixture: 10 supporting, 1 breaking (90%)
    {good}
      follows a.go:20: Both: f (apart from Cycle)

    1 exception to 8 habits in 16 functions

    """
  expect run_on_rig("--examples 10", checks) == CommandResult { exit_code: 1, stdout }
}

test "a caller that really powers off excuses a power-cycling helper" with scenarios {
  checks = """
    func Cycle(f *Fixture) \{ {cycling} }
    func Guarded(f *Fixture) \{ defer f.PowerOff(); Cycle(f) }
    func Bare(f *Fixture) \{ Cycle(f) }
    """
  stdout = """
    a.go:21: Bare: missing f.PowerOff after Measure (through Cycle)
      {custom("Fixture", 10, 1)}
    1 exception to 8 habits in 17 functions

    """
  expect run_on_rig("", checks) == CommandResult { exit_code: 1, stdout }
}
