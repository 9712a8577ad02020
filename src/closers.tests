import ./evidence { Survey }
import ./mining
import ./snippets

const helpers = """
  func later(t *testing.T, f *Fixture) \{ t.Cleanup(f.Off) }
  func setup(t *testing.T, f *Fixture) \{ f.On(); t.Cleanup(f.Off); f.Settle() }
  func start(f *Fixture) func() \{ f.On(); return func() \{ f.Off() } }
  func stop(f *Fixture) \{ f.Off() }
  func powered(f *Fixture, work func()) \{ f.On(); defer f.Off(); work() }
  func then(done func()) \{ defer done() }
  func finally(done func()) \{ defer run(done) }
  func run(work func()) \{ work() }
  func ping(f *Fixture) \{ pong(f) }
  func pong(f *Fixture) \{ f.On(); defer f.Off(); ping(f) }
  func (f *Fixture) Up() \{ f.send() }
  func (f *Fixture) Down() \{ f.send() }
  func (f *Fixture) send() \{}
  """

// Lists the closers that ten places agree on. Each body is that of some number of checks.
fn closers_of(bodies: [(Size, Str)], others: Str = helpers) -> Text {
  var checks = List<Text>()
  for (count, body) in bodies {
    for _ in 0..count {
      checks.push("func Check{checks.size}(t *testing.T, f *Fixture, x bool) \{ {body} }")
    }
  }

  codebase = snippets.with_paths([`import "testing"`, checks.join("\n"), others])
  mining.closers_in(Survey(places.find(codebase)), codebase, 10)
    .map((closer, opener) => {
      "{codebase.methods[closer.1]}-{opener.map(method => copy codebase.methods[method]) else "any"}"
    })
    .sorted()
    .join(" ")
}

test "a closer is deferred or left to a cleanup, by a place or its helpers" {
  body = each(
    `f.On(); defer f.Off(); f.Settle()`,
    `f.On(); t.Cleanup(func() { f.Off() }); f.Settle()`,
    `f.On(); defer stop(f)`,
    `f.On(); later(t, f); f.Settle()`,
    `f.Measure(); setup(t, f)`,
    `defer start(f)(); f.Settle()`,
    `powered(f, f.Settle)`,
    `f.On(); then(f.Off)`,
    `f.On(); finally(f.Off)`,
    `run(func() { f.On(); later(t, f) })`,
    `ping(f)`,
  )
  expect closers_of([(10, body)]) == "Off-On"
}

test "it takes enough places, however often each defers it" {
  expect closers_of([(9, `f.On(); defer f.Off(); defer f.Off()`)], "") == ""
  expect closers_of([(10, `f.On(); defer f.Off(); defer f.Off()`)], "") == "Off-On"
  expect closers_of([(10, `f.On(); stop(f); start(f)(); run(f.Off)`)]) == ""
}

test "the opener is the most common last call, and a tie goes by name" {
  (settled, on) = (`f.On(); f.Settle(); defer f.Off()`, `f.On(); defer f.Off()`)
  expect closers_of([(6, settled), (5, on)], "") == "Off-Settle"
  expect closers_of([(5, settled), (5, on)], "") == "Off-On"
  expect closers_of([(10, `defer f.Off(); f.On()`)], "") == "Off-any"
  expect closers_of([(9, `defer f.Off()`), (1, on)], "") == "Off-any"
  expect closers_of([(5, `defer f.Off()`), (5, on)], "") == "Off-any"
  expect closers_of([(5, `defer f.Off()`), (6, on)], "") == "Off-On"
}

test "a call that's deferred, or on a path that has ended, isn't the last one" {
  expect closers_of([(10, `f.On(); defer f.Log(0); defer f.Off()`)]) == "Log-On Off-On"
  expect closers_of([(10, `if f.On() != nil { f.Log(0); return }; defer f.Off()`)]) == "Off-On"
}

test "an object's plumbing and a test's own methods close and open nothing" {
  expect closers_of([(10, `f.Up(); defer f.Down(); defer t.Skipped()`)]) == "Down-Up"
}

test "running one check after another doesn't make the end of one the opener of the next" {
  checks = `func a(f *Fixture) { defer f.Log(0); defer f.Off(); f.On() }; func b(f *Fixture) { f.On(); f.Off() }; var _ testing.T`
  expect closers_of([(10, `a(f); a(f)`)], checks) == "Log-any Off-any"
  expect closers_of([(10, `b(f); a(f)`)], checks).ends_with("Off-any")
}

// How a check registers Off, once it has made the calls that are written in place of #.
table Registering | code: Str {
  deferred        | `#defer f.Off()`
  cleanup         | `#t.Cleanup(f.Off)`
  helped          | `#defer func() { f.Off() }()`
}

// These are in the order that wins a tie.
table Beginning | code: Str              | opener: Str {
  nothing       | ""                     | "any"
  logs          | `f.On(); f.Log(0); `   | "Log"
  powers        | `f.On(); `             | "On"
  settles       | `f.On(); f.Settle(); ` | "Settle"
}

test "the opener is what the most checks do just before, even if that's nothing" (
  checks: [(Beginning, Registering); 10],
) {
  bodies = checks.map(((beginning, how)) => how.code.replace("#", beginning.code) + "; f.Measure()")
  counts = Beginning.all.map(one => checks.count(((beginning, _)) => beginning == one))
  winner = counts.find(counts.max() else 0) else panic("one has the most")
  expect closers_of(bodies.map(body => (Size(1), body[..])), "")
    == "Off-{Beginning.all[winner].opener}"
}
