// Draws one check, and layers of runners that make up for nothing. However they run it, the same
// places have to be blamed as when nothing does. This asks nothing of how a helper is excused, so
// it doesn't share that rule's mistakes.
import ./evidence { Survey }
import ./letters { Letter }
import ./places
import ./rules { PlaceId, Rule }
import ./rulings { Forgiveness }
import ./snippets

// The check makes some of its calls through helpers of its own.
data Step { letter: Letter, is_helped: Bool }

fn check_source(steps: [Step], may_stop_at: u8?, first: Str = "", last: Str = "") -> Text {
  var source = `import "testing"; var t *testing.T; var x bool; func with(work func()) { work() }`
  for letter in Letter.all {
    source.add("\nfunc (*Fixture) {letter.name}() \{}")
    if steps.has(Step { letter, is_helped: true }) {
      source.add("\nfunc do_{letter.name}(f *Fixture) \{ f.{letter.name}() }")
    }
  }

  var body = steps.map(step => if step.is_helped {
    "do_{step.letter.name}(f)"
  } else {
    "f.{step.letter.name}()"
  })

  if may_stop_at is some(at) { body.insert(Int(at) % body.size, `if x { return }`) }
  source.add("\nfunc check(f *Fixture) \{ {first}; {body.join("; ")}; {last} }")
  source + "\nfunc good(f *Fixture) \{ {own_check_first} }"
}

// How a runner makes the call X.
table Way  | code: Str {
  plain    | `X`
  deferred | `defer X`
  branch   | `if x { X }`
  closure  | `func() { X }()`
  subtest  | `t.Run("", func(*testing.T) { X })`
  wrapped  | `with(func() { X })`
}

// A runner may run any of those that are declared before it, and be a good check itself.
type Callee = good | check | runner(u8)
data Runner { runs: [(Way, Callee); 3], has_own_check: Bool }

const own_check_first = `f.p(); f.s(); f.m(); f.o()`
const own_check_last = `defer f.o(); defer f.m(); defer f.s(); defer f.p()`

fn runners_source(runners: [Runner], own_check: Str) -> Text {
  var source = ""
  for n, runner in runners {
    var body = runner.runs.map(((way, callee)) => way.code.replace("X", match callee {
      :good => "good(f)"
      :runner(at) if n > 0 => "run{Int(at) % n}(f)"
      else => "check(f)"
    }))

    if runner.has_own_check { body.insert(0, own_check) }
    source.add("func run{n}(f *Fixture) \{ {body.join("; ")} }\n")
  }

  source
}

// Names those who are blamed under each "after" rule that a good check follows, or each "before"
// rule, without their paths and with them.
fn blamed_in(lines: [Str], is_after: Bool) -> List<List<Text>> {
  codebase = snippets.with_paths(lines)
  survey = Survey(places.find(codebase))
  everyone = List<PlaceId>.filled_by(survey.places.size, id => id)
  methods = Letter.all.map(letter => codebase.methods.find(letter.name) else panic("it's called"))
  terms: List<Forgiveness?> = [none, :no_path, :every_path]

  var found = List<List<Text>>()
  for at, earlier in methods {
    for later in methods[at + 1..] {
      rule = if is_after {
        Rule { expected: later, trigger: :after(earlier) }
      } else {
        Rule { expected: earlier, trigger: :before(later) }
      }

      for forgiveness in terms {
        sites = survey.weigh(rule, everyone, forgiveness: forgiveness).breaking()
        names = sites.map(site => copy codebase.functions[survey.places[site.place].function].name)
        found.push(names.sorted())
      }
    }
  }

  found
}

test "a check is blamed just as if nothing called it, however often and from however far up it's run" (
  steps: [Step; 6],
  may_stop_at: u8?,
  runners: [Runner; 4],
  is_after: Bool,
) {
  // A runner's own check goes on the side where it can't supply what the rule expects.
  layers = runners_source(runners, if is_after { own_check_first } else { own_check_last })
  check = check_source(steps, may_stop_at)
  expect blamed_in([check, layers], is_after) == blamed_in([check], is_after)
}

test "a check that's blamed still is if it may try again, however it comes to call itself" (
  steps: [Step; 6],
  ways: [Way; 2],
  is_direct: Bool,
  is_after: Bool,
) {
  // It does that on the side where the other run has what the rule expects.
  again = "if x \{ {ways[0].code.replace("X", if is_direct { "check(f)" } else { "retry(f)" })} }"
  retry = "func retry(f *Fixture) \{ {ways[1].code.replace("X", "check(f)")} }"
  (first, last) = if is_after { (copy "", again) } else { (again, copy "") }
  with_retry = blamed_in([check_source(steps, none, first, last), retry], is_after)
  for at, names in blamed_in([check_source(steps, none)], is_after) {
    if names.has("check") { expect with_retry[at].has("check") }
    expect with_retry[at].all(name => name == "check" or names.has(name))
    expect names.is_empty() == with_retry[at].is_empty()
  }
}
