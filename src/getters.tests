// Draws a check that gets fixtures from two racks, by helpers of every kind, and calls a different
// method each time. The calls that go to one fixture have to be seen together, and no others.
import ./places
import ./snippets

// A maker gives a new fixture each time. The others give each rack's own, though the source of an
// unsettled one doesn't say so.
type Kind = maker | getter | unsettled

table Helper | kind: Kind | body: Str {
  fresh      | :maker     | `if s.f == nil { return new(Fixture) }; f := &Fixture{}; s.last = f; return f`
  opened     | :maker     | `return s.in.Open()`
  plain      | :getter    | `return s.f`
  cached     | :getter    | `if f, ok := s.m["a"]; ok { return f }; f := &Fixture{}; s.m["a"] = f; return f`
  chosen     | :getter    | `if s.g != nil { return s.g }; return s.h`
  asked      | :unsettled | `return s.in.Fx()`
}

// How the method M is called on what the helper H gives for the rack R.
table Route | code: Str                | declaration: Str {
  at_once   | `R.H().M()`              | ""
  variable  | `{ f := R.H(); f.M() }`  | ""
  passed    | `useM(R.H())`            | `func useM(f *Fixture) { f.M() }`
  inside    | `useM(R)`                | `func useM(s *Rack) { s.H().M() }`
  closure   | `func() { R.H().M() }()` | ""
  chained   | `same(R.H()).M()`        | ""
  wrapped   | `wrapM(R).M()`           | `func wrapM(s *Rack) *Fixture { return s.H() }`
  work      | `withM(R, (*Fixture).M)` | `func withM(s *Rack, w func(*Fixture)) { w(s.H()) }`
}

type Rack = s | r
data Use { rack: Rack, helper: Helper, route: Route }

// This bound only keeps the test quick.
type Uses = List<Use> where it.size <= 12

fn Use.fill(self, template: Str, n: Size) -> Text {
  template
    .replace("M", "M{n}")
    .replace("H", @helper.name)
    .replace("R.", "{@rack.name}.")
    .replace("(R", "({@rack.name}")
}

// The numbers of the methods that the miner has the check call on each of its fixtures.
fn seen(uses: [Use]) -> Set<List<Int>> {
  var check = "", declarations = ""
  for n, use in uses {
    check.add("{use.fill(use.route.code, n)}; ")
    declarations.add("func (*Fixture) M{n}() \{}\n{use.fill(use.route.declaration, n)}\n")
  }

  codebase = snippets.codebase_of([
    "func Check(s, r *Rack) \{ {check}}",
    `type Rack struct{ f, g, h, last *Fixture; m map[string]*Fixture; in interface{ Fx() *Fixture; Open() *Fixture } }`,
    `func same(f *Fixture) *Fixture { return f }`,
    Helper.all
      .map(helper => "func (s *Rack) {helper.name}() *Fixture \{ {helper.body} }\n")
      .join(""),
    declarations,
  ])
  Set.of(
    places.find(codebase)
      .filter(place => place.function == 0 and place.object.type_name == "Fixture")
      .map(place => place.calls.filter_map(call => codebase.methods[call.method][1..].to_int()))
  )
}

// A variable keeps an unsettled result apart, unless it's the only one beside some that are used at
// once.
fn is_apart(use: Use, uses: [Use]) -> Bool {
  routes = uses
    .filter(other => other.rack == use.rack and other.helper == use.helper)
    .map(other => other.route)
  match use.helper.kind {
    :maker => true
    :getter => false
    :unsettled => use.route is :variable
      and (routes.count(route => route is :variable) > 1
        or routes.all(route => route is :variable | :inside | :closure | :work))
  }
}

test "a getter's calls all go to one fixture, and each of a maker's to its own" (uses: Uses) {
  var fixtures = Map<(Rack, Helper, Size?), List<Int>>()
  for n, use in uses {
    // A fixture that a helper makes and keeps to itself is no concern of the check's.
    if use.helper.kind is :maker and use.route is :inside | :closure { continue }

    own = if is_apart(use, uses) { some(n) } else { none }
    fixtures.get_or_insert((use.rack, use.helper, own), []).push(n)
  }

  expect seen(uses) == Set.of(fixtures.values())
}
