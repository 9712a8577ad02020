// Draws a check that builds a bench, gives its fields fixtures, and calls a different method
// through them each time.
import ./places
import ./snippets

// Two ways to start the bench b, with no fields and with the FIELDS, and how to point to it.
table Start | empty: Str                   | literal: Str          | pointer: Str {
  address   | `b := &Bench{}`              | `b := &Bench{FIELDS}` | "b"
  value     | `b := Bench{}`               | `b := Bench{FIELDS}`  | "(&b)"
  made      | `b := new(Bench)`            | `b := &Bench{FIELDS}` | "b"
  declared  | `var b Bench`                | `b := Bench{FIELDS}`  | "(&b)"
  late      | `var b *Bench; b = &Bench{}` | `b := &Bench{FIELDS}` | "b"
}

// Where the bench is built. The check's own name for it is c.
type Builder = check | constructor | at_once

table Source | code: Str {
  parameter  | "f"
  other      | "g"
  field      | "s.f"
  element    | "s.all[0]"
  global     | "std"
  local      | "own"
  returned   | "settled(f)"
  chained    | "settled(settled(s.f))"
  getter     | "s.plain()"
  cache      | "s.cached()"
  chooser    | "settled(s.chosen())"
}

type Field = fx | spare

// How the method M is called on the field F of the bench C.
table Route | code: Str              | declaration: Str {
  direct    | `C.F.M()`              | ""
  variable  | `{ x := C.F; x.M() }`  | ""
  passed    | `useM(C.F)`            | `func useM(x *Fixture) { x.M() }`
  method    | `C.useM()`             | `func (b *Bench) useM() { b.F.M() }`
  helper    | `useM(C)`              | `func useM(b *Bench) { b.F.M() }`
  getter    | `C.getM().M()`         | `func (b *Bench) getM() *Fixture { return b.F }`
  closure   | `func() { C.F.M() }()` | ""
  deferred  | `defer C.useM()`       | `func (b *Bench) useM() { b.F.M() }`
}

data Use { field: Field, route: Route }

fn Use.fill(self, template: Str, bench: Str, n: Size) -> Text {
  template.replace("M", "M{n}").replace(".F", ".{@field.name}").replace("C", bench)
}

fn Use.declarations(self, n: Size) -> Text {
  "func (*Fixture) M{n}() \{}\n{@fill(@route.declaration, "", n)}\n"
}

const common: List<Str> = [
  `type Bench struct{ fx, spare *Fixture }; var std = &Fixture{}`,
  `type Rack struct{ f, g *Fixture; all []*Fixture; m map[string]*Fixture }`,
  `func settled(x *Fixture) *Fixture { x.Settle(); return x }`,
  `func (s *Rack) plain() *Fixture { return s.g }`,
  `func (s *Rack) cached() *Fixture { if x, ok := s.m["a"]; ok { return x }; x := &Fixture{}; s.m["a"] = x; return x }`,
  `func (s *Rack) chosen() *Fixture { if s.f != nil { return s.f }; return s.g }`,
]

// Every place of every function, with its calls.
fn places_in(lines: [Str]) -> List<Text> {
  codebase = snippets.codebase_of(lines + common)
  places.find(codebase)
    .map(place => {
      name = codebase.variables[place.object.variable].name + place.object.path
      shown = name.cut_last('\t').1 else name
      methods = place.calls.map(call => copy codebase.methods[call.method]).join(" ")
      "{codebase.functions[place.function].name} {shown}: {methods}"
    })
    .sorted()
}

data Plan { start: Start, builder: Builder, fx: Source, spare: Source, uses: [Use; 4] }

fn Plan.places(self, building: Str) -> List<Text> {
  whole = "own := new(Fixture); own.On(); {building}"
  (opening, bench) = match @builder {
    :check => ("{whole}; c := {@start.pointer}", "c")
    :constructor => ("c := build(f, g, s)", "c")
    :at_once => ("f.On()", "build(f, g, s)")
  }

  var check = opening, declarations = ""
  for n, use in @uses {
    check.add("; {use.fill(use.route.code, bench, n)}")
    declarations.add(use.declarations(n))
  }

  places_in([
    "func Check(f, g *Fixture, s *Rack) \{ {check}; s.cached().Off(); s.chosen().Off() }",
    "func build(f, g *Fixture, s *Rack) *Bench \{ {whole}; return {@start.pointer} }",
    declarations,
  ])
}

test "a field that's assigned once is read just as if the literal had given it" (plan: Plan) {
  (fx, spare) = (plan.fx.code, plan.spare.code)
  expect plan.places("{plan.start.empty}; b.fx = {fx}; b.spare = {spare}")
    == plan.places(plan.start.literal.replace("FIELDS", "fx: {fx}, spare: {spare}"))
}

type Side = f | g

// How the field F is given the fixture X, and whether the check makes that assignment itself.
table Gift | code: Str             | is_own: Bool {
  assigned | `b.F = X`             | true
  returned | `b.F = settled(X)`    | true
  paired   | `_, b.F = 0, X`       | true
  aliased  | `{ p := c; p.F = X }` | true
  setter   | `c.set_F(X)`          | false
  nested   | `swap_F(c, X)`        | false
}

const setters =
  `func (b *Bench) set_F(x *Fixture) { b.F = x }; func swap_F(b *Bench, x *Fixture) { b.set_F(x) }`

type Act = give(Field, Side, Gift) | use(Use)

// Where the bench's field fx gets f, before the check's own acts.
type First = nowhere | literal | constructor

// This follows what the code really does, and asks nothing of how the miner reads it.
test "a call through a field never counts for another fixture, and counts for its only one" (
  start: Start,
  first: First,
  acts: [Act; 6],
) {
  var check = match first {
    :nowhere => "{start.empty}; c := {start.pointer}; _ = c"
    :literal => "{start.literal.replace("FIELDS", "fx: f")}; c := {start.pointer}; _ = c"
    :constructor => "b := build(f); c := b; _ = c"
  }

  var declarations = Field.all
    .map(field => setters.replace("_F", "_{field.name}").replace(".F", ".{field.name}") + "\n")
    .join("")
  declarations.add(
    "func build(f *Fixture) *Bench \{ {start.empty}; b.fx = f; return {start.pointer} }\n"
  )

  // Each of a field's fixtures, and whether that's one that has to be joined if it's the only one.
  var given = Map<Field, List<(Side, Bool)>>(), made = List<(Size, Field, Side)>()
  if first is not :nowhere { given[:fx] = [(:f, true)] }
  for n, act in acts {
    match act {
      :give(field, side, gift) => {
        check.add("; {gift.code.replace("F", field.name).replace("X", side.name)}")
        given.get_or_insert(field, []).push((side, gift.is_own and first is not :constructor))
      }
      :use(use) => if use.route is not :deferred
          and given.get(use.field)?.last() is some((side, _)) {
        check.add("; {use.fill(use.route.code, "c", n)}")
        declarations.add(use.declarations(n))
        made.push((n, use.field, side))
      }
    }
  }

  found = places_in(["func Check(f, g *Fixture) \{ {check} }", declarations])
  for (n, field, side) in made {
    counted = Side.all.filter(
      on => found.any(line => line.starts_with("Check {on.name}:") and line.contains("M{n}"))
    )
    expect counted.all(on => on == side)
    if given[field] == [(side, true)] { expect counted == [side] }
  }
}

// Returns the objects of a check that are powered on or off, with those calls.
fn powered(check: Str, helpers: Str = "") -> Text {
  places_in([
    "func Check(f, g *Fixture, s *Rack, given *Bench, x any) \{ {check} }",
    `func cold() *Fixture { x := new(Fixture); x.On(); return x }`,
    helpers,
  ])
    .filter_map(line => line.strip_prefix("Check ")?.replace(" Settle", ""))
    .filter(line => line.contains(" On") or line.contains(" Off"))
    .join("; ")
}

test "a named result is a struct that its function declares" {
  expect powered(
    `f.On(); b := build(f); b.fx.Off()`,
    `func build(f *Fixture) (b Bench) { b.fx = f; return }`,
  ) == "f: On Off"
}

test "a field is joined with a result that a variable keeps, and else keeps the result itself" {
  expect powered(`c := cold(); var b Bench; b.fx = settled(c); b.fx.Off()`) == "c: On Off"
  expect powered("var b Bench; b.fx = {each("cold()", "settled(cold())")}; b.fx.Off()")
    == "b.fx: On Off"
}

test "nil gives a field no fixture" {
  building =
    each(`b := Bench{nil, g}; b.fx = f`, `var b Bench; b.fx = f; defer func() { b.fx = nil }()`)
  expect powered("{building}; f.On(); b.fx.Off()") == "f: On Off"
}

test "a field may be given what another field has" {
  build = `func build() *Bench { b := &Bench{}; b.spare = cold(); b.fx = b.spare; return b }`
  expect powered(`b := build(); b.fx.Off(); b.spare.Off()`, build) == "b.spare: On Off Off"
  expect powered(`b := &Bench{}; p := b; p.spare = f; p.fx = settled(p.spare); f.On(); b.fx.Off()`)
    == "f: On Off"
}

test "a field that's given twice isn't joined, and nor is one whose struct is replaced" {
  building = each(
    `var b Bench; b.fx = f; b.fx = f`,
    `var b Bench; b.fx = f; for _, b.fx = range s.all {}`,
    `b := new(Bench); b.fx = f; *b = *given`,
    `b := new(Bench); b.fx = f; b = given`,
  )
  expect powered("{building}; f.On(); b.fx.Off()") == "b.fx: Off; f: On"
  expect powered(`var b Bench; b.fx = f; func() { b.fx = g }(); f.On(); b.fx.Off()`)
    == "f: On; g: Off"
}

test "a field that's given once is joined, wherever its struct came from" {
  check = each(
    `b := &Bench{fx: &Fixture{}}; b.fx = f; USE`,
    `var b Bench; b = *given; b = Bench{}; b.fx = f; USE`,
    `b := empty(); b.fx = f; USE`,
    `b := given; b.fx = f; USE`,
    `switch b := x.(type) { case Bench: b.fx = f; USE }`,
    `for _, b := range []Bench{*given} { b.fx = f; USE }`,
  )
  expect powered(
    check.replace("USE", "f.On(); b.fx.Off()"),
    `func empty() *Bench { return &Bench{} }`,
  ) == "f: On Off"
}

test "a field that's added to isn't the value that's added" {
  expect powered(
    `var n Count; var b struct{ n Count }; b.n += n; n.On(); b.n.Off()`,
    `type Count int; func (Count) On() {}; func (Count) Off() {}`,
  ) == "b.n: Off; n: On"
}

// Returns whether a bench still powers off f after some statements, however it was given f.
fn still_has_it(statements: Str) -> Bool {
  building = each(`b := &Bench{fx: f}`, `b := build(f)`)
  powered(
    "{building}; f.On(); {statements}",
    """
      func build(f *Fixture) *Bench \{ b := &Bench\{}; b.fx = f; return b }
      func (b *Bench) use(x *Fixture) *Bench \{ b.fx = x; return b }
      func (b *Bench) renew() *Bench \{ return b.use(cold()) }
      func (b *Bench) fill(x *Fixture) \{ if b.fx != nil \{ return }; b.fx = x }
      func (b Bench) try(x *Fixture) \{ b.fx = x }
      """,
  )
    .split_text("; ")
    .has("f: On Off")
}

test still_has_it {
  `b.fx.Off(); b.fx = g`                         => true
  `b.fx.Off(); b.fx = cold()`                    => true
  `b.fx = cold(); b.fx.Off()`                    => false
  `b.use(g).fx.Off()`                            => false
  `b.renew(); b.fx.Off()`                        => false
  `if g != nil { b.fx = g; b.fx.Off() }`         => false
  `if g != nil { b.fx = g }; b.fx.Off()`         => true
  `if g != nil { b.use(g) } else { b.fx.Off() }` => true
  `defer b.use(g); b.fx.Off()`                   => true
  `b.fill(g); b.try(g); b.fx.Off()`              => true
  `b.fx = settled(b.fx); b.use(f); b.fx.Off()`   => true
}

test "a field is joined with what it's assigned after a helper has set it up" {
  expect powered(
    `b := &Bench{}; b.init(); b.fx = f; f.On(); b.fx.Off()`,
    `func (b *Bench) init() { b.fx = &Fixture{} }`,
  ) == "f: On Off"
  expect powered(
    `b := &Bench{}; b.use(g); b.fx.On(); b.fx = f; b.fx.Off()`,
    `func (b *Bench) use(x *Fixture) { b.fx = x }`,
  ) == "f: Off; g: On"
}

test "a list that's appended to is still the one that its literal gave" {
  expect powered(`r := &Rack{all: s.all}; r.all = append(r.all, g); s.all[0].On(); r.all[0].Off()`)
    == "s.all[0]: On Off"
}

const setups = """
  func (b *Bench) use(x *Fixture) \{ b.fx = x }
  func (b *Bench) done() \{ b.fx.Off() }
  func (b *Bench) setup() \{ x := cold(); b.fx = x }
  func (b *Bench) retry() \{ for \{ if x := cold(); x != nil \{ b.fx = x; return } } }
  func (b *Bench) ensure() \{ if b.fx == nil \{ x := new(Fixture); x.Settle(); b.fx = x } }
  func (b *Bench) lazy() *Fixture \{ if b.fx != nil \{ return b.fx }; x := new(Fixture); b.fx = x; return b.fx }
  func (b *Bench) fallBack() \{ if b.fx == nil \{ b.fx = std }; b.done() }
  func (b *Bench) fill(x *Fixture) \{ if b.fx == nil \{ b.fx = x } }
  func (b *Bench) fetch(s *Rack) \{ b.fx = s.cached() }
  func (b *Bench) stopper() func() \{ return func() \{ b.done() } }
  func (b *Bench) around(work func()) \{ work(); b.done() }
  func (b *Bench) run(work func()) \{ b.setup(); work() }
  func (b *Bench) pass(work func()) \{ b.setup(); hand(work) }; var hand func(func())
  var main Bench; func stopMain() \{ main.done() }
  type Line struct\{ bench *Bench }; var line Line
  func (l *Line) mount(b *Bench) \{ l.bench = b }
  func (l *Line) maybe(x *Fixture) \{ if x != nil \{ b := &Bench\{fx: x}; l.bench = b } }
  func (l *Line) build(x *Fixture) \{ b := &Bench\{fx: x}; l.bench = b }
  func (l *Line) setup() \{ l.bench = &Bench\{}; l.bench.setup() }
  """

fn set_up(check: Str) -> Text {
  powered(check.replace("B.", "given.").replace("(B)", "(given)"), setups)
}

test set_up {
  // A setup in a branch or a loop, or through a function value.
  `B.fx.Off(); B.retry(); B.done()`                          => "given.fx: Off; given.fx: On Off"
  `if f == nil { B.setup() }; B.done()`                      => "given.fx: On Off"
  `if f == nil { B.setup() } else { B.retry() }; B.done()`   => "given.fx: On On Off"
  `if f == nil { B.use(f) } else { B.use(g) }; B.done()`     => "given.fx: Off"
  `B.fx.On(); if f == nil { B.use(f); return }; B.done()`    => "given.fx: On Off"
  `func(work func()) { work() }(B.setup); B.done()`          => "given.fx: On Off"
  `B.around(func() { B.setup() })`                           => "given.fx: On Off"

  // One that looks at the bench first leaves it the fixture that it has.
  `B.fx.On(); B.ensure(); B.ensure(); B.done()`              => "given.fx: On Off"
  `B.lazy().On(); B.lazy().Off()`                            => "given.fx: On Off"
  `B.use(f); f.On(); B.fallBack()`                           => "f: On Off"
  `B.fill(f); f.On(); B.done()`                              => "f: On Off"
  `p, q := cold(), cold(); B.fill(p); B.fill(q); p.Off()`    => "p: On Off; q: On"

  // What's left to run later sees the fixture.
  `defer B.stopper()(); B.use(f); f.On()`                    => "f: On Off"
  `B.around(func() { B.use(f); f.On() })`                    => "f: On Off"
  `B.pass(func() { B.done() })`                              => "given.fx: On Off"

  // A closure is used again.
  `w := func() { B.done() }; B.setup(); w(); B.setup(); w()` => "given.fx: On Off; given.fx: On Off"
  `w := func() { B.done() }; w(); B.use(f); f.On(); w()`     => "f: On Off; given.fx: Off"
  `w := func() { old := B.fx; B.fx = g; B.fx = old }; B.use(f); w(); w(); f.On(); B.done()` => "f: On Off"

  // The fixture has another name.
  `B.fetch(s); s.cached().On(); B.done()`                    => `s.m["a"]: On Off`
  `B.use(cold()); B.done()`                                  => "given.fx: On Off"
  `B.fx, B.spare = B.spare, B.fx; B.fx.On(); B.spare.Off()`  => "given.fx: Off; given.spare: On"

  // The bench is a package's, or is inside another struct.
  `main.fx = f; f.On(); stopMain()`                          => "f: On Off"
  `main.run(func() { main.done() }); main.run(stopMain)`     => "main.fx: On Off; main.fx: On Off"
  `line.bench = &Bench{fx: f}; f.On(); line.bench.done()`    => "f: On Off"
  `line.mount(&Bench{fx: f}); f.On(); line.bench.done()`     => "f: On Off"
  `line.mount(B); line.bench.use(f); f.On(); B.done()`       => "f: On Off"
  `line.mount(B); B.use(f); line.maybe(g); f.On(); B.done()` => "f: On Off"
  `line.build(f); f.On(); line.bench.done()`                 => "f: On Off"
}

test "a cleanup sees the fixture that its bench is given afterwards" {
  start = each(
    `b := given; t.Cleanup(b.done)`,
    `b := given; t.Cleanup(func() { b.fx.Off() })`,
    `b := given; b.guard(t)`,
    `b := guarded(t)`,
    `b := same(guarded(t))`,
  )
  (giving, name) = each((`b.fx = f; f.On()`, "f"), (`b.setup()`, ".fx"))
  found = places_in([
    "import \"testing\"; func Check(t testing.TB, given *Bench, f *Fixture) \{ {start}; {giving} }",
    `func (b *Bench) guard(t testing.TB) { t.Cleanup(b.done) }`,
    `func guarded(t testing.TB) *Bench { b := &Bench{}; b.guard(t); return b }`,
    `func same(b *Bench) *Bench { return b }`,
    `func cold() *Fixture { x := new(Fixture); x.On(); return x }`,
    setups,
  ])
  expect found.any(line => line.starts_with("Check ") and line.ends_with("{name}: On Off"))
}

const replacing = """
  func (b *Bench) use(x *Fixture) \{ b.fx = x }
  func (b *Bench) renew() \{ b.fx = new(Fixture); b.fx.On() }
  func (b *Bench) reopen() *Fixture \{ b.fx = cold(); return b.fx }
  func (b *Bench) cycle() \{ b.fx.Off(); b.fx = cold() }
  func (b *Bench) wrap() \{ b.fx = around(b.fx); b.fx.Off() }; var around func(*Fixture) *Fixture
  func (b *Bench) clone(x *Fixture) *Bench \{ c := *b; c.fx = x; return &c }
  func (b Bench) with(x *Fixture) Bench \{ b.fx = x; return b }
  func (b Bench) stop() \{ b.fx.Off() }
  func (b *Bench) saved() Bench \{ return *b }
  type Line struct\{ bench *Bench }; func (l *Line) setup() \{ l.bench = &Bench\{}; l.bench.renew() }
  type Shelf struct\{ bench Bench }
  """

fn after_joining(check: Str) -> Text {
  building = each(`b := given; b.use(f)`, `b := &Bench{fx: f}`)
  powered("{building}; {check}", replacing)
    .replace("given.", "b.")
    .split_text("; ")
    .list()
    .sorted()
    .join("; ")
}

test after_joining {
  // A helper's calls on the new object that it gives a field don't count for the old one.
  `f.On(); b.renew(); b.fx.Off()`                      => "b.fx: On Off; f: On"
  `f.On(); b.cycle(); b.cycle()`                       => "b.fx: On; b.fx: On Off; f: On Off"
  `f.On(); b.reopen().Off(); b.fx.Off()`               => "b.fx: On Off Off; f: On"
  `f.On(); b.wrap()`                                   => "f: On Off"
  `l := &Line{b}; f.On(); l.setup(); l.bench.fx.Off()` => "f: On; l.bench.fx: On Off"

  // A copy of a struct has its own fields.
  `c := *b; c.fx = g; b.fx.On(); c.fx.Off()`           => "f: On; g: Off"
  `c := *b; b.use(g); b.fx.On(); c.fx.Off()`           => "f: Off; g: On"
  `c := b.clone(g); b.fx.On(); c.fx.Off()`             => "f: On; g: Off"
  `c := b.with(g); b.fx.On(); c.fx.Off()`              => "f: On; g: Off"
  `c := Shelf{*b}; c.bench.use(g); b.fx.On(); c.bench.fx.Off()` => "f: On; g: Off"
  `c := b.saved(); c.fx = g; b.fx.On(); c.fx.Off()`    => "f: On; g: Off"
  `c := *b; defer c.stop(); c.fx = g; f.On()`          => "f: On Off"
  `c := b.clone(g); c.spare.On(); b.spare.Off()`       => "b.spare: On Off"
  `c := b.with(g); c.spare.On(); b.spare.Off()`        => "b.spare: On Off"
}

test "a call on several benches goes to each one's fixture, whether or not that's known" {
  helpers = `func doneAll(all ...*Bench) { for _, b := range all { b.fx.Off() } }; var other *Bench`
  call = each(`doneAll(given, other)`, `doneAll([]*Bench{other, given}...)`)
  expect powered("given.fx = f; {call}", helpers) == "f: Off; other.fx: Off"
}

test "a bench that has a second name in a list or from a getter keeps its new fixture" {
  (check, expected) = each(
    (`given.renew(); for _, b := range []*Bench{given} { b.done() }`, "given.fx"),
    (`given.renew(); for _, b := range []*Bench{given} { b.fx.Off() }`, "given.fx"),
    (`given.renew(); doneAll([]*Bench{given})`, "given.fx"),
    (`for _, b := range []*Bench{given} { b.renew() }; given.done()`, "given.fx"),
    (`all := []*Bench{given}; for i := range all { all[i].renew() }; doneAll(all)`, "given.fx"),
    (`b := line.bench(); b.renew(); line.bench().done()`, `line.all["a"].fx`),
    (`line.renew(); line.bench().done()`, `line.all["a"].fx`),
  )
  expect powered(check, """
    func (b *Bench) renew() \{ {each(`b.fx = cold()`, `x := cold(); b.fx = x`)} }
    func (b *Bench) done() \{ b.fx.Off() }
    func doneAll(all []*Bench) \{ for _, b := range all \{ b.done() } }
    type Line struct\{ all map[string]*Bench }; var line Line
    func (l *Line) bench() *Bench \{ if b, ok := l.all["a"]; ok \{ return b }; b := &Bench\{}; l.all["a"] = b; return b }
    func (l *Line) renew() \{ l.bench().renew() }
    """)
    == "{expected}: On Off"
}
