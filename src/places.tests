import ./letters { Letter }
import ./rules { Rule, Trigger }
import ./snippets

// Spells out the places of the first function.
fn spelled(lines: [Str]) -> Text { spelled_in(snippets.codebase_of(lines)) }

fn spelled_in(codebase: Codebase) -> Text {
  find(codebase)
    .filter(place => place.function == 0)
    .map(place => {
      methods = place.calls.map(call => copy codebase.methods[call.method]).join(" ")
      "{codebase.variables[place.object.variable].name}{place.object.path}: {methods}"
    })
    .join("; ")
}

test "a helper's calls are made where it's called, however deep" {
  expect spelled([
    `func a(f *Fixture) { f.On(); b(1, f); f.Measure() }`,
    `func b(_ int, g *Fixture) { c(g) }`,
    `func c(h *Fixture) { h.Settle() }`,
  ]) == "f: On Settle Measure"
}

test "a helper's calls on another object don't count" {
  expect spelled([
    `func a(f, g *Fixture) { f.On(); b(f, g) }`,
    `func b(f, g *Fixture) { own := new(Fixture); own.Off(); g.Settle() }`,
  ]) == "f: On; g: Settle"
}

test "an object's own methods are helpers" {
  expect spelled([
    `func a(f *Fixture) { f.Start() }`,
    `func (f *Fixture) Start() { f.On(); f.Settle() }`,
  ]) == "f: Start On Settle"
}

test "a helper reaches an object through a field or a package's variable" {
  expect spelled([
    `func a(s *Station) { s.left.On(); bench.On(); b(s) }`,
    `func b(t *Station) { t.left.Settle(); bench.Off() }`,
    `var bench Fixture`,
  ]) == "s.left: On Settle; bench: On Off"
}

test "a helper may take an interface, a type parameter or several objects" {
  expect spelled([
    `func a(f *Fixture, g struct{ *Fixture }) { b(f); b(g); c(f); d(f, g.Fixture) }`,
    `func b(s interface{ Settle() }) { s.Settle() }`,
    `func c[T interface{ Measure() int }](m T) { m.Measure() }`,
    `func d(all ...*Fixture) { for _, f := range all { f.Off() } }`,
  ]) == "f: Settle Measure Off; g.Fixture: Settle Off"
}

test "an interface's calls go to whichever object provides each method" {
  expect spelled([
    `func a(b Bench) { use(b) }`,
    `func use(x interface{ On() error; Off(); Beep() }) { x.On(); x.Beep(); x.Off() }`,
    `type Bench struct{ *Fixture }; func (Bench) Beep() {}`,
  ]) == "b: Beep; b.Fixture: On Off"
}

test "a constructor's fields belong to its first result alone" {
  expect spelled([
    `func a() { s, err := b(); _, _ = s, err }`,
    `func b() (*Station, error) { f := new(Fixture); f.On(); return c(f) }`,
    `func c(f *Fixture) (*Station, error) { return &Station{left: f}, nil }`,
  ]) == "s.left: On"
}

test "an object keeps the calls of the helper that made it" {
  expect spelled([
    `func a(s *Station) { f, _ := b(); f.Measure(); s.left, _ = c() }`,
    `func b() (*Fixture, error) { return c() }`,
    `func c() (f *Fixture, err error) { f = new(Fixture); if f.On() != nil { return nil, err }; return }`,
  ]) == "f: On Measure; s.left: On"
}

test "a getter or a chained method gives back the same object" {
  expect spelled([
    `func a(s *Station) { f := b(s.Left()); b(f).Measure() }`,
    `func b(f *Fixture) *Fixture { f.Settle(); return f }`,
    `func (s *Station) Left() *Fixture { return s.left }`,
  ]) == "s: Left; s.left: Settle Settle Measure"
}

test "two objects from one constructor stay apart" {
  expect spelled([
    `func a() { f, g := b(), b(); f.Settle(); g.Off() }`,
    `func b() *Fixture { f := &Fixture{}; f.On(); return f }`,
  ]) == "f: On Settle; g: On Off"
}

test "an object is followed into a struct literal" {
  expect spelled([
    `func a(f *Fixture) { s := &Station{left: f}; f.On(); b(s); s.left.Off(); t := c(); t.right.Off() }`,
    `func b(s *Station) { s.left.Settle() }`,
    `func c() Station { f := new(Fixture); f.On(); return Station{nil, f} }`,
  ]) == "f: On Settle Off; t.right: On Off"
}

test "an object is followed into the struct that a constructor puts it in" {
  expect spelled([
    `func a(f *Fixture) { s := b(f); f.On(); s.settle() }`,
    `func b(f *Fixture) *Station { return &Station{left: f} }`,
    `func (s *Station) settle() { s.left.Settle() }`,
  ]) == "f: On Settle; s: settle"
}

test "an object may be made inside a struct literal" {
  expect spelled([
    `func a() { s := Station{left: b()}; s.left.Off() }`,
    `func b() *Fixture { f := new(Fixture); f.On(); return f }`,
  ]) == "b(): On Off"
}

test "a result is named by its helper alone, with no receiver or type arguments" {
  expect spelled([
    `func a(s Station) { s.open(1).On(); b[Fixture]().On(); c := s.open; c(2).Off() }`,
    `func (Station) open(int) *Fixture { return new(Fixture) }`,
    `func b[T any]() *T { return new(T) }`,
  ]) == "s: open open; open(): On; b(): On; open(): Off"
  expect spelled([
    `func a() { b := func() *Fixture { return new(Fixture) }; b().On(); func() *Fixture { return nil }().Off() }`,
  ]) == "b(): On; func(): Off"
}

test "each of a helper's results goes to its own parameter" {
  expect spelled([
    `func a() { c(b()); (*Fixture).with(b()) }`,
    `func b() (f, g *Fixture) { f, g = new(Fixture), new(Fixture); f.On(); g.Settle(); return }`,
    `func c(f, g *Fixture) { f.Off(); g.Measure() }`,
    `func (*Fixture) with(g *Fixture) { g.Off() }`,
  ]) == "b(): On Off; b(): Settle Measure; b(): On with; b(): Settle Off"
}

test "a variable or a field keeps the result that it's given, whichever helpers it went through" {
  (statement, expected) = each(
    (`f := c(b().left); f.Off()`, "f: On Settle Off"),
    (`f := b().left; g := f; c(g).Off()`, "f: On Settle Off"),
    (`f := new(Fixture); f = c(b().left); f.Off()`, "f: On Settle Off"),
    (`s.right = c(b().left); s.right.Off()`, "s.right: On Settle Off"),
    (`u := b().same(); f := u.left; c(f).Off()`, "u.left: On Settle Off; u: same"),
    (`for _, f := range d() { c(f).Off() }`, "f: On Settle Off"),
    (`_ = c(b().left)`, "b().left: On Settle"),
  )
  expect spelled([
    "func a(s *Station) \{ {statement} }",
    `func b() *Station { s := new(Station); s.left.On(); return s }`,
    `func c(f *Fixture) *Fixture { f.Settle(); return f }`,
    `func d() (all []*Fixture) { for i := range all { all[i].On() }; return }`,
    `func (s *Station) same() *Station { return s }`,
  ]) == expected
}

test "a result and its field stay joined when each gets a name" {
  (names, results, returned) =
    each(("s, f", "*Station, *Fixture", "s, s.left"), ("f, s", "*Fixture, *Station", "s.left, s"))
  expect spelled([
    `func a() { b().left.Off() }`,
    "func b() *Station \{ {names} := split(c()); f.Settle(); s.left.Measure(); return s }",
    `func c() *Station { s := new(Station); s.left.On(); return s }`,
    "func split(s *Station) ({results}) \{ return {returned} }",
  ]) == "b().left: On Settle Measure Off"
}

test "a field isn't taken for another whose name begins the same way" {
  expect spelled([
    `func a() { f := b().fx; f.Off() }`,
    `func b() (s struct{ fx, fx2 *Fixture }) { s.fx.On(); s.fx2.Settle(); return }`,
  ]) == "f: On Off; b().fx2: Settle"
}

test "a helper that's called through a function value gives an object too" {
  body = each(
    `open := b; if x { open = b }; open().Off()`,
    `open := opener(); open().Off()`,
    `hand(func(open func() *Fixture) { open().Off() })`,
    `use(b)`,
    `useAll(nil, b)`,
    `use(Opener(func() *Fixture { return b() }))`,
  )
  codebase = snippets.codebase_of([
    "func a(x bool) \{ {body} }",
    `func b() *Fixture { f := new(Fixture); f.On(); return f }`,
    `type Opener func() *Fixture; func opener() Opener { return b }`,
    `func hand(work func(func() *Fixture)) { work(b) }`,
    `func use(open Opener) { open().Off() }`,
    `func useAll(all ...Opener) { for _, open := range all { open().Off() } }`,
  ])
  [place] = find(codebase).filter(found => found.function == 0) else panic("there's one fixture")
  expect codebase.variables[place.object.variable].name == "open()"
  expect place.calls.last()?.method == codebase.methods.find("Off")
  expect place.calls.first()?.method == codebase.methods.find("On")
}

test "a function value that's only a getter, or no helper at all, gives no new object" {
  get = each("nil", "r.Open", "s.Left", "func() *Fixture \{ return s.left }")
  expect spelled([
    `func a(get func() *Fixture) { get().On(); get().Off() }`,
    "func b(s *Station, r interface\{ Open() *Fixture }) \{ a({get}) }",
    `func (s *Station) Left() *Fixture { return s.left }`,
  ]) == ""
}

test "a result that's never used isn't an object" {
  statement = each("b()", "(b())", "_ = b()", "defer b()", "go b()")
  expect spelled([
    "func a() \{ {statement} }",
    `func b() *Fixture { f := new(Fixture); f.On(); return f }`,
  ]) == ""
}

test "what a call that isn't followed returns is an object only if a variable keeps it" {
  expect spelled([
    `func a(r interface{ Open() *Fixture }) { r.Open().On(); b(r.Open()); f := r.Open(); f.Off() }`,
    `func b(f *Fixture) { f.Measure() }`,
  ]) == "r: Open Open Open; f: Off"
}

test "a value that's defined by itself is still an object" {
  expect spelled([
    `func a() { var s Station; s = Station{left: s.left}; s.left.On(); f := b(); f.Off() }`,
    `func b() *Fixture { return b() }`,
  ]) == "s.left: On; f: Off"
}

test "a closure or a method value runs where it's called, and not where it's written" {
  expect spelled([
    `func a(f *Fixture) {`,
    `  defer func() { f.Off() }()`,
    `  settle, measure := f.Settle, func(g *Fixture) { g.Measure() }`,
    `  f.On(); settle(); measure(f)`,
    `}`,
  ]) == "f: On Settle Measure Off"
}

test "a closure that's stored counts where it's written" {
  expect spelled([`func a(f *Fixture, hook *func()) { f.On(); *hook = func() { f.Off() } }`])
    == "f: On Off"
}

test "a callback runs where a helper calls it, or else where it's passed" {
  expect spelled([
    `func a(f *Fixture, retry func(func())) { retry(f.Settle); b(f, func() { f.Measure() }) }`,
    `func b(f *Fixture, work func()) { f.On(); work(); f.Off() }`,
  ]) == "f: Settle On Measure Off"
}

test "a callback is run amid a method that we can't see into" {
  expect spelled([`func a(x interface{ Do(func()); Poll() }) { x.Do(x.Poll) }`]) == "x: Do Poll Do"
}

test "work may be passed to a method, as one of several, or as another type of function" {
  expect spelled([
    `func a(f *Fixture) { f.With(Work(f.Settle), func() { f.Measure() }) }`,
    `func (f *Fixture) With(all ...Work) { f.On(); if len(all) > 0 { for _, w := range all { w() } }; f.Off() }`,
    `type Work func()`,
  ]) == "f: With On Settle Measure Off"
}

test "work that's only compared with nil isn't run" {
  expect spelled([
    `func a(f *Fixture) { b(f, f.Off) }`,
    `func b(f *Fixture, work func()) { if work != nil { f.On() }; _ = work }`,
  ]) == "f: On"
}

test "a wrapper may hand its work a field, or a function of its own" {
  expect spelled([
    `func a(f *Fixture) { b(&Station{left: f}, func(s *Station, off func()) { s.left.Measure(); off() }) }`,
    `func b(s *Station, work func(*Station, func())) { s.left.On(); work(s, func() { s.left.Off() }) }`,
  ]) == "f: On Measure Off"
}

test "each run of a wrapper that makes its own object has another one" {
  expect spelled([
    `func a() { b((*Fixture).Settle); b(func(g *Fixture) { g.Off() }) }`,
    `func b(work func(*Fixture)) { f := new(Fixture); f.On(); work(f) }`,
  ]) == "f: On Settle; f: On Off"
}

test "a variable runs the function that it was last given, or any that a branch gave it" {
  expect spelled([
    `func a(f *Fixture, x bool) { w := f.Settle; w = f.Off; if x { w = func() { f.Measure() } }; f.On(); w() }`,
  ]) == "f: On Off Measure"
  expect spelled([`func a(f *Fixture) { w := f.Off; w = func() { f.On(); w() }; w() }`])
    == "f: On Off"
}

test "a returned function runs on the objects of the call that returned it" {
  expect spelled([
    `func a(f, g *Fixture) { x, y := b(f), c(&Station{left: g}); f.Settle(); g.Measure(); y(); x() }`,
    `func b(f *Fixture) (off func()) { f.On(); off = f.Off; return }`,
    `func c(s *Station) func() { off := b(s.left); return func() { off() } }`,
  ]) == "f: On Settle Off; g: On Measure Off"
}

test "every function that a helper may return counts, in source order" {
  expect spelled([
    `func a(f *Fixture) { off, _ := b(f); defer off(); f.On() }`,
    `func b(f *Fixture) (func(), error) { if f == nil { return func() {}, nil }; if f != nil { return f.Settle, nil }; return c(f) }`,
    `func c(f *Fixture) (func(), error) { return f.Off, nil }`,
  ]) == "f: On Settle Off"
}

test "a wrapper runs what its work returns" {
  expect spelled([
    `func a(f *Fixture) { b(f, func(g *Fixture) func() { g.On(); return g.Off }) }`,
    `func b(f *Fixture, start func(*Fixture) func()) { defer start(f)(); f.Measure() }`,
  ]) == "f: On Measure Off"
}

test "a returned function counts where it's stored, or at the end if there's no caller" {
  expect spelled([
    `func a(f *Fixture, hook *func()) func() { *hook = b(f); defer f.Measure(); return f.Off }`,
    `func b(f *Fixture) func() { f.On(); return f.Settle }`,
  ]) == "f: On Settle Measure Off"
}

test "a function may be returned from down a recursion" {
  expect spelled([
    `func a(f *Fixture) { defer b(f)(); f.On() }`,
    `func b(f *Fixture) func() { return c(f) }`,
    `func c(f *Fixture) func() { if f == nil { return b(f) }; return f.Off }`,
  ]) == "f: On Off Off"
}

test "functions that are built from each other don't multiply without end" {
  codebase = snippets.with_problems([
    "func a(f *Fixture) \{ w := f.Off; {"w = twice(w); ".repeat(60)}w() }",
    `func twice(w func()) func() { return func() { w(); w() } }`,
  ])
  expect spelled_in(codebase).starts_with("f: Off Off")
  expect codebase.problems.size == 1 and codebase.problems[0].contains("more than 10,000")
}

test "a function that hands itself on doesn't run without end" {
  helper = each(
    `func b(visit func(any)) { visit(b) }`,
    `func b(visit func(any)) { visit(b); visit(b) }`,
    `func b(visit func(any)) { visit(c) }; func c(visit func(any)) { visit(b) }`,
  )
  codebase = snippets.with_problems([`func a(f *Fixture) { f.On(); b(nil); f.Off() }`, helper])
  expect spelled_in(codebase) == "f: On Off"
  expect codebase.problems.has("a.go:1: a: a function that hands itself on was read only 32 deep")
}

test "a wrapper that retries by calling itself is read once" {
  expect spelled([
    `func a(f *Fixture) { b(f, 3, f.Settle) }`,
    `func b(f *Fixture, n int, work func()) { f.On(); work(); f.Off(); b(f, n-1, work) }`,
  ]) == "f: On Settle Off"
}

test "a retry is read once, whatever helper counts its tries or whoever tests its result" {
  again = each(
    `b(f, less(n), work)`,
    `m := less(n); b(f, m, work)`,
    `if b(f, n-1, work) != nil { return nil }`,
    `if e := b(f, n-1, work); e != nil { return nil }`,
  )
  expect spelled([
    `func a(f *Fixture) { b(f, 3, f.Settle) }`,
    "func b(f *Fixture, n int, work func()) error \{ err := f.On(); work(); f.Off(); {again}; return err }",
    `func less(n int) int { return n - 1 }`,
  ]) == "f: On Settle Off"
}

test "the cleanups of work that a helper runs as a subtest end with that subtest" {
  for run in [`t.Run("", work)`, `t.Run("", func(t *testing.T) { work(t) })`] {
    expect spelled([
      `import "testing"; func a(t *testing.T, f *Fixture) {`,
      `  b(t, func(t *testing.T) { t.Cleanup(f.Off); f.On() }); f.Measure()`,
      `}`,
      "func b(t *testing.T, work func(*testing.T)) \{ {run} }",
    ]).contains("f: On Off Measure")
  }
}

test "a cleanup that's registered down a recursion runs when the test ends" {
  expect spelled([
    `import "testing"; func a(t testing.TB, f, g *Fixture) { b(t, f); f.On(); c(t, g); g.On() }`,
    `func b(t testing.TB, f *Fixture) { c(t, f) }`,
    `func c(t testing.TB, f *Fixture) { t.Cleanup(f.Off); b(t, f) }`,
  ]).ends_with("f: On Off Off Off; g: On Off Off Off")
}

test "a subtest's cleanup on its parent waits for the parent" {
  expect spelled([
    `import "testing"; func a(t *testing.T, f *Fixture) {`,
    `  t.Run("", func(sub *testing.T) { b(t, f); sub.Cleanup(f.Settle); f.On() }); f.Measure()`,
    `}`,
    `func b(t *testing.T, f *Fixture) { t.Cleanup(f.Off) }`,
  ]).contains("f: On Settle Measure Off")
}

test "layers of helpers don't multiply their cleanups" {
  var source = `import "testing"; `
  for n in 0..80 {
    source.add("func h{n}(t testing.TB, f *Fixture) \{ h{n + 1}(t, f); h{n + 1}(t, f) }\n")
  }

  expect spelled([source, `func h80(t testing.TB, f *Fixture) { t.Cleanup(f.Off); f.On() }`])
    .ends_with("f: On On On On Off Off Off Off")
}

test "helpers may call each other" {
  expect spelled([
    `func a(f *Fixture) { b(f) }`,
    `func b(f *Fixture) { c(f) }`,
    `func c(f *Fixture) { d(f) }`,
    `func d(f *Fixture) { b(f); f.Settle() }`,
  ]) == "f: Settle Settle"
}

test "a walk along a linked list ends" {
  expect spelled([
    `func a(n *Node) { n.f.On(); a(n.next) }`,
    `type Node struct{ f *Fixture; next *Node }`,
  ]) == "n.f: On; n.next.f: On"
}

test "nested calls that each hand an object back don't multiply the work" {
  expect spelled([
    "func a(f *Fixture) \{ {"b(".repeat(60)}f{")".repeat(60)}.Off() }",
    `func b(all ...*Fixture) *Fixture { return all[0] }`,
  ]) == "f: Off"
}

test "layers of getters don't multiply their choices" {
  var source = ""
  for n in 0..60 {
    source.add(
      "func h{n}(n *Node) *Node \{ if n.l != nil \{ return h{n + 1}(n.l) }; return h{n + 1}(n.r) }\n"
    )
  }

  nested = "{"h59(P(".repeat(60)}n{"))".repeat(60)}"
  expect spelled([
    "func a(n *Node) \{ h0(n).f.On(); h0(n).f.Off(); _ = {nested} }",
    source,
    `type Node struct{ l, r *Node; f *Fixture }; type P = *Node; func h60(n *Node) *Node { return n }`,
  ]).ends_with("h0().f: On Off")
}

test "layers of helpers that each go down two fields don't multiply their objects" {
  var source = ""
  for n in 0..60 {
    source.add("func h{n}(n *Node) \{ n.f.On(); h{n + 1}(n.l); h{n + 1}(n.r) }\n")
  }

  found = spelled([source, `type Node struct{ l, r *Node; f *Fixture }; func h60(*Node) {}`])
  expect found.count(": On") == 511  // n.f, and the f of each node down to eight levels below n
}

test "layers of helpers don't multiply their calls" {
  var source = ""
  for n in 0..80 {
    source.add("func h{n}(f *Fixture) \{ h{n + 1}(f); h{n + 1}(f) }\n")
  }

  expect spelled([source, `func h80(f *Fixture) { f.On() }`]) == "f: On On On On"
}

// The steps that the rule applies to, and whether each one breaks it.
fn outcomes(rule: Rule, steps: [List<Call>]) -> Map<Size, Bool> {
  var calls = List<Call>()
  for step, made in steps { calls.append(made.map(call => Call { ..call, step })) }
  var by_step = Map<Size, Bool>()
  for occasion in rule.occasions(calls) {
    edit is_broken = by_step.get_or_insert(calls[occasion.at].step, false)
    if occasion.answer is none { is_broken = true }
  }

  by_step
}

test "no rule can tell a helper's outline from all its calls" (helpers: List<List<Letter>>) {
  triggers: List<Trigger> = [
    :together([letters.power, letters.measure]),
    :before(letters.measure),
    :after(letters.power),
    :between(letters.power, letters.measure),
  ]

  steps = helpers.map(word => letters.calls_of(letters.spell(word)))
  for trigger in triggers {
    rule = Rule { expected: letters.settle, trigger }
    expect outcomes(rule, steps.map(calls => outline(calls))) == outcomes(rule, steps)
  }
}

test "a loop's body stays its function's own if it defers a call, or returns an object" {
  iterator = `func twice(yield func(int) bool) { _ = yield(0) && yield(1) }`
  expect spelled([`func a(f *Fixture) { for range twice { defer f.Off() }; f.On() }`, iterator])
    == "f: On Off"
  expect spelled([
    `func a(f *Fixture) { f.On(); b(f).Off() }`,
    `func b(f *Fixture) *Fixture { for range twice { return f }; return nil }`,
    iterator,
  ]) == "f: On Off"
}

test "layers of constructors that each fill two fields don't multiply their parts" {
  var source = ""
  for n in 0..60 {
    source.add("func h{n}(f *Fixture) *Node \{ return &Node\{h{n + 1}(f), h{n + 1}(f), f} }\n")
  }

  expect spelled([
    `func a(f *Fixture) { n := h0(f); n.l.r.l.r.l.r.l.f.On(); n.l.r.l.r.l.r.l.r.f.Off() }`,
    source,
    `type Node struct{ l, r *Node; f *Fixture }; func h60(*Fixture) *Node { return nil }`,
  ]) == "f: On; n.l.r.l.r.l.r.l.r.f: Off"
}

test "layers of setup methods don't multiply the objects that they leave" {
  var source = ""
  for n in 0..60 {
    source.add("func h{n}(n *Node) \{ h{n + 1}(n); h{n + 1}(n) }\n")
  }

  expect spelled([
    `func a(n *Node) { h0(n); n.next.f.Off() }`,
    source,
    `func h60(n *Node) { f := new(Fixture); f.On(); m := &Node{f, n.next, nil}; n.next = m; n.at = n.at.next }`,
    `type Node struct{ f *Fixture; next, at *Node }`,
  ]).contains("n.next.f: On Off")
}

test "I'm told if structs that hold each other lead to too many objects" {
  var check = "n0 := &Node\{f: f}"
  for n in 0..8 { check.add("; n{n + 1} := &Node\{f{", n{n}".repeat(6)}}") }

  codebase = snippets.with_problems([
    "func a(f *Fixture) \{ {check}; f.On(); b(n8) }",
    `func b(n *Node) { n.b.c.f.Off() }; type Node struct{ f *Fixture; b, c, d, e, g, h *Node }`,
  ])
  expect spelled_in(codebase) == "f: On Off"
  expect codebase.problems
    == ["a.go:1: a: a struct leads to more than 10,000 objects, and the rest weren't followed"]
}
