// Draws the routes by which a check's call may reach a fixture. Whichever it takes, the call has to
// count for that fixture, and for no other.
import ./places
import ./snippets

// Spells out Check's calls of On, Settle and Off on each object, in order of name.
fn calls_in(lines: [Str], outside: Str? = none) -> List<Text> {
  codebase = snippets.codebase_of(lines, outside)
  places.find(codebase)
    .filter(place => codebase.functions[place.function].name == "Check")
    .filter_map(place => {
      methods = place.calls
        .map(call => copy codebase.methods[call.method])
        .filter(method => method is "On" | "Settle" | "Off")
      name = codebase.variables[place.object.variable].name + place.object.path
      if methods.is_empty() { none } else { some("{name}: {methods.join(" ")}") }
    })
    .sorted()
}

// How a struct holds the next one down, or at last the fixture.
table Holding | path: Str {
  left        | ".left"
  right       | ".right"
  first       | ".all[0]"
  named       | `.named["a"]`
}

type Depth = Int where 1 <= it <= 8

// Declares methods that each hand a call down one level. None of them spells out the whole path.
fn handing_down(method: Str, holdings: [Holding]) -> Text {
  var source = ""
  for level, holding in holdings {
    next = if level + 1 == holdings.size { copy method } else { "do{method}" }
    source.add("func (n *Level{level}) do{method}() \{ n{holding.path}.{next}() }\n")
  }

  source
}

test "a call counts for the fixture that it's handed down to, through any nest of structs" (
  depth: Depth,
  powered: [Holding; 8],
  settled: [Holding; 8],
) {
  var source = "func Check(n *Level0) \{ n.doOn(); n.doSettle(); n.doOff() }\n"
  for level in 0..depth {
    next = if level + 1 == depth { "Fixture" } else { "Level{level + 1}" }
    source.add(
      "type Level{level} struct\{ left, right *{next}; all []*{next}; named map[string]*{next} }\n"
    )
  }

  (one, other) = (powered[..depth], settled[..depth])
  (name, other_name) = (one.map(at => at.path).join(""), other.map(at => at.path).join(""))
  expected: List<Text> = if name == other_name {
    ["n{name}: On Settle Off"]
  } else {
    ["n{name}: On Off", "n{other_name}: Settle"]
  }

  expect calls_in([
    source,
    handing_down("On", one),
    handing_down("Settle", other),
    handing_down("Off", one),
  ]) == expected.sorted()
}

// A way for a function to hand its fixtures f and g on to NEXT. Each # is the function's number.
table Hop           | code: Str                                        | declarations: Str {
  plain             | `NEXT(f, g)`                                     | ""
  variable          | `x := f; NEXT(x, g)`                             | ""
  pointer           | `p := &f; NEXT(*p, g)`                           | ""
  asserted          | `var x any = f; NEXT(x.(*Fixture), g)`           | ""
  converted         | `NEXT(any(f).(*Fixture), Settler(g).(*Fixture))` | ""
  generic           | `via#(f, g)`                                     | `func via#[T any](x T, g *Fixture) { NEXT(any(x).(*Fixture), g) }`
  switched          | `via#(f, g)`                                     | `func via#(x any, g *Fixture) { switch v := x.(type) { case Other: v.Off(); case *Fixture: NEXT(v, g); case Settler: v.Settle() } }`
  switched_last     | `via#(f, g)`                                     | `func via#(x any, g *Fixture) { switch v := x.(type) { default: NEXT(v.(*Fixture), g); case nil, Other: v.(Other).Off() } }`
  switched_among    | `via#(Settler(f), g)`                            | `func via#(x Settler, g *Fixture) { switch v := any(x).(type) { case int, *Fixture: NEXT(v.(*Fixture), g) } }`
  named_result      | `NEXT(via#(f), g)`                               | `func via#(f *Fixture) (x *Fixture) { x = f; return }`
  literal           | `s := &Station{f, g}; NEXT(s.left, s.right)`     | ""
  copied            | `s := &Station{f, g}; via#(*s)`                  | `func via#(s Station) { NEXT(s.left, s.right) }`
  method            | `Station{f, g}.via#()`                           | `func (s Station) via#() { NEXT(s.left, s.right) }`
  method_by_type    | `Station.via#(Station{f, g})`                    | `func (s Station) via#() { NEXT(s.left, s.right) }`
  struct_as_any     | `via#(any(&Station{f, g}))`                      | `func via#(x any) { switch s := x.(type) { case *Station: NEXT(s.left, s.right) } }`
  constructor       | `s := via#(f, g); NEXT(s.left, s.right)`         | `func via#(f, g *Fixture) *Station { return &Station{f, g} }`
  named_constructor | `s := via#(f, g); NEXT(s.left, s.right)`         | `func via#(f, g *Fixture) (s *Station) { s = &Station{f, g}; return }`
  closure           | `func(x *Fixture) { NEXT(x, g) }(f)`             | ""
  function_value    | `next := NEXT; next(f, g)`                       | ""
  variadic          | `via#(g, f)`                                     | `func via#(g *Fixture, all ...*Fixture) { for _, x := range all { NEXT(x, g) } }`
}

const other_types = `type Settler interface{ Settle() }; type Other struct{}; func (Other) Off() {}`

test "a call counts for its own fixture, however each helper hands that on" (
  hops: [(Hop, Bool); 4],
) {
  var source = "func Check(f, g *Fixture) \{ f.On(); h0(f, g) }\n", is_crossed = false
  for n, (hop, crosses) in hops {
    parameters = if crosses { "g, f" } else { "f, g" }
    function = "func h{n}({parameters} *Fixture) \{ {hop.code} }\n{hop.declarations}\n"
    source.add(function.replace("NEXT", "h{n + 1}").replace("#", "{n}"))
    is_crossed = is_crossed != crosses
  }

  last = "func h{hops.size}(f, g *Fixture) \{ f.Settle(); g.Off() }"
  expected: List<Text> = if is_crossed {
    ["f: On Off", "g: Settle"]
  } else {
    ["f: On Settle", "g: Off"]
  }

  expect calls_in([source, last, other_types]) == expected
}

// What one of a constructor's returns gives, and which of its parameters that puts in the left
// field.
table Exit        | code: Str                   | left: Str {
  failure         | `Station{}`                 | "nothing"
  kept            | `s`                         | "f"
  literal         | `Station{left: f}`          | "f"
  delegated       | `holding(f)`                | "f"
  handed_back     | `same(s)`                   | "f"
  other           | `Station{left: g}`          | "g"
  delegated_other | `holding(g)`                | "g"
  new             | `Station{left: &Fixture{}}` | "new"
}

test "a field has the fixture that all its constructor's returns give it, and else no one's" (
  exits: [Exit; 3],
) {
  given = Set.of(exits.map(exit => copy exit.left).filter(left => left != "nothing")).keys()
  found = calls_in([
    `func Check(f, g *Fixture) { s := build(f, g, 0); s.left.Settle() }`,
    `func build(f, g *Fixture, n int) Station { s := Station{left: f}; _ = s`,
    "if n == 0 \{ return {exits[0].code} }; if n == 1 \{ return {exits[1].code} }; return {exits[2].code} }",
    `func holding(f *Fixture) Station { return Station{left: f} }`,
    `func same(s Station) Station { return s }`,
  ])
  owner = if given is [only] and only != "new" { copy only } else { "s.left" }
  expect found == ["{owner}: Settle"]
}

// What a package's first variable for a helper is given.
table Helper | code: Str {
  declared   | "wait"
  literal    | `func(f *Fixture) { f.Settle() }`
  method     | `(*Fixture).Settle`
}

type Count = Int where 0 <= it <= 3

test "a package's variables are read the same from another package, under any number of names" (
  helper: Helper,
  names: Count,
  is_outside: Bool,
  is_replaced: Bool,
) {
  var source = "var Wait0 = {helper.code}; var Spare = &Fixture\{}; var Std0 = Spare\n"
  for n in 0..names {
    source.add("var Wait{n + 1}, Std{n + 1} = Wait{n}, Std{n}\n")
  }

  replacing = if is_replaced {
    "func init() \{ rig.Wait{names}, rig.Std{names} = nil, nil }"
  } else {
    ""
  }

  check = "func Check(f *rig.Fixture) \{ f.On(); rig.Wait{names}(f); rig.Spare.On(); rig.Std{names}.Off() }; {replacing}"
  lines: List<Text> = [source, `func wait(f *Fixture) { f.Settle() }`]
  found = if is_outside {
    calls_in(lines, check)
  } else {
    calls_in(lines + [check.replace("rig.", "")])
  }

  // A variable that's assigned again may hold anything.
  expected: List<Text> = if is_replaced {
    ["Spare: On", "Std{names}: Off", "f: On"]
  } else {
    ["Spare: On Off", "f: On Settle"]
  }

  expect found == expected
}

test "a struct that's kept in a package's variable has its parts in another package too" {
  expect calls_in(
    [
      `var Spare = &Fixture{}; var Std = &Station{left: Spare}; func (s *Station) Wait() { s.left.Settle() }`,
    ],
    `func Check() { rig.Spare.On(); rig.Std.Wait() }`,
  ) == ["Spare: On Settle"]
}

// Each is a fixture that the check powers on, by the name that it has there.
table Item | code: Str {
  f        | "f"
  g        | "g"
  field    | "s.left"
  own      | "own"
}

// A literal of two items, A and B, and how to get B back out of it.
table Literal | type_name: Str        | items: Str       | second: Str {
  slice       | "[]*Fixture"          | "A, B"           | "[1]"
  array       | "[2]*Fixture"         | "A, B"           | "[1]"
  keyed       | "[]*Fixture"          | "2: A, B"        | "[3]"
  map         | "map[string]*Fixture" | `"a": A, "b": B` | `["b"]`
  interfaces  | "[]Settler"           | "A, B"           | "[1]"
}

// How the list L, whose type is T, is settled, and whether that's all of it or just B.
table Sweep     | code: Str                                         | is_whole: Bool {
  looped        | `for _, x := range L { x.Settle() }`              | true
  indexed       | `all := L; for i := range all { all[i].Settle() }` | true
  handed        | `waitAll(L)`                                      | true
  handed_on     | `all := L; func(inner T) { waitAll(inner) }(all)` | true
  each_handed   | `for _, x := range L { wait(x) }`                 | true
  captured      | `all := L; defer func() { waitAll(all) }()`       | true
  nested        | `for _, x := range L { for _, y := range []Settler{x} { y.Settle() } }` | true
  racked        | `all := L; r := &Rack{all}; r.wait()`             | true
  second        | `all := L; allSECOND.Settle()`                    | false
  second_handed | `waitSecond(L)`                                   | false
}

test "a call on a list's elements counts for the fixtures that its literal gave it, and no others" (
  literal: Literal,
  sweep: Sweep,
  first: Item,
  second: Item,
) {
  items = literal.items.replace("A", first.code).replace("B", second.code)
  source = """
    func Check(f, g *Fixture, s *Station) \{
      own := new(Fixture); f.On(); g.On(); s.left.On(); own.On()
      {sweep.code.replace("range L", "range (L)").replace("L", "T\{{items}}")}
    }
    type Rack struct\{ all T }; func (r *Rack) wait() \{ waitAll(r.all) }
    func waitAll(all T) \{ for _, x := range all \{ x.Settle() } }
    func waitSecond(all T) \{ allSECOND.Settle() }
    func wait(x Settler) \{ x.Settle() }
    type T = {literal.type_name}
    """
  expected = Item.all.map(item => {
    is_settled = item == second or (sweep.is_whole and item == first)
    "{item.code}: On{if is_settled { " Settle" } else { "" }}"
  })

  expect calls_in([source.replace("SECOND", literal.second), other_types]) == expected.sorted()
}

const cold = `func cold() *Fixture { f := new(Fixture); f.On(); return f }`

test "a list's elements may be a helper's results" {
  expect calls_in([
    `func Check() { all := []*Fixture{cold(), cold()}; all[1].Settle(); for _, f := range all { f.Off() } }`,
    cold,
  ]) == ["all[0]: On Off", "all[1]: On Settle Off"]
}

test "a list that's changed, cut or given itself isn't joined" {
  statements = each(
    `all := []*Fixture{f}; all[0] = g`,
    `all := []*Fixture{f}; all = append(all[:0], g)`,
    `all := []*Fixture{f, g}[1:]`,
    `var all []*Fixture; all = []*Fixture{all[0], f}`,
  )
  expect calls_in(["func Check(f, g *Fixture) \{ {statements}; f.On(); all[0].Off() }"])
    == ["all[0]: Off", "f: On"]
}

test "a list that a helper returns keeps the calls that were made through it" {
  expect calls_in([
    `func Check() { for _, f := range pair() { f.Off() } }`,
    `func pair() []*Fixture { f, g := new(Fixture), new(Fixture); all := []*Fixture{f, g}`,
    `for _, x := range all { x.On() }; return all }`,
  ]) == ["f: On Off"]
}

// What a check does with its variable f, and whether that surely gives it a new fixture. Each # is
// a method.
table Turn    | code: Str                            | is_new: Bool {
  called      | `f.#()`                              | false
  deferred    | `defer f.#()`                        | false
  helped      | `func(x *Fixture) { x.#() }(f)`      | false
  in_branch   | `if f != nil { f.#() }`              | false
  handed_back | `f = same(f); f.#()`                 | false
  fetched     | `f = s.left; f.#()`                  | false
  defaulted   | `if f == nil { f = fresh() }; f.#()` | false
  literal     | `f = &Fixture{}; f.#()`              | true
  made        | `f = fresh(); f.#()`                 | true
  redeclared  | `f, err# := open(); _ = err#; f.#()` | true
  unfollowed  | `f = maker.NewFixture(); f.#()`      | true
}

test "calls through a variable are grouped by the fixture that it surely has" (
  turns: [Turn; 6],
  is_parameter: Bool,
) {
  var check = if is_parameter { "f *Fixture) \{ f.On()" } else { ") \{ f := s.left; f.On()" }
  var declarations = "", expected: List<List<Text>> = [["On"]]
  for n, turn in turns {
    check.add("; {turn.code.replace("#", "M{n}")}")
    declarations.add("func (*Fixture) M{n}() \{}\n")
    if turn.is_new { expected.push([]) }
    expected[expected.size - 1].push("M{n}")
  }

  codebase = snippets.codebase_of([
    "func Check(s *Station, maker interface\{ NewFixture() *Fixture }, {check} }",
    `func fresh() *Fixture { return new(Fixture) }; func same(f *Fixture) *Fixture { return f }`,
    `func open() (f *Fixture, err error) { f = fresh(); return }`,
    declarations,
  ])
  found = places.find(codebase)
    .filter(place => place.function == 0 and place.object.type_name == "Fixture")
    .map(place => place.calls.map(call => copy codebase.methods[call.method]).sorted())
  expect found.sorted() == expected.map(methods => methods.sorted()).sorted()
}

test "a variable stays one object if an earlier name or a later run may see its new fixture" {
  statements = each(
    `defer func() { f.Off() }(); f = fresh(); f.On()`,
    `p := &f; f = fresh(); f.On(); (*p).Off()`,
    `for range 2 { f = fresh(); f.On() }; f.Off()`,
    `if f == nil { goto end }; f = fresh(); f.On(); end: f.Off()`,
    `f.On(); f = NewAround(f); f.Off()`,
  )
  expect calls_in([
    "func Check(f *Fixture, NewAround func(*Fixture) *Fixture) \{ {statements} }",
    `func fresh() *Fixture { return new(Fixture) }`,
  ]) == ["f: On Off"]
}

// A way to build a Nest# around X, which is a fixture or the nest below.
table Nesting | code: Str         | declaration: Str {
  literal     | `&Nest#{X}`       | ""
  copied      | `&Nest#{*X}`      | ""
  constructor | `new#(X)`         | `func new#(x *INNER) *Nest# { return &Nest#{INNER: x} }`
  assigned    | `new#(X)`         | `func new#(x *INNER) *Nest# { var n Nest#; n.INNER = x; return &n }`
  handed_back | `same(&Nest#{X})` | ""
  whole       | `new#(given)`     | `func new#(given *Fixture) *Nest# { return &Nest#{X} }`
  in_steps    | `new#(given)`     | `func new#(given *Fixture) *Nest# { x := X; n := Nest#{x}; return &n }`
}

// How Settle gets from the outermost nest TOP to the fixture, which is at PATH inside it.
table Descent | code: Str {
  spelled     | `TOPPATH.Settle()`
  promoted    | `TOP.Settle()`
  handed_down | `TOP.wait()`
  getter      | `TOP.get().Settle()`
  as_work     | `with(TOP, (*Top).wait)`
  boxed       | `func(x Settler) { x.Settle() }(TOP)`
}

test "a struct keeps its fixture inside any nest of others, however each is built" (
  depth: Depth,
  nestings: [Nesting; 8],
  descent: Descent,
  is_kept: Bool,
) {
  var source = "", built = "given", path = "", inner = "Fixture"
  for n in 0..depth {
    nesting = nestings[n]
    (waiting, getting) = if n == 0 { ("Settle()", "") } else { ("wait()", ".get()") }
    (holding, pointer) = if nesting is :copied { ("", "&") } else { ("*", "") }
    declarations = """
      type Nest# struct\{ {holding}INNER }; {nesting.declaration}
      func (n *Nest#) wait() \{ n.INNER.{waiting} }
      func (n *Nest#) get() *Fixture \{ return {if n == 0 { pointer } else { "" }}n.INNER{getting} }

      """
    source.add(declarations.replace("INNER", inner).replace("#", "{n}").replace("X", built))
    built = nesting.code.replace("#", "{n}").replace("X", built)
    (path, inner) = (".{inner}{path}", "Nest{n}")
  }

  (on_f, on_g) = (built.replace("given", "f"), built.replace("given", "g"))
  (keeping, nest) = if is_kept { ("n := {on_f}", copy "n") } else { (copy "", "({on_f})") }
  expect calls_in([
    "func Check(f, g *Fixture) \{ f.On(); g.On(); {keeping}; other := {on_g}",
    "{descent.code.replace("PATH", path).replace("TOP", nest)}; other.Off() }",
    source,
    "type Top = {inner}; func with(n *Top, work func(*Top)) \{ work(n) }",
    `func same[T any](x *T) *T { return x }`,
    other_types,
  ]) == ["f: On Settle", "g: On Off"]
}

// A value that goes into an interface, and has its methods from the fixture X. With its type's own
// Settle, that method isn't the fixture's.
table Wrapping | code: Str           | settles: Bool {
  bare         | `X`                 | true
  pointer      | `&Bench{X}`         | true
  value        | `Bench{Fixture: X}` | true
  named        | `benchX`            | true
  built        | `bench(X)`          | true
  nested       | `&Rack{Bench{X}}`   | true
  boxed        | `Shell{X}`          | true
  boxed_twice  | `&Shell{&Bench{X}}` | true
  own          | `&Quick{X}`         | false
  own_named    | `quickX`            | false
  own_inside   | `Shell{Quick{X}}`   | false
}

// How a check calls On and Settle on an interface that holds $A, and only On on one that holds $B.
table Carrier | code: Str {
  variable    | `var r, q Rig = $A, $B; r.On(); r.Settle(); q.On()`
  converted   | `Rig($A).On(); Rig($A).Settle(); Rig($B).On()`
  asserted    | `var x, y any = $A, $B; x.(Rig).On(); x.(Rig).Settle(); y.(Rig).On()`
  value       | `var r, q Rig = $A, $B; wait := r.Settle; defer wait(); r.On(); q.On()`
  captured    | `var r, q Rig = $A, $B; func() { r.On(); r.Settle(); q.On() }()`
  field       | `s, t := Cell{$A}, &Cell{rig: $B}; s.rig.On(); s.wait(); t.rig.On()`
  in_branch   | `s := new(Cell); if s.rig == nil { s.rig = $A }; on(s.rig, $B); s.wait()`
  assigned    | `s, t := new(Cell), given; s.rig = $A; t.rig = $B; on(s.rig, t.rig); s.wait()`
  attached    | `s, t := new(Cell), given; s.put($A); t.put($B); on(s.rig, t.rig); s.wait()`
  if_needed   | `s := new(Cell); s.fill($A); on(s.rig, $B); s.wait()`
  receiver    | `on($A, $B); Cell{$A}.wait()`
  constructed | `s := cell($A); on(s.rig, cell($B).rig); s.wait()`
  result      | `r := open(f); r.On(); r.Settle(); other(g).On()`
  handed_back | `r := same($A); r.On(); r.Settle(); same($B).On()`
  picked      | `r := pick($A, $B); r.On(); r.Settle(); pick($B).On()`
  generic     | `on($B, $A); waitFor($A)`
  switched    | `on($A, $B); waitIf($A)`
  variadic    | `on($A, $B); waitAll($A)`
  first       | `on($A, $B); waitFirst($A, $B)`
  cells       | `onCells(&Cell{$A}, &Cell{$B}); Cell{$A}.wait()`
  listed      | `all := []Rig{$A, $B}; for _, r := range all { r.On() }; all[0].Settle()`
  spread      | `all := []Rig{$A, $B}; on(all...); waitFirst(all...)`
  work        | `on($A, $B); with($A, func(r Rig) { r.Settle() })`
  returned    | `on($A, $B); defer waiter($A)()`
}

const carriers = """
  type Rig interface\{ On() error; Settle() }; type Cell struct\{ rig Rig }
  type Bench struct\{ *Fixture }; type Rack struct\{ Bench }; type Shell struct\{ Rig }
  type Quick struct\{ *Fixture }; func (Quick) Settle() \{}
  func bench(f *Fixture) *Bench \{ return &Bench\{f} }; func cell(r Rig) *Cell \{ return &Cell\{r} }
  func (s Cell) wait() \{ s.rig.Settle() }; func (s *Cell) put(r Rig) \{ s.rig = r }
  func same(r Rig) Rig \{ return r }; func waiter(r Rig) func() \{ return r.Settle }
  func on(all ...Rig) \{ for _, r := range all \{ r.On() } }
  func onCells(all ...*Cell) \{ for _, s := range all \{ s.rig.On() } }
  func waitAll(all ...Rig) \{ for i := range all \{ all[i].Settle() } }
  func waitFirst(all ...Rig) \{ all[0].Settle() }; func waitFor[T Rig](r T) \{ r.Settle() }
  func waitIf(x any) \{ switch r := x.(type) \{ case Rig: r.Settle() } }
  func (s *Cell) fill(r Rig) \{ if s.rig == nil \{ s.rig = r } }; func pick(all ...Rig) Rig \{ return all[0] }
  func with(r Rig, work func(Rig)) \{ work(r) }
  """

fn carried(route: Str, one: Wrapping, other: Wrapping) -> List<Text> {
  (a, b) = (one.code.replace("X", "f"), other.code.replace("X", "g"))
  code = route.replace("$A", a).replace("$B", b)
  benches = "benchX, quickX := &Bench\{X}, &Quick\{X}; _, _ = benchX, quickX"
  (for_f, for_g) = (benches.replace("X", "f"), benches.replace("X", "g"))
  calls_in([
    "func Check(f, g *Fixture, given *Cell) \{ {for_f}; {for_g}; {code} }",
    "func open(f *Fixture) Rig \{ {for_f}; return {a} }",
    "func other(g *Fixture) Rig \{ {for_g}; return {b} }",
    carriers,
  ]).filter(line => line.starts_with("f: ") or line.starts_with("g: "))
}

test "an interface's calls count for the fixture that provides them, wherever it's held" {
  (carrier, one) = (each(Carrier.all), each(Wrapping.all))
  other = each(Wrapping.bare, Wrapping.pointer, Wrapping.own)
  expect carried(carrier.code, one, other)
    == [if one.settles { "f: On Settle" } else { "f: On" }, "g: On"]
}

test "so they do where all of a list's interfaces are called at once" {
  (one, other) = (each(Wrapping.all), each(Wrapping.all))
  found = carried(`on($A, $B); waitAll($A, $B)`, one, other)
  expect found.map(line => line.ends_with(" Settle")) == [one.settles, other.settles]
}

test "a generic helper's list of benches, or a bench that embeds itself, is followed too" {
  expect calls_in([
    `func Check(all []*Bench) { waitEach(all); s := new(Shell); s.Rig = s; on(s) }`,
    `func waitEach[T Rig](all []T) { for _, r := range all { r.Settle() } }`,
    carriers,
  ]) == ["all[].Fixture: Settle", "s: On"]
}

test "a helper that asserts its interface to a bench reaches that bench's fixture" {
  expect calls_in([
    `func Check(f *Fixture) { use(&Bench{f}) }`,
    `func use(r Rig) { r.On(); r.(interface{ Off() }).Off(); r.(*Bench).Settle() }`,
    carriers,
  ]) == ["f: On Off Settle"]
}
