// Draws checks that reach their fixture through interfaces and type parameters. Each has to be
// judged just as the same code is when it's written with *Fixture.
import ./evidence { Survey }
import ./habits { Thresholds }
import ./letters { Letter }
import ./mining
import ./places
import ./rules { Rule }
import ./snippets

// The two plain checks make every combination frequent, for both types.
const declarations = """
  var bad bool
  type Rig interface\{ p(); s(); m(); o() }
  func (*Fixture) p() \{}; func (*Fixture) s() \{}; func (*Fixture) m() \{}; func (*Fixture) o() \{}
  func Plain(f *Fixture) \{ f.p(); defer f.o(); f.s(); f.m() }
  func PlainRig(f Rig) \{ f.p(); defer f.o(); f.s(); f.m() }
  """

// The functions that follow a rule, with any warning, and those that break it.
data Verdicts { supporting: List<Text>, breaking: List<Text> }

fn mined(lines: [Str], type_name: Str = "Fixture") -> Map<Rule, Verdicts> {
  codebase = snippets.with_paths([declarations, lines.join("\n")])
  survey = Survey(places.find(codebase))
  names =
    survey.places.map(place => copy codebase.functions[place.function].name.trim_suffix("Rig"))
  closers = mining.closers_in(survey, codebase, 1)
  found = mining.mine(survey, codebase, Thresholds { support: 1, confidence: 0 }, 3, closers)
  Map.of(found.filter(habit => habit.type_name == type_name), habit => {
    supporting = habit.evidence.supporting()
      .map(site => names[site.place] + (site.apart_from.map(id => "-{names[id]}") else ""))
    breaking = habit.evidence.breaking().map(site => copy names[site.place])
    (
      letters.rule_in_letters(habit.rule, codebase),
      Verdicts { supporting: supporting.sorted(), breaking: breaking.sorted() },
    )
  })
}

// How a check sees its parameter x, to call one of its methods.
table View | code: Str {
  declared | `x.#()`
  fixture  | `any(x).(*Fixture).#()`
  rig      | `any(x).(Rig).#()`
  narrowed | `any(x).(interface{ #() }).#()`
  handed   | `asRig(x).#()`
}

test "an object is judged by the habits of each of its types, whichever it's seen as first" (
  checks: [(Bool, [(Letter, View)?; 4]); 3],
) {
  var source = "func asRig(r Rig) Rig \{ return r }\n", plain = ""
  for n, (is_rig, maybe) in checks {
    (declared, asserted) = if is_rig { ("Rig", "*Fixture") } else { ("*Fixture", "Rig") }
    calls = maybe.filter_map(call => call)
    body = calls.map(((letter, view)) => view.code.replace("#", letter.name)).join("; ")
    source.add("func Check{n}(x {declared}) \{ {body}; _ = any(x).({asserted}) }\n")
    direct = calls.map(((letter, _)) => "x.{letter.name}()").join("; ")
    plain.add("func Check{n}(x *Fixture) \{ {direct} }\n")
  }

  expected = mined([plain])
  expect mined([source], "Fixture") == expected
  expect mined([source], "Rig") == expected
}

// How a helper calls # on the fixtures in x, whose type is written with E for theirs.
table Container | type_name: Str | code: Str {
  slice         | "[]E"          | `for _, r := range x { r.#() }`
  first         | "[]E"          | `x[0].#()`
  map           | "map[string]E" | `x["a"].#()`
  grid          | "[][2]E"       | `for i := range x { x[i][1].#() }`
  box           | "*Box[E]"      | `x.item.#()`
  boxes         | "[]Box[E]"     | `for _, b := range x { b.item.#() }`
}

// The checks make no call of their own that would show the type.
test "what's in a list or a struct keeps its caller's type in a generic helper" (
  container: Container,
  checks: [[Letter?; 4]; 3],
) {
  var generic = "", common = "type Box[T any] struct\{ item T; next *Box[T] }\n"
  concrete = container.type_name.replace("E", "*Fixture")
  for letter in Letter.all {
    (name, body) = (letter.name, container.code.replace("#", letter.name))
    parameter = container.type_name.replace("E", "T")
    generic.add("func do{name}[T interface\{ {name}() }](x {parameter}) \{ {body} }\n")
  }

  for n, check in checks {
    calls = check.filter_map(letter => letter).map(letter => "do{letter.name}(x)")
    common.add("func Check{n}(x {concrete}) \{ {calls.join("; ")} }\n")
  }

  // No helper's constraint has two methods, so it's the checks that answer for each rule.
  for rule, found in mined([generic, common]) {
    for n, check in checks {
      word = letters.spell(check.filter_map(letter => letter))
      expect found.breaking.has("Check{n}") == (letters.follows(rule, word.bytes) == false)
      expect found.supporting.has("Check{n}") == (letters.follows(rule, word.bytes) == true)
    }
  }
}

// How a function takes its fixture, and how a caller passes x for that.
table Taking | header: Str             | argument: Str {
  pointer    | "(x *Fixture)"          | "any(x).(*Fixture)"
  rig        | "(x Rig)"               | "x"
  generic    | "[T Rig](x T)"          | "x"
  spelled    | "(x interface\{ Rig })" | "x"
}

type Ahead = Int where 1 <= it <= 3

// A helper is one of the next few functions.
type Act = call(Letter) | deferred(Letter) | maybe(Letter) | leaves | helper(Ahead)
type Program = [(Taking, [Act; 5]); 4]

// A function that nothing calls takes a *Fixture, so that every other is passed one.
fn source_of(program: Program, is_plain: Bool) -> Text {
  var source = "", is_called = List.filled(program.size + 3, false)
  takings = program.map(((taking, _)) => if is_plain { Taking.pointer } else { taking })
  for n, (_, acts) in program {
    var body = ""
    for act in acts {
      match act {
        :call(letter) => body.add("x.{letter.name}(); ")
        :deferred(letter) => body.add("defer x.{letter.name}(); ")
        :maybe(letter) => body.add("if bad \{ x.{letter.name}() }; ")
        :leaves => body.add("if bad \{ return }; ")
        :helper(ahead) => if takings.get(n + ahead) is some(taking) {
          is_called[n + ahead] = true
          body.add("F{n + ahead}({taking.argument}); ")
        }
      }
    }

    taking = if is_called[n] { takings[n] } else { :pointer }
    source.add("func F{n}{taking.header} \{ {body}}\n")
  }

  source
}

test "a helper is blamed, excused and counted the same whichever way it takes its fixture" (
  program: Program,
) {
  expect mined([source_of(program, is_plain: false)]) == mined([source_of(program, is_plain: true)])
}

// The helpers that take an interface are also run on another type, amid all that they could
// lack.
test "what's done to another type excuses no helper for what it does to a fixture" (
  program: Program,
) {
  source = source_of(program, is_plain: false)
  all = "x.p(); x.s(); x.m(); x.o()"
  var others = "type Other struct\{}\n"
  for letter in Letter.all { others.add("func (Other) {letter.name}() \{}\n") }
  for n in 0..program.size {
    if not source.contains("func F{n}(x *Fixture)") {
      others.add("func Mends{n}(x Other) \{ {all}; F{n}(x); {all} }\n")
    }
  }

  expect mined([source, others]) == mined([source_of(program, is_plain: true)])
}

// Where a check gets a fixture that it has no variable of that type for, and gives it to H.
table Origin | code: Str                                       | declaration: Str {
  literal    | `H(&Fixture{})`                                 | ""
  outside    | `H(maker.New())`                                | ""
  variable   | `var r T = &Fixture{}; H(r)`                    | ""
  called     | `var r T = &Fixture{}; r.p(); H(r)`             | ""
  assigned   | `var r T = fresh(); H(r)`                       | `func fresh() *Fixture { return new(Fixture) }`
  result     | `H(open())`                                     | `func open() T { return new(Fixture) }`
  named      | `r := open(); H(r); r.o()`                      | `func open() (r T) { r = new(Fixture); return }`
  field      | `s := Rack{&Fixture{}}; H(s.rig)`               | ""
  set        | `s := new(Rack); s.rig = new(Fixture); s.run()` | `func (s *Rack) run() { H(s.rig) }`
  attached   | `s := new(Rack); s.put(new(Fixture)); H(s.rig)` | `func (s *Rack) put(r T) { s.rig = r }`
  built      | `H(rack().rig)`                                 | `func rack() *Rack { f := new(Fixture); return &Rack{f} }`
  receiver   | `Rack{&Fixture{}}.run()`                        | `func (s Rack) run() { H(s.rig) }`
  variadic   | `all(&Fixture{})`                               | `func all(rigs ...T) { for _, r := range rigs { H(r) } }`
  listed     | `all([]*Fixture{{}})`                           | `func all[E T](rigs []E) { H(rigs[0]) }`
  wrapped    | `with(&Fixture{}, H)`                           | `func with(r T, work func(T)) { r.p(); work(r) }`
  made       | `with(H)`                                       | `func with(work func(T)) { work(&Fixture{}) }`
}

test "that's so however the fixture gets into the interface" (word: [Letter?; 4]) {
  origin = each(Origin.all)
  calls = word.filter_map(letter => letter).map(letter => "x.{letter.name}()")
  source = """
    func H(x T) \{ {calls.join("; ")} }; type Rack struct\{ rig T }
    func Check(maker interface\{ New() *Fixture }) \{ {origin.code} }
    {origin.declaration}
    """
  plain = source.replace("[E T](rigs []E)", "(rigs []T)")
  expect mined([source, "type T = Rig"]) == mined([plain, "type T = *Fixture"])
}

test "an argument that has no variable doesn't excuse its helper" {
  rule = Rule { expected: letters.settle, trigger: :before(letters.measure) }
  found = mined([`func H(x Rig) { x.m(); x.s(); x.m() }`, `func Check() { H(&Fixture{}) }`])
  expect found[rule].breaking == ["H"]
}

// A way for r to be either A or B, which the source doesn't settle.
table Choice | code: Str                                      | declaration: Str {
  branch     | `var r Rig = A; if bad { r = B }`              | ""
  result     | `r := pick(f)`                                 | `func pick(f *Fixture) Rig { if bad { return B }; return A }`
  literal    | `for _, r := range []Rig{A, &Other{}} { USE }` | ""
  appended   | `var all []Rig; all = append(all, B, A); for _, r := range all[1:] { USE }` | ""
  stored     | `all := map[int]Rig{}; all[1] = A; for i := range all { r := all[i]; USE }` | ""
}

const other = `type Other struct{}; func (Other) p() {}; func (Other) s() {}; func (Other) m() {}; func (Other) o() {}`

// Names those that are blamed for leaving a fixture on, beside a helper H that does so.
fn leaks_after(choice: Choice, fixture: Str, use: Str) -> List<Text> {
  code = if choice.code.contains("USE") {
    choice.code.replace("USE", use)
  } else {
    "{choice.code}; {use}"
  }

  source = "func Check(f *Fixture) \{ {code} }; {choice.declaration}"
  found = mined([
    source.replace("A", fixture).replace("B", "Other\{}"),
    `func H(x Rig) { x.p(); x.s(); x.m() }`,
    other,
  ])
  found[Rule { expected: letters.off, trigger: :after(letters.measure) }].breaking
}

test "a leak is reported where an interface may hold a fixture or something else" {
  choice = each(Choice.all)
  expect leaks_after(choice, each("&Fixture\{}", "f"), "H(r)") == ["H"]
  expect leaks_after(choice, each("&Fixture\{}", "f"), "H(r); r.o()") == []
  expect leaks_after(choice, "&Fixture\{}", "r.p(); r.s(); r.m()") == ["Check"]
  expect leaks_after(choice, "&Other\{}", "H(r); r.m()") == []

  // Its other name may have the call.
  expect leaks_after(choice, "f", "defer f.o(); r.p(); r.s(); r.m()") == []
}
