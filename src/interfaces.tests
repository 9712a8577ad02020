// Draws checks that reach their fixture through interfaces and type parameters. Each has to be
// judged just as the same code is when it's written with *Fixture.
import ./evidence { Survey }
import ./habits { Thresholds }
import ./letters { Letter }
import ./mining
import ./places
import ./rules { Rule }
import ./snippets

// The two plain checks make every combination frequent, for both types.
const declarations = """
  var bad bool
  type Rig interface\{ p(); s(); m(); o() }
  func (*Fixture) p() \{}; func (*Fixture) s() \{}; func (*Fixture) m() \{}; func (*Fixture) o() \{}
  func Plain(f *Fixture) \{ f.p(); defer f.o(); f.s(); f.m() }
  func PlainRig(f Rig) \{ f.p(); defer f.o(); f.s(); f.m() }
  """

// The functions that follow a rule, with any warning, and those that break it.
data Verdicts { supporting: List<Text>, breaking: List<Text> }

fn mined(lines: [Str], type_name: Str = "Fixture") -> Map<Rule, Verdicts> {
  codebase = snippets.with_paths([declarations, lines.join("\n")])
  survey = Survey(places.find(codebase))
  names =
    survey.places.map(place => copy codebase.functions[place.function].name.trim_suffix("Rig"))
  closers = mining.closers_in(survey, codebase, 1)
  found = mining.mine(survey, codebase, Thresholds { support: 1, confidence: 0 }, 3, closers)
  Map.of(found.filter(habit => habit.type_name == type_name), habit => {
    supporting = habit.evidence.supporting()
      .map(site => names[site.place] + (site.apart_from.map(id => "-{names[id]}") else ""))
    breaking = habit.evidence.breaking().map(site => copy names[site.place])
    (
      letters.rule_in_letters(habit.rule, codebase),
      Verdicts { supporting: supporting.sorted(), breaking: breaking.sorted() },
    )
  })
}

// How a check sees its parameter x, to call one of its methods.
table View | code: Str {
  declared | `x.#()`
  fixture  | `any(x).(*Fixture).#()`
  rig      | `any(x).(Rig).#()`
  narrowed | `any(x).(interface{ #() }).#()`
  handed   | `asRig(x).#()`
}

test "an object is judged by the habits of each of its types, whichever it's seen as first" (
  checks: [(Bool, [(Letter, View)?; 4]); 3],
) {
  var source = "func asRig(r Rig) Rig \{ return r }\n", plain = ""
  for n, (is_rig, maybe) in checks {
    (declared, asserted) = if is_rig { ("Rig", "*Fixture") } else { ("*Fixture", "Rig") }
    calls = maybe.filter_map(call => call)
    body = calls.map(((letter, view)) => view.code.replace("#", letter.name)).join("; ")
    source.add("func Check{n}(x {declared}) \{ {body}; _ = any(x).({asserted}) }\n")
    direct = calls.map(((letter, _)) => "x.{letter.name}()").join("; ")
    plain.add("func Check{n}(x *Fixture) \{ {direct} }\n")
  }

  expected = mined([plain])
  expect mined([source], "Fixture") == expected
  expect mined([source], "Rig") == expected
}

// How a helper calls # on the fixtures in x, whose type is written with E for theirs.
table Container | type_name: Str | code: Str {
  slice         | "[]E"          | `for _, r := range x { r.#() }`
  first         | "[]E"          | `x[0].#()`
  map           | "map[string]E" | `x["a"].#()`
  grid          | "[][2]E"       | `for i := range x { x[i][1].#() }`
  box           | "*Box[E]"      | `x.item.#()`
  boxes         | "[]Box[E]"     | `for _, b := range x { b.item.#() }`
}

// The checks make no call of their own that would show the type.
test "what's in a list or a struct keeps its caller's type in a generic helper" (
  container: Container,
  checks: [[Letter?; 4]; 3],
) {
  var generic = "", common = "type Box[T any] struct\{ item T; next *Box[T] }\n"
  concrete = container.type_name.replace("E", "*Fixture")
  for letter in Letter.all {
    (name, body) = (letter.name, container.code.replace("#", letter.name))
    parameter = container.type_name.replace("E", "T")
    generic.add("func do{name}[T interface\{ {name}() }](x {parameter}) \{ {body} }\n")
  }

  for n, check in checks {
    calls = check.filter_map(letter => letter).map(letter => "do{letter.name}(x)")
    common.add("func Check{n}(x {concrete}) \{ {calls.join("; ")} }\n")
  }

  // No helper's constraint has two methods, so it's the checks that answer for each rule.
  for rule, found in mined([generic, common]) {
    for n, check in checks {
      word = letters.spell(check.filter_map(letter => letter))
      expect found.breaking.has("Check{n}") == (letters.follows(rule, word.bytes) == false)
      expect found.supporting.has("Check{n}") == (letters.follows(rule, word.bytes) == true)
    }
  }
}
