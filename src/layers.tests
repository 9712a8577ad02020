// Draws checks that reach their fixture through layers of methods, each of which hands a call down
// to the struct that it holds.
import ./evidence { Survey }
import ./letters { Letter, follows }
import ./mining
import ./places
import ./rules { Rule }
import ./snippets

// A fixture is followed eight fields down.
type Depth = Int where 1 <= it <= 8
type Checks = [[Letter?; 5]; 4]

fn word_of(check: [Letter?]) -> Text { letters.spell(check.filter_map(letter => letter)) }

// Layer0 holds the fixture. Its method dop calls the fixture's p, and so on.
fn source_of(checks: Checks, depth: Depth) -> Text {
  var source = Letter.all.map(letter => "func (*Fixture) {letter.name}() \{}\n").join("")
  for n in 0..depth {
    (inner, prefix) = if n == 0 { (copy "Fixture", "") } else { ("Layer{n - 1}", "do") }
    source.add("type Layer{n} struct\{ inner *{inner} }\n")
    for letter in Letter.all {
      source.add("func (l *Layer{n}) do{letter.name}() \{ l.inner.{prefix}{letter.name}() }\n")
    }
  }

  for n, check in checks {
    calls = check.filter_map(letter => letter).map(letter => "l.do{letter.name}()")
    source.add("func Check{n}(l *Layer{depth - 1}) \{ {calls.join("; ")} }\n")
  }

  source
}

// The functions that follow a rule, and those that break it.
data Verdicts { supporting: List<Text>, breaking: List<Text> }

// The habits of fixtures, with the model's letters for the methods.
fn mined(lines: [Str], support: letters.SmallSupport) -> Map<Rule, Verdicts> {
  codebase = snippets.codebase_of(lines)
  survey = Survey(places.find(codebase))
  names = survey.places.map(place => copy codebase.functions[place.function].name)
  found = mining.mine(survey, codebase, letters.thresholds_of(support, 0), 3)
  Map.of(
    found.filter(habit => habit.type_name == "Fixture"),
    habit => (
      letters.rule_in_letters(habit.rule, codebase),
      Verdicts {
        supporting: habit.evidence.supporting().map(site => copy names[site.place]).sorted(),
        breaking: habit.evidence.breaking().map(site => copy names[site.place]).sorted(),
      },
    ),
  )
}

// This makes every combination frequent.
const plain = `func Plain(f *Fixture) { f.p(); f.s(); f.m(); f.o() }`

test "a check supports or breaks a habit just as it would with one layer" (
  checks: Checks,
  depth: Depth,
) {
  expect mined([source_of(checks, depth), plain], 1) == mined([source_of(checks, 1), plain], 1)
}

// This asks nothing of who is counted, so it doesn't share that rule's mistakes.
test "a bad run is reported, and a good one isn't blamed, through any number of layers" (
  checks: Checks,
  depth: Depth,
) {
  for rule, found in mined([source_of(checks, depth), plain], 1) {
    is_layer_blamed = found.breaking.any(name => name.starts_with("Layer"))
    for n, check in checks {
      is_bad = follows(rule, word_of(check).bytes) == false
      if found.breaking.has("Check{n}") { expect is_bad } else if is_bad { expect is_layer_blamed }
    }
  }
}

test "checks that are over two layers above their fixture make no habit of it" (
  checks: Checks,
  depth: Depth,
) {
  if depth > 2 { expect mined([source_of(checks, depth)], 1).is_empty() }
}
