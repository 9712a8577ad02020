import ./letters { Letter, SmallSupport, Tenths, every_rule, follows }
import ./snippets
import ./places

test "the habits and their places are those of trying every rule on every function" (
  functions: List<List<Letter>>,
  support: SmallSupport,
  tenths: Tenths,
) {
  words = functions.map(word => letters.spell(word))
  found = letters.habits_of(words, letters.thresholds_of(support, tenths))
  var expected_count = 0
  for rule in every_rule() {
    var good = List<PlaceId>(), bad = List<PlaceId>()
    for place, word in words {
      if follows(rule, word.bytes) == true { good.push(place) }
      if follows(rule, word.bytes) == false { bad.push(place) }
    }

    if good.size < support or good.size * 10 < tenths * (good.size + bad.size) { continue }
    expected_count += 1
    habit = found.first_where(habit => habit.rule == rule) else panic("a habit wasn't found")
    expect habit.evidence.supporting().map(site => site.place) == good
    expect habit.evidence.breaking().map(site => site.place) == bad
  }

  expect found.size == expected_count
}

test "no rule has more calls than the user allows" {
  max_calls = each(2..5)
  found = letters.habits_of(["psmo"], Thresholds { support: 1, confidence: 1 }, max_calls)
  expect found.map(habit => habit.rule.methods().size).max() == max_calls
}

// The names of the methods that the habits of a snippet expect.
fn expected_in(lines: [Str]) -> Text {
  codebase = snippets.codebase_of(lines)
  found = mine(Survey(places.find(codebase)), codebase, Thresholds { support: 1, confidence: 1 }, 3)
  Set.of(found.map(habit => copy codebase.methods[habit.rule.expected])).keys().sorted().join(" ")
}

test "no habit is learned about an object's plumbing" {
  expect expected_in([
    `func a(f *Fixture) { f.On(); f.Zero() }`,
    `func (f *Fixture) Zero() { f.send() }`,
    `func (f *Fixture) send() {}`,
  ]) == "On Zero"
}

test "a call that a method always makes itself isn't a habit" {
  expect expected_in([
    `func a(f, g *Fixture) { f.Start(); g.On() }`,
    `func (f *Fixture) Start() { f.On() }`,
  ]) == ""
}

test "no habit is learned from calls that only recursion brings together" {
  expect expected_in([
    `func a(f *Fixture) { f.On(); b(f) }`,
    `func b(f *Fixture) { f.Off(); a(f) }`,
  ]) == ""
}
