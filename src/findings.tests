import ./letters { Letter, SmallSupport, Tenths }
import ./places
import ./rules
import ./snippets

test "every call that any habit misses has its finding" (
  functions: List<List<Letter>>,
  support: SmallSupport,
  tenths: Tenths,
) {
  all = letters.habits_of(
    functions.map(word => letters.spell(word)),
    letters.thresholds_of(support, tenths),
  )
  missed =
    all.flat_map(habit => habit.evidence.breaking().map(site => (site.place, habit.rule.expected)))
  kept = pruning.strongest(all)
  reported = exceptions_to(kept)
    .values()
    .map(finding => (finding.site.place, kept[finding.habit].rule.expected))
  expect reported.sorted() == Set.of(missed).keys().sorted()
}

fn analysis_of(words: [Text], thresholds: Thresholds, ignored: [Name]) -> Analysis {
  analyze(letters.survey_of(words), letters.lettered_codebase(), thresholds, 3, ignored: ignored)
}

// Each finding, as its function's number and the rule that it shows.
fn Analysis.blame(self) -> List<(PlaceId, rules.Rule)> {
  @findings.map(finding => (finding.site.place, copy @habits[finding.habit].rule))
}

test "ignoring a method only trims the report, and hides no exception to another habit" (
  routine: [Letter; 4],
  others: [List<Letter>; 3],
  letter: Letter,
  support: SmallSupport,
  tenths: Tenths,
) {
  // A routine that's cut short makes habits that imply each other, and breaks them.
  words = [letters.spell(routine), letters.spell(routine), letters.spell(routine[..3])]
    + others.map(word => letters.spell(word))
  thresholds = letters.thresholds_of(support, tenths)
  (usual, trimmed) =
    (analysis_of(words, thresholds, []), analysis_of(words, thresholds, [letter.name]))
  ignored = Int(letter.name[0])

  left = usual.habits.filter(habit => not habit.rule.methods().has(ignored))
  expect trimmed.habits.first_items(left.size) == left
  for blame in usual.blame() {
    expect trimmed.blame().has(blame) == not blame.1.methods().has(ignored)
  }

  wanted =
    letters.habits_of(words, thresholds, 3).filter(habit => not habit.rule.methods().has(ignored))
  missed = wanted.flat_map(
    habit => habit.evidence.breaking().map(site => (site.place, habit.rule.expected))
  )
  expect trimmed.blame().map(((place, rule)) => (place, rule.expected)).sorted()
    == Set.of(missed).keys().sorted()

  // A habit that has come back has a finding, and none of those that are left could give any of
  // them.
  for at in left.size..trimmed.habits.size {
    habit = trimmed.habits[at]
    own = trimmed.findings.filter(finding => finding.habit == at)
    expect wanted.has(habit) and not own.is_empty()
    for rival in left.filter(rival => rival.rule.expected == habit.rule.expected) {
      expect rival.evidence.breaking().all(site => own.all(one => one.site.place != site.place))
    }
  }
}

test "a habit that an ignored one implies comes back, but only if it has an exception" {
  thresholds = Thresholds { support: 2, confidence: 0.5 }
  off_after_settle = rules.Rule { expected: letters.off, trigger: :after(letters.settle) }
  off_after_measure = rules.Rule { ..off_after_settle, trigger: :after(letters.measure) }
  leaking: List<Text> = ["mso", "mso", "ms", "ms"]
  expect analysis_of(leaking, thresholds, []).habits.all(habit => habit.rule != off_after_measure)
  expect analysis_of(leaking, thresholds, []).blame()
    == [(2, off_after_settle), (3, off_after_settle)]
  expect analysis_of(leaking, thresholds, ["s"]).blame()
    == [(2, off_after_measure), (3, off_after_measure)]
  expect analysis_of(leaking, thresholds, ["s"]).habits
      .count(habit => habit.rule == off_after_measure)
    == 1
  expect analysis_of(["mso", "mso"], thresholds, ["s"]).habits
    .all(habit => habit.rule != off_after_measure)
}

// The ways to call the method M on s.left.
table Route | code: Str {
  direct    | `s.left.M()`
  helper    | `passM(s.left)`
  nested    | `s.stepM()`
  interface | `anyM(s.left)`
  closure   | `func() { s.left.M() }()`
}

const helpers: List<Str> = [
  `func (*Fixture) M() {}`,
  `func passM(f *Fixture) { f.M() }`,
  `func (s *Station) stepM() { passM(s.left) }`,
  `func anyM(x interface{ M() }) { x.M() }`,
]

// Returns the function and the missing method of each finding about a check's fixture. A habit
// that's followed only apart from blamed helpers may not exist without them, so its findings are
// instead checked against the calls that the function makes.
fn findings_for(functions: [List<(Letter, Route)>]) -> Set<(Text, Text)> {
  var source = ""
  for at, calls in functions {
    body = calls.map(((letter, route)) => route.code.replace("M", letter.name)).join("; ")
    source.add("func check{at}(s *Station) \{ {body} }\n")
  }

  for letter in Letter.all {
    source.add(helpers.join("\n").replace("M", letter.name) + "\n")
  }

  codebase = snippets.codebase_of([source])
  survey = Survey(places.find(codebase))
  analysis = analyze(survey, codebase, Thresholds { support: 1, confidence: 0 }, 3)
  Set.of(analysis.findings.filter_map(finding => {
    habit = analysis.habits[finding.habit]
    name = codebase.functions[survey.places[finding.site.place].function].name
    if habit.type_name != "Fixture" or not name.starts_with("check") or name.ends_with(".func") {
      return none
    }

    if habit.evidence.supporting().all(site => site.apart_from is not none) {
      at = name.trim_prefix("check").to_int() else panic("a check has a number")
      calls = functions[at].map(
        ((letter, _)) => codebase.methods.find(letter.name) else panic("it's called")
      )
      made = List.filled_by(calls.size, step => rules.Call { method: calls[step], line: 1, step })
      expect habit.rule.occasions(made).any(occasion => occasion.answer is none)
      return none
    }

    some((copy name, copy codebase.methods[habit.rule.expected]))
  }))
}

fn expect_no_new_blame(functions: [List<(Letter, Route)>]) {
  inlined = functions.map(calls => calls.map(((letter, _)) => (letter, Route.direct)))
  expect findings_for(inlined).has_all(findings_for(functions))
}

test "moving calls into helpers never gets a function blamed" (
  functions: List<List<(Letter, Route)>>,
) {
  expect_no_new_blame(functions)
}

test "a blamed helper may bring a habit to light, but only a real break of it is reported" {
  expect_no_new_blame([
    [(:o, :nested), (:m, :nested)],
    [(:o, :closure), (:m, :interface), (:o, :nested)],
  ])
}
