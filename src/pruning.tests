import ./habits { Thresholds }
import ./letters { Letter, SmallSupport, Tenths, measure, off, power, settle }

fn kept_rules(words: List<Text>) -> Set<Rule> {
  all = letters.habits_of(words, Thresholds { support: 2, confidence: 0.6 })
  Set.of(strongest(all).map(habit => copy habit.rule))
}

// The two-call rules stay because nothing else would catch "sm", "m", "p" and "ps".
test "the sixteen habits of a three-call routine come down to five" {
  expect kept_rules(["psm", "psm"]) == Set.of([
    Rule { expected: power, trigger: :before(settle) },
    Rule { expected: power, trigger: :before(measure) },
    Rule { expected: settle, trigger: :after(power) },
    Rule { expected: settle, trigger: :between(power, measure) },
    Rule { expected: measure, trigger: :after(settle) },
  ])
}

test "a combination with a needless trigger is dropped" {
  kept = kept_rules(["po", "op", "mpo", "opm"])
  expect kept.has(Rule { expected: off, trigger: :together([power]) })
  expect not kept.has(Rule { expected: off, trigger: :together([measure, power]) })
}

test "a weaker rule stays if it alone has an exception" {
  expect kept_rules(["psm", "psm", "m"]).has(Rule { expected: settle, trigger: :before(measure) })
}

fn breaks_any(found: [Habit], word: Str) -> Bool {
  calls = letters.calls_of(word)
  found.any(habit => habit.rule.occasions(calls).any(occasion => occasion.answer is none))
}

// Every word that has no letter twice.
fn new_functions(start: Str) -> List<Text> {
  unused = Letter.all.filter(letter => not start.contains(letter.name))
  unused.flat_map(letter => new_functions("{start}{letter.name}")) + [copy start]
}

test "the kept rules imply the dropped ones, even for a function that's written later" (
  functions: List<List<Letter>>,
  support: SmallSupport,
  tenths: Tenths,
) {
  all = letters.habits_of(
    functions.map(word => letters.spell(word)),
    letters.thresholds_of(support, tenths),
  )
  kept = strongest(all)
  for word in new_functions("") { expect breaks_any(kept, word) == breaks_any(all, word) }
}
