import ./letters { calls_of, measure, off, power, settle }

fn answers(rule: Rule, word: Str) -> List<Size?> {
  rule.occasions(calls_of(word)).map(occasion => occasion.answer)
}

test "a combination applies once all its triggers are called, in any order" {
  rule = Rule { expected: settle, trigger: :together([power, measure]) }
  expect answers(rule, "mps") == [2, 2]
  expect answers(rule, "pm") == [none, none]
  expect answers(rule, "ps").is_empty()
  expect answers(rule, "").is_empty()
}

test "each trigger needs an earlier call" {
  rule = Rule { expected: power, trigger: :before(measure) }
  expect answers(rule, "pmm") == [0, 0]
  expect answers(rule, "mpm") == [none, 1]
}

test "each trigger needs a later call" {
  rule = Rule { expected: off, trigger: :after(power) }
  expect answers(rule, "ppo") == [2, 2]
  expect answers(rule, "pop") == [1, none]
}

test "a fixture has to settle again after it's powered again" {
  rule = Rule { expected: settle, trigger: :between(power, measure) }
  expect answers(rule, "psmm") == [1, 1]
  expect answers(rule, "psmopm") == [1, none]
  expect answers(rule, "spms") == [none]
  expect answers(rule, "mp").is_empty()
}

test "a gap inside one helper isn't its caller's" {
  rule = Rule { expected: settle, trigger: :between(power, measure) }
  expect rule.occasions(calls_of("pm").map(call => Call { ..call, step: 0 })).is_empty()
}
