import ./evidence { Verdict }

fn is_habit(follow: Size, broken: Size, thresholds: Thresholds) -> Bool {
  call = rules.Call { method: 0, line: 1, step: 0 }
  var verdicts = Map<Size, Verdict>()
  for place in 0..follow + broken { verdicts[place] = Verdict { follows: place < follow, call } }

  Habit.of("T", Rule { expected: 0, trigger: :after(1) }, Evidence { verdicts }, thresholds)
    is not none
}

test "a rule that's exactly at the thresholds is a habit, with no rounding" {
  expect is_habit(9, 1, Thresholds { support: 9, confidence: 0.9 })
  expect not is_habit(9, 1, Thresholds { support: 10, confidence: 0.9 })
  expect not is_habit(9, 1, Thresholds { support: 9, confidence: 0.900001 })
  expect not is_habit(2, 1, Thresholds { support: 1, confidence: 0.666667 })
  expect not is_habit(0, 0, Thresholds { support: 1, confidence: 0 })
}
