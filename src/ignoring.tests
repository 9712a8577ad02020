import ./habits { Thresholds }
import ./letters

test "a name is a method's own, or is that after the whole name of its type" {
  (name, is_hidden): (Name, Bool) = each(
    ("p", true),
    ("m", true),
    ("Fixture.p", true),
    ("Fixture.m", true),
    ("s", false),
    ("P", false),
    ("fixture.p", false),
    ("Fixture", false),
    ("Fixturep", false),
    ("ture.p", false),
    ("rig.Fixture.p", false),
    ("Meter.p", false),
  )
  found = letters.habits_of(["pm"], Thresholds { support: 1, confidence: 1 })
  expect found.size == 4
  for habit in found {
    expect hides(habit, ["o", name], letters.lettered_codebase()) == is_hidden
  }
}
