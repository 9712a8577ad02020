// A habit is a rule with enough evidence. Only this module can make one.
import ./evidence { Evidence }
import ./rules { Rule }

pub type Support = Int where it >= 1, "must be at least 1"
pub type Fraction = Decimal(6)
pub type Confidence = Fraction where 0 <= it <= 1, "must be from 0 to 1"

pub data Thresholds { support: Support, confidence: Confidence }

const certainty: Fraction = 1

// Support is the number of places that follow a rule, and confidence is their share of the places
// that it applies to.
pub spec fn Thresholds.are_met_by(self, evidence: Evidence) -> Bool {
  evidence.support() >= @support
    and evidence.support() * 1_000_000
      >= @confidence.units * (evidence.support() + evidence.breaks())
}

pub fn Thresholds.allow(self, support: Size, breaks: Size) -> Bool {
  support >= @support and certainty * support >= @confidence * (support + breaks)
}

pub type Habit {
  pub readonly type_name: Text,
  pub readonly rule: Rule,
  pub readonly evidence: Evidence,

  // It meets the thresholds only with every path forgiven in a place where some path follows it.
  pub readonly is_on_some_path: Bool,
}

pub fn Habit.of(
  type_name: Str,
  rule: Rule,
  take evidence: Evidence,
  thresholds: Thresholds,
  is_on_some_path: Bool = false,
) -> Habit? {
  claim (result is not none) == thresholds.are_met_by(old evidence)
  claim if result is some(habit) { thresholds.are_met_by(habit.evidence) }
  claim if result is some(habit) {
    habit.rule == rule and identical(habit.evidence, old evidence)
  }

  // Nobody is blamed for breaking a rule that nobody follows.
  claim if result is some(habit) { habit.evidence.support() > 0 }

  if not thresholds.allow(evidence.support(), evidence.breaks()) { return none }
  Habit { type_name, rule, evidence, is_on_some_path }
}
