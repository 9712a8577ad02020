// Mines a codebase's habits, and turns their exceptions into findings.
import ./closers { Closers }
import ./evidence { Site, Survey }
import ./go_source { Codebase }
import ./habits { Habit, Thresholds }
import ./mining
import ./pruning
import ./rules { Method, PlaceId }

// `habit` is a position in the list of habits.
pub data Finding { habit: Size, site: Site }

pub spec fn Finding.is_exception_in(self, all: [Habit]) -> Bool {
  @habit < all.size and all[@habit].evidence.is_broken_at(@site.place)
}

pub data Analysis { habits: List<Habit>, findings: List<Finding> }

// Each place that breaks the habit has a finding, for want of the same call.
pub spec fn Analysis.reports(self, habit: Habit) -> Bool {
  every place, verdict in habit.evidence.verdicts {
    verdict.follows or any finding in @findings {
      finding.site.place == place
        and @habits.get(finding.habit)?.rule.expected == habit.rule.expected
    }
  }
}

pub fn analyze(
  survey: Survey,
  codebase: Codebase,
  thresholds: Thresholds,
  max_calls: mining.RuleSize,
  closers: Closers = Closers(),
) -> Analysis {
  claim every habit in result.habits { thresholds.are_met_by(habit.evidence) }
  claim every habit in result.habits { habit.evidence.warns_of_blamed_helpers(survey.places) }
  claim every habit in result.habits { habit.evidence.warns_only_of_blamed() }
  claim every finding in result.findings { finding.is_exception_in(result.habits) }
  claim every habit in mining.mine(survey, codebase, thresholds, max_calls, closers) {
    result.reports(habit)
  }

  Analysis.of(pruning.strongest(mining.mine(survey, codebase, thresholds, max_calls, closers)))
}

fn Analysis.of(take kept: List<Habit>) -> Analysis {
  claim identical(result.habits, old kept)
  claim every finding in result.findings { finding.is_exception_in(result.habits) }
  claim every habit in result.habits { result.reports(habit) }

  findings = exceptions_to(kept).values()
  Analysis { habits: kept, findings }
}

// One missing call often breaks several habits. It's reported once, by the most telling of them.
fn exceptions_to(all: [Habit]) -> Map<(PlaceId, Method), Finding> {
  claim every _, finding in result { finding.is_exception_in(all) }
  claim every key, finding in result {
    key == (finding.site.place, all[finding.habit].rule.expected)
  }

  claim every habit in all {
    every place, verdict in habit.evidence.verdicts {
      verdict.follows or result.has((place, habit.rule.expected))
    }
  }

  var best = Map<(PlaceId, Method), Finding>()
  for at, habit in all {
    for site in habit.evidence.breaking() {
      key = (site.place, habit.rule.expected)
      if best.get(key) is some(rival) and weight(all[rival.habit]) >= weight(habit) { continue }
      best[key] = Finding { habit: at, site }
    }
  }

  best
}

// A rule that says where the call goes is the most helpful, and then one that more places follow.
fn weight(habit: Habit) -> (Bool, Int, Bool) {
  trigger = habit.rule.trigger
  (trigger is not :together(_), habit.evidence.support(), trigger is :between(_, _))
}
