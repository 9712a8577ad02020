// Mines a codebase's habits, and turns their exceptions into findings.
import ./closers { Closers }
import ./evidence { Site, Survey }
import ./go_source { Codebase }
import ./habits { Habit, Thresholds }
import ./ignoring { Name }
import ./mining
import ./pruning
import ./rules { Method, PlaceId }

// `habit` is a position in the list of habits.
pub data Finding { habit: Size, site: Site }

pub spec fn Finding.is_exception_in(self, all: [Habit]) -> Bool {
  @habit < all.size and all[@habit].evidence.is_broken_at(@site.place)
}

pub data Analysis { habits: List<Habit>, findings: List<Finding> }

// Each place that breaks the habit has a finding, for want of the same call.
pub spec fn Analysis.reports(self, habit: Habit) -> Bool {
  every place, verdict in habit.evidence.verdicts {
    verdict.follows or any finding in @findings {
      finding.site.place == place
        and @habits.get(finding.habit)?.rule.expected == habit.rule.expected
    }
  }
}

pub fn analyze(
  survey: Survey,
  codebase: Codebase,
  thresholds: Thresholds,
  max_calls: mining.RuleSize,
  closers: Closers = Closers(),
  ignored: [Name] = [],
) -> Analysis {
  claim every habit in result.habits { thresholds.are_met_by(habit.evidence) }
  claim every habit in result.habits { habit.evidence.warns_of_blamed_helpers(survey.places) }
  claim every habit in result.habits { habit.evidence.warns_only_of_blamed() }
  claim every finding in result.findings { finding.is_exception_in(result.habits) }
  claim every habit in result.habits { not ignoring.is_named_in(habit, ignored, codebase) }

  // Mining knows nothing of what's ignored, so that can't change a habit's places.
  spec mined = mining.mine(survey, codebase, thresholds, max_calls, closers)
  claim every habit in result.habits { is_among(habit, mined) }
  claim every habit in pruning.strongest(mined) {
    ignoring.is_named_in(habit, ignored, codebase) or is_among(habit, result.habits)
  }

  claim every habit in mined {
    ignoring.is_named_in(habit, ignored, codebase) or result.reports(habit)
  }

  var all = mining.mine(survey, codebase, thresholds, max_calls, closers)
  var kept = pruning.strongest(all)
  if not kept.any(habit => ignoring.hides(habit, ignored, codebase)) {
    return Analysis.of(kept, [])
  }

  // An ignored habit may have been the reason to drop another, whose exceptions mustn't go with it.
  kept.retain(habit => not ignoring.hides(habit, ignored, codebase))
  all.retain(habit => not ignoring.hides(habit, ignored, codebase))
  prove every habit in mined {
    ignoring.is_named_in(habit, ignored, codebase) or is_among(habit, all)
  }

  spares = pruning.strongest(all)
  prove every habit in mined {
    ignoring.is_named_in(habit, ignored, codebase)
      or any spare in spares { pruning.reports_all_of(spare, habit) }
  }

  Analysis.of(kept, spares)
}

spec fn is_among(habit: Habit, all: [Habit]) -> Bool {
  any other in all { identical(habit, other) }
}

// A spare habit is added only to give a finding that none of the kept ones can.
fn Analysis.of(take kept: List<Habit>, spares: [Habit]) -> Analysis {
  claim every habit in old kept { is_among(habit, result.habits) }
  claim every habit in result.habits { is_among(habit, old kept) or is_among(habit, spares) }
  claim every finding in result.findings { finding.is_exception_in(result.habits) }
  claim every habit in old kept { result.reports(habit) }
  claim every habit in spares { result.reports(habit) }

  var found = exceptions_to(kept), added = Map<Size, Size>()
  for key, finding in exceptions_to(spares) {
    invariant every at, habit in old kept { at < kept.size and identical(kept[at], habit) }
    invariant every spare, at in added {
      spare < spares.size and at < kept.size and identical(kept[at], spares[spare])
    }

    invariant every known, one in found {
      one.is_exception_in(kept) and known == (one.site.place, kept[one.habit].rule.expected)
    }

    if found.has(key) { continue }
    if not added.has(finding.habit) {
      added[finding.habit] = kept.size
      kept.push(spares[finding.habit])
    }

    found[key] = Finding { habit: added[finding.habit], site: finding.site }
  }

  prove every habit in old kept { has_key_for_each_exception(found, habit) }
  prove every habit in spares { has_key_for_each_exception(found, habit) }
  analysis = Analysis { habits: kept, findings: found.values() }
  prove every known, _ in found {
    any one in analysis.findings {
      one.site.place == known.0 and analysis.habits.get(one.habit)?.rule.expected == known.1
    }
  }

  analysis
}

spec fn has_key_for_each_exception(found: Map<(PlaceId, Method), Finding>, habit: Habit) -> Bool {
  every place, verdict in habit.evidence.verdicts {
    verdict.follows or found.has((place, habit.rule.expected))
  }
}

// One missing call often breaks several habits. It's reported once, by the most telling of them.
fn exceptions_to(all: [Habit]) -> Map<(PlaceId, Method), Finding> {
  claim every _, finding in result { finding.is_exception_in(all) }
  claim every key, finding in result {
    key == (finding.site.place, all[finding.habit].rule.expected)
  }

  claim every habit in all {
    every place, verdict in habit.evidence.verdicts {
      verdict.follows or result.has((place, habit.rule.expected))
    }
  }

  var best = Map<(PlaceId, Method), Finding>()
  for at, habit in all {
    for site in habit.evidence.breaking() {
      key = (site.place, habit.rule.expected)
      if best.get(key) is some(rival) and weight(all[rival.habit]) >= weight(habit) { continue }
      best[key] = Finding { habit: at, site }
    }
  }

  best
}

// A rule that says where the call goes is the most helpful, and then one that more places follow.
fn weight(habit: Habit) -> (Bool, Int, Bool) {
  trigger = habit.rule.trigger
  (trigger is not :together(_), habit.evidence.support(), trigger is :between(_, _))
}
