// Turns the habits' exceptions into findings.
import ./evidence { Site }
import ./habits { Habit }
import ./rules { Method, PlaceId }

// `habit` is a position in the list of habits.
pub data Finding { habit: Size, site: Site }

pub spec fn Finding.is_exception_in(self, all: [Habit]) -> Bool {
  @habit < all.size and all[@habit].evidence.is_broken_at(@site.place)
}

// One missing call often breaks several habits. It's reported once, by the most telling of them.
pub fn of(all: [Habit]) -> List<Finding> {
  claim every finding in result { finding.is_exception_in(all) }

  var best = Map<(PlaceId, Method), Finding>()
  for at, habit in all {
    invariant every _, finding in best { finding.is_exception_in(all) }

    for site in habit.evidence.breaking() {
      invariant every _, finding in best { finding.is_exception_in(all) }

      key = (site.place, habit.rule.expected)
      if best.get(key) is some(rival) and weight(all[rival.habit]) >= weight(habit) { continue }
      best[key] = Finding { habit: at, site }
    }
  }

  best.values()
}

// A rule that says where the call goes is the most helpful, and then one that more places follow.
fn weight(habit: Habit) -> (Bool, Int, Bool) {
  trigger = habit.rule.trigger
  (trigger is not :together(_), habit.evidence.support(), trigger is :between(_, _))
}
