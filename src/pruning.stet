// Drops the habits that stronger ones imply.
import graph
import ./habits { Habit }
import ./rules { Method, Rule, Trigger }

// Every exception to `weak` is an exception to `strong`, for want of the same call.
pub spec fn reports_all_of(strong: Habit, weak: Habit) -> Bool {
  strong.rule.expected == weak.rule.expected and every place, verdict in weak.evidence.verdicts {
    verdict.follows or strong.evidence.is_broken_at(place)
  }
}

pub fn strongest(all: [Habit]) -> List<Habit> {
  claim every kept in result {
    any habit in all { identical(kept, habit) }
  }

  claim every habit in all {
    any kept in result { reports_all_of(kept, habit) }
  }

  is_kept = choose(all)
  var kept = List<Habit>()
  for at, habit in all {
    invariant every i in 0..at {
      if is_kept[i] {
        any one in kept { identical(one, all[i]) }
      }
    }

    if is_kept[at] { kept.push(habit) }
  }

  kept
}

// Drops one habit at a time, arguing only from those that are left, so that two can't each be
// dropped on the strength of the other. The longer rules were mined last, and go first.
fn choose(all: [Habit]) -> List<Bool> {
  claim result.size == all.size
  claim every habit in all {
    any i in 0..all.size { result[i] and reports_all_of(all[i], habit) }
  }

  var links = Map<Text, Links>(), rivals = Map<(Text, Method), List<Size>>()
  for at, habit in all {
    links.get_or_insert(habit.type_name, Links {}).add(habit.rule)
    rivals.get_or_insert((habit.type_name, habit.rule.expected), []).push(at)
  }

  var is_kept = List.filled(all.size, true)
  for at, weak in reverse all {
    invariant every habit in all {
      any i in 0..all.size { is_kept[i] and reports_all_of(all[i], habit) }
    }

    edit known = links[weak.type_name]
    known.remove(weak.rule)
    stronger = rivals[(weak.type_name, weak.rule.expected)].first_where(
      rival => rival != at
        and is_kept[rival]
        and shares_exceptions(all[rival], weak)
        and known.implies(all[rival].rule.trigger, weak.rule.trigger)
    )

    if stronger is none { known.add(weak.rule) } else { is_kept[at] = false }
  }

  is_kept
}

fn shares_exceptions(strong: Habit, weak: Habit) -> Bool {
  claim result == reports_all_of(strong, weak)

  strong.rule.expected == weak.rule.expected
    and weak.evidence.verdicts.all(
      (place, verdict) => verdict.follows or strong.evidence.is_broken_at(place)
    )
}

type Side = earlier | later | anywhere

// What one type's two-call habits say: which methods come on each side of a method.
type Links { methods: Map<(Method, Side), List<Method>> = Map() }

// Where a rule belongs in Links.
fn link_keys(trigger: Trigger) -> List<(Method, Side)> {
  match trigger {
    :before(method) => [(method, :earlier), (method, :anywhere)]
    :after(method) => [(method, :later), (method, :anywhere)]
    :together([method]) => [(method, :anywhere)]
    :together(_) | :between(_, _) => []
  }
}

fn Links.add(edit self, rule: Rule) {
  for key in link_keys(rule.trigger) { @methods.get_or_insert(key, []).push(rule.expected) }
}

fn Links.remove(edit self, rule: Rule) {
  for key in link_keys(rule.trigger) {
    at = @methods[key].find(rule.expected) else panic("the rule was added")
    _ = @methods[key].remove(at)
  }
}

// Whether a chain of habits says that a call of `from` comes with a call of `to` on that side.
fn Links.leads(self, from: Method, side: Side, to: Method) -> Bool {
  if from == to or @next(from, side).has(to) { return true }
  graph.reachable([from], method => copy @next(method, side)).has(to)
}

fn Links.next(self, method: Method, side: Side) -> [Method] {
  @methods.get((method, side)) else return []
}

// Whether a call that satisfies `strong` also satisfies `weak`, in a function that follows the
// linked habits and calls no method twice.
fn Links.implies(self, strong: Trigger, weak: Trigger) -> Bool {
  match (strong, weak) {
    (:before(inner), :before(outer)) => @leads(outer, :earlier, inner)
    (:after(inner), :after(outer)) => @leads(outer, :later, inner)
    (:between(first, second), :before(outer)) =>
      @leads(outer, :earlier, second) and @leads(second, :earlier, first)
    (:between(first, second), :after(outer)) =>
      @leads(outer, :later, first) and @leads(first, :later, second)
    (:between(first, second), :between(start, end)) =>
      @leads(start, :later, first) and @leads(end, :earlier, second) and @is_in_order(strong)
    (_, :together(given)) => strong.methods()
        .all(needed => given.any(method => @leads(method, :anywhere, needed)))
      and @is_in_order(strong)
    else => false
  }
}

// Whether a trigger applies whenever its methods are all called.
fn Links.is_in_order(self, trigger: Trigger) -> Bool {
  :between(first, second) = trigger else return true
  @leads(first, :later, second) or @leads(second, :earlier, first)
}
