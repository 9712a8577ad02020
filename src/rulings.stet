// Decides what a place's paths come to, and which of them may give up early.
import ./closers { Closers }
import ./go_source { Paths }
import ./rules { Call, Method, Rule }
import ./search { Outcome, Search, Triggers }

// Which of the paths that break a rule are forgiven, if another follows it.
pub type Forgiveness = no_path | every_path | unless_opened_by(Method)

pub fn forgiveness_of(rule: Rule, type_name: Str, closers: Closers) -> Forgiveness? {
  match rule.trigger {
    :together(_) => none
    :before(end) | :between(_, end) => if closers.has((copy type_name, end)) {
      :every_path
    } else {
      :no_path
    }
    :after(_) => match closers.get((copy type_name, rule.expected)) {
      none => :every_path
      some(none) => :no_path  // The trigger itself has opened it.
      some(some(opener)) => :unless_opened_by(opener)
    }
  }
}

pub fn Forgiveness.opener(self) -> Method? {
  if self is :unless_opened_by(opener) { opener } else { none }
}

// `at` is the first call that lacks something on an unforgiven path. If another path follows the
// rule, `endings` are the lines where the unforgiven ones end.
pub type Ruling = unjudged | follows | breaks(at: Size, endings: List<Size>)

spec fn is_followed(all: [Outcome]) -> Bool {
  any outcome in all { outcome.progress is :answered | :answered_uncounted }
}

spec fn is_at_fault(outcome: Outcome, all: [Outcome], forgiveness: Forgiveness) -> Bool {
  outcome.progress is :lacking
    and not (is_followed(all) and match forgiveness {
      :no_path => false
      :every_path => true
      :unless_opened_by(_) => not outcome.has_opener
    })
}

fn ruling_on(all: [Outcome], forgiveness: Forgiveness) -> Ruling {
  claim (result is :breaks(_, _)) == any outcome in all { is_at_fault(outcome, all, forgiveness) }
  claim (result is :follows)
    == (is_followed(all) and every outcome in all { not is_at_fault(outcome, all, forgiveness) })

  // The lines are those of the unforgiven paths, and are given only if another follows the rule.
  claim if result is :breaks(_, lines) {
    every line in lines {
      is_followed(all) and any outcome in all {
        outcome.line == line and is_at_fault(outcome, all, forgiveness)
      }
    }
  }

  claim if result is :breaks(_, lines) and is_followed(all) {
    every outcome in all {
      if is_at_fault(outcome, all, forgiveness) { lines.has(outcome.line) }
    }
  }

  // A leak isn't passed over, unless every path is to be forgiven and one doesn't leak.
  claim every outcome in all {
    if outcome.progress is :lacking and outcome.has_opener and result is not :breaks(_, _) {
      forgiveness is :every_path and is_followed(all)
    }
  }

  has_good_path = all.any(outcome => outcome.progress is :answered | :answered_uncounted)
  faulty = all.filter(
    outcome => outcome.progress is :lacking and not (has_good_path and forgiveness.covers(outcome))
  )
  if faulty.is_empty() {
    return if has_good_path { :follows } else { :unjudged }
  }

  at = faulty.filter_map(outcome => outcome.first_lacking).min() else panic("a call lacks it")
  var endings = if has_good_path { faulty.map(outcome => outcome.line).sorted() } else { [] }
  endings.dedup()
  :breaks(at, endings)
}

fn Forgiveness.covers(self, outcome: Outcome) -> Bool {
  self is :every_path or (self is :unless_opened_by(_) and not outcome.has_opener)
}

// A place's calls of a rule's methods and of its opener, and the paths that they lie on.
pub data Course { paths: Frozen<Paths>, rule: Rule, calls: List<Call>, forgiveness: Forgiveness }

pub fn Course.has_expected(self) -> Bool { @calls.any(call => call.method == @rule.expected) }

// If the place follows the rule, this also gives the first answer to a call that counts.
pub fn Course.judge(self, triggers: Triggers) -> (Ruling, Call?) {
  found = Search(@paths, @rule, @calls, triggers, @forgiveness.opener())
  ruling = ruling_on(found.outcomes, @forgiveness)
  if ruling is :follows
      and found.outcomes.first_where(outcome => outcome.progress is :answered) is some(outcome) {
    return (ruling, found.answer_in(outcome))
  }

  (ruling, none)
}
