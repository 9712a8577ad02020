// Draws functions that call each other on two fixtures, and compares the habits that are mined from
// their Go source with those of a slow model. That writes every helper out in full, and takes who
// is counted from NOTES.md.
import ./evidence { Survey }
import ./letters { Letter, SmallSupport, Tenths, every_rule, follows }
import ./mining
import ./places
import ./rules { Rule }
import ./rulings { Forgiveness }
import ./snippets

type Side = a | b

fn Side.other(self) -> Side {
  if self is :a { :b } else { :a }
}

// A helper is one of the next few functions, and is passed `first` and then the other fixture.
type Act = call(Side, Letter) | helper(ahead: Ahead, first: Side)
type Ahead = Int where 1 <= it <= 3
data Statement { act: Act, is_deferred: Bool }

// Drawn lists are mostly too short for a function to have two helpers that each do something.
type Program = [[Statement; 5]; 5]

// One statement of the first function may be left out.
fn source_of(program: Program, left_out: Size? = none) -> Text {
  var source = Letter.all.map(letter => "func (*Fixture) {letter.name}() \{}\n").join("")
  for function, body in program {
    var statements = body.map(statement => {
      call = match statement.act {
        :call(side, letter) => "{side.name}.{letter.name}()"
        :helper(ahead, first) =>
          "F{min(function + ahead, program.size)}({first.name}, {first.other().name})"
      }

      if statement.is_deferred { "defer {call}" } else { call }
    })

    if function == 0 and left_out is some(at) { _ = statements.remove(at) }
    source.add("func F{function}(a, b *Fixture) \{ {statements.join("; ")} }\n")
  }

  source + "func F{program.size}(a, b *Fixture) \{}"
}

// One function's use of one of its fixtures.
data User { function: Size, side: Side }

fn User.name(self) -> Text { "F{@function}.{@side.name}" }

// A call, the statement that leads to it, the helper that this runs, and all those that it comes
// through, including that one.
data Event { letter: u8, statement: Size, helper: User?, through: List<User> = [] }

// Everything that each user does when it runs. Helpers come before their callers.
type Runs = Map<User, List<Event>>

// The helpers that are set aside make no calls for their callers.
fn runs_of(program: Program, set_aside: [User] = []) -> Runs {
  var runs = Runs()
  for function, body in reverse program {
    in_order = body.filter(statement => not statement.is_deferred)
      + body.filter(statement => statement.is_deferred).reversed()
    for side in Side.all {
      var events = List<Event>()
      for statement, made in in_order {
        match made.act {
          :call(on, letter) => if on == side {
            events.push(Event { letter: letter.name[0], statement, helper: none })
          }
          :helper(ahead, first) => {
            helper = User { function: function + ahead, side: if first == side { :a } else { :b } }
            inside = runs.get(helper) else continue
            if set_aside.has(helper) { continue }
            events.extend(inside.map(event => Event {
              letter: event.letter,
              statement,
              helper,
              through: event.through + [helper],
            }))
          }
        }
      }

      runs[User { function, side }] = events
    }
  }

  runs
}

fn word_of(events: [Event]) -> List<u8> { events.map(event => event.letter) }

// Whether a user is one of these, or runs one at any depth.
fn reaches(runs: Runs, user: User, others: [User]) -> Bool {
  others.has(user)
    or Set.of(runs[user].filter_map(event => event.helper))
      .any(helper => reaches(runs, helper, others))
}

// A call that wants another, the helper that makes it, and whether it gets what it wants.
data Want { helper: User?, is_met: Bool }

fn wants(rule: Rule, events: [Event]) -> List<Want> {
  (word, expected) = (word_of(events), u8(rule.expected))
  var found = List<Want>()
  for at, event in events {
    helper = event.helper
    match rule.trigger {
      :together(all) => if all.has(Int(event.letter)) and all.all(method => word.has(u8(method))) {
        found.push(Want { helper, is_met: word.has(expected) })
      }
      :before(method) => if Int(event.letter) == method {
        found.push(Want { helper, is_met: word[..at].has(expected) })
      }
      :after(method) => if Int(event.letter) == method {
        found.push(Want { helper, is_met: word[at..].has(expected) })
      }

      // A gap is the business of the innermost function that has both its ends.
      :between(first, second) => if Int(event.letter) == second
          and word[..at].find_last(u8(first)) is some(from)
          and events[from].statement != event.statement {
        found.push(Want { helper: none, is_met: word[from..at].has(expected) })
      }
    }
  }

  found
}

fn in_all(sets: [Set<User>]) -> Set<User>? {
  (try sets.first()).filter(user => sets.all(set => set.has(user)))
}

// A user that breaks a rule, and the helpers that break it too and that all its slips come through.
fn culprits_of(rule: Rule, runs: Runs, user: User, alone: Map<User, Bool?>) -> Set<User> {
  (events, expected) = (runs[user], u8(rule.expected))
  word = word_of(events)
  bare = match rule.trigger {
    :before(_) => events[..word.find(expected) else word.size]
    :after(_) => events[(word.find_last(expected) else 0)..]
    else => events[..]
  }

  slips = bare.filter(event => rule.trigger.methods().has(Int(event.letter)))
  behind = in_all(slips.map(slip => Set.of(slip.through + [user]))) else panic("it has a slip")
  behind.filter(culprit => alone[culprit] == false)
}

// A call is no help to the helpers that it comes through, or to their culprits that aren't excused.
fn unhelped_by(event: Event, culprits: Map<User, Set<User>>, fragments: Set<User>) -> Set<User> {
  behind = event.through.flat_map(helper => culprits.get(helper)?.keys() else [])
  Set.of(event.through + behind.filter(culprit => not fragments.has(culprit)))
}

fn is_in_place(rule: Rule, answer: Event, slip: Event) -> Bool {
  Int(answer.letter) == rule.expected and match rule.trigger {
    :before(_) => answer.statement < slip.statement
    :after(_) => answer.statement > slip.statement
    else => true
  }
}

// The helpers that break a rule by themselves, and that some caller completes or that are part of
// one such. Those that were excused before some calls were set aside still are.
fn excused(rule: Rule, runs: Runs, before: Set<User> = Set()) -> Set<User> {
  // These helpers have no gap that a caller could fill.
  if rule.trigger is :between(_, _) { return Set() }

  alone = Map.of(runs.keys(), user => (user, follows(rule, word_of(runs[user]))))
  broken = runs.keys().filter(user => alone[user] == false)
  culprits = Map.of(broken, user => (user, culprits_of(rule, runs, user, alone)))
  var found = before.filter(user => alone[user] == false)
  loop {
    // For each helper that's completed, the users that nothing it's supplied is any help to.
    var completed = Map.of(broken.filter(user => before.has(user)), user => (user, Set<User>()))
    for caller in runs.keys().reversed() {
      // A helper that follows the rule by itself excuses nobody, at any depth.
      others = runs[caller].filter(event => event.through.all(helper => alone[helper] != true))
      for run in runs[caller].chunks_by(event => event.statement) {
        helper = run[0].helper else continue
        behind = culprits.get(helper) else continue
        answers = others.filter(event => is_in_place(rule, event, run[0]))
        own = in_all(answers.map(event => unhelped_by(event, culprits, found)))
        for supply in [own, copy completed.get(caller)] {
          if supply is some(unhelped) and not unhelped.has_any(behind) {
            completed[helper] = unhelped.intersection(completed.get(helper) else unhelped)
          }
        }
      }
    }

    if completed.size == found.size { return found }
    found = Set.of(completed.keys())
  }
}

// The users that are counted, and whether each follows the rule.
fn counted(rule: Rule, runs: Runs, fragments: Set<User>) -> Map<User, Bool> {
  var found = Map<User, Bool>()
  for user, events in runs {
    // A call is counted in its own function, unless that's excused or the rule doesn't apply there.
    all = wants(rule, events)
    own = all.filter(want => {
      helper = want.helper else return true
      fragments.has(helper) or follows(rule, word_of(runs[helper])) is none
    })

    if fragments.has(user) or own.is_empty() { continue }
    if own.any(want => not want.is_met) {
      found[user] = false
    } else if all.all(want => want.is_met) {
      found[user] = true
    }
  }

  found
}

// The first of these helpers that a user runs, at any depth.
fn first_run(runs: Runs, user: User, others: [User]) -> User? {
  for event in runs[user] {
    helper = event.helper else continue
    if others.has(helper) { return helper }
    if reaches(runs, helper, others) { return first_run(runs, helper, others) }
  }

  none
}

// Each supporter comes with the helper that it's warned of.
data Verdicts { supporting: Map<Text, Text?>, breaking: List<Text> }

fn verdicts(rule: Rule, program: Program) -> Verdicts {
  runs = runs_of(program)
  fragments = excused(rule, runs)
  bad = counted(rule, runs, fragments).filter((_, is_good) => not is_good).keys()

  // A user supports the rule if it would, were the blamed helpers to make no calls.
  apart = runs_of(program, set_aside: bad)
  good = counted(rule, apart, excused(rule, apart, fragments))
    .filter((user, is_good) => is_good and not bad.has(user))
  Verdicts {
    supporting: Map.of(good.keys(), user => (user.name(), first_run(runs, user, bad)?.name())),
    breaking: bad.map(user => user.name()).sorted(),
  }
}

// What the miner finds in the source, with the model's letters for the methods.
fn mined(source: Str, support: SmallSupport, tenths: Tenths) -> Map<Rule, Verdicts> {
  codebase = snippets.codebase_of([source])
  survey = Survey(places.find(codebase))
  names = survey.places.map(
    place => "{codebase.functions[place.function].name}.{codebase.variables[place.object.variable].name}"
  )
  Map.of(mining.mine(survey, codebase, letters.thresholds_of(support, tenths), 4), habit => {
    (
      letters.rule_in_letters(habit.rule, codebase),
      Verdicts {
        supporting: Map.of(
          habit.evidence.supporting(),
          site => (copy names[site.place], site.apart_from.map(helper => copy names[helper])),
        ),
        breaking: habit.evidence.breaking().map(site => copy names[site.place]).sorted(),
      },
    )
  })
}

test "the habits and their places are those of writing every helper out" (
  program: Program,
  support: SmallSupport,
  tenths: Tenths,
) {
  all = Map.of(every_rule(), rule => (copy rule, verdicts(rule, program)))
  for (least, share) in [(support, tenths), (1, 0)] {
    var expected = copy all
    expected.retain((_, found) => {
      (good, bad) = (found.supporting.size, found.breaking.size)
      good >= least and good * 10 >= share * (good + bad)
    })

    expect mined(source_of(program), least, share) == expected
  }
}

// This asks nothing of who is counted, so it doesn't share that rule's mistakes.
test "nobody is blamed or praised against what its run does, and no bad run goes unreported" (
  program: Program,
) {
  runs = runs_of(program)
  helpers = Set.of(runs.values().flat_map(events => events.filter_map(event => event.helper)))
  for rule, found in mined(source_of(program), 1, 0) {
    blamed = runs.keys().filter(user => found.breaking.has(user.name()))
    for user, events in runs {
      real = follows(rule, word_of(events))
      if blamed.has(user) { expect real == false }
      if found.supporting.get(user.name()) is some(warning) {
        if warning is some(helper) {
          expect reaches(runs, user, blamed.filter(other => other.name() == helper))
        } else {
          expect real == true and not reaches(runs, user, blamed)
        }
      }

      if real == false and not helpers.has(user) { expect reaches(runs, user, blamed) }
    }
  }
}

// This compares the miner with itself, so it doesn't share the mistakes of the model's support.
test "running a blamed helper never takes away a check's support, unless it then breaks the rule" (
  program: Program,
) {
  with_call = mined(source_of(program), 1, 0)
  for at, statement in program[0] {
    :helper(ahead, first) = statement.act else continue
    for rule, without in mined(source_of(program, left_out: at), 1, 0) {
      // The helper's calls may get the check blamed, or excuse another of its helpers.
      if verdicts(rule, program).breaking != without.breaking { continue }

      for side in Side.all {
        check = User { function: 0, side }
        helper = User { function: ahead, side: if first == side { :a } else { :b } }
        if without.supporting.has(check.name()) and without.breaking.has(helper.name()) {
          expect with_call.get(rule) is some(found) and found.supporting.has(check.name())
        }
      }
    }
  }
}

test "code that runs straight through is judged the same with its paths" (program: Program) {
  codebase = snippets.with_paths([source_of(program)])
  survey = Survey(places.find(codebase))
  expect survey.places.all(place => place.paths is none)
  straight = List<Size>.filled_by(survey.places.size, id => id)
  for habit in mining.mine(survey, codebase, letters.thresholds_of(1, 0), 3) {
    if habit.rule.trigger is :together(_) { continue }
    without = survey.weigh(habit.rule, straight)
    terms: List<Forgiveness> = [:no_path, :every_path, :unless_opened_by(0)]
    for forgiveness in terms {
      expect survey.weigh(habit.rule, straight, forgiveness: forgiveness) == without
    }
  }
}
