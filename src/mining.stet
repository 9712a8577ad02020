// Finds the methods that are often called together, and tries every rule that they suggest.
import parallel
import ./closers { Closers }
import ./evidence { Survey }
import ./go_source { Codebase }
import ./habits { Habit, Thresholds }
import ./members { Members }
import ./rules { Call, Method, PlaceId, Rule, Trigger }
import ./rulings

pub type RuleSize = Int where it >= 2, "must be at least 2"

pub fn mine(
  survey: Survey,
  codebase: Codebase,
  thresholds: Thresholds,
  max_calls: RuleSize,
  known_closers: Closers = Closers(),
) -> List<Habit> {
  claim every habit in result { thresholds.are_met_by(habit.evidence) }
  claim every habit in result { habit.evidence.warns_of_blamed_helpers(survey.places) }
  claim every habit in result { habit.evidence.warns_only_of_blamed() }

  var found = List<Habit>()
  for type_name, places in members.by_type(survey.places, codebase) {
    usage = Usage.of(survey, places, api_of(survey, places, codebase))
    tried = parallel.map(usage.likely_rules(thresholds.support, max_calls), rule => {
      candidates = usage.places_calling(rule.trigger.methods())
        .filter(id => places.answers_for(id, rule.expected))
      try_rule(survey, type_name, places, rule, candidates, thresholds, known_closers)
    })

    for outcome in take tried {
      if take outcome is some(habit) { found.push(habit) }
    }
  }

  found
}

fn try_rule(
  survey: Survey,
  type_name: Str,
  places: Members,
  rule: Rule,
  candidates: [PlaceId],
  thresholds: Thresholds,
  known_closers: Closers,
) -> Habit? {
  claim if result is some(habit) { thresholds.are_met_by(habit.evidence) }
  claim if result is some(habit) { habit.evidence.warns_of_blamed_helpers(survey.places) }
  claim if result is some(habit) { habit.evidence.warns_only_of_blamed() }

  has_paths = candidates.any(id => survey.places[id].paths is not none)
  forgiveness = if has_paths {
    rulings.forgiveness_of(rule, type_name, known_closers)
  } else {
    none
  }

  weighed = survey.weigh(rule, candidates, thresholds, forgiveness, places)
  strict = Habit.of(type_name, rule, weighed, thresholds)
  if strict is not none or forgiveness is none | some(:every_path) { return strict }

  // Many small leaks mustn't hide a whole one.
  again = survey.weigh(rule, candidates, thresholds, :every_path, places)
  Habit.of(type_name, rule, again, thresholds, is_on_some_path: true)
}

// As with rules, an object's plumbing and a test's own methods are left out.
pub fn closers_in(survey: Survey, codebase: Codebase, min_support: Int) -> Closers {
  by_type = members.by_type(survey.places, codebase)
  apis = Map.of_pairs(by_type.map((name, places) => (copy name, api_of(survey, places, codebase))))
  closers.find(survey.places, by_type, codebase, min_support, (type_name, call) => {
    is_visible(call, apis[type_name])
  })
}

// How the objects of one type are used.
type Usage {
  callers: Map<Method, Set<PlaceId>> = Map(),  // leaving out remote calls
  knowing_callers: Map<Method, Set<PlaceId>> = Map(),

  // Pairs of a method and another that it calls on the same object.
  nested: Set<(Method, Method)> = Set(),
}

// Returns the methods that the type's users know about: those that are called from outside its own
// methods, and of those only the exported ones, if there are any.
fn api_of(survey: Survey, places: Members, codebase: Codebase) -> Set<Method> {
  var used = Set<Method>()
  for id, member in places.places {
    if not member.is_telling { continue }

    place = survey.places[id]
    is_inside =
      codebase.variables[place.object.variable].is_receiver and place.object.path.is_empty()
    for call in place.calls {
      if member.interface is not none and not places.answers_for(id, call.method) { continue }
      if not is_inside and call.within is none { used.add(call.method) }
    }
  }

  exported = used.filter(method => codebase.methods[method][0] is not 'a'..='z' | '_')
  if exported.is_empty() { used } else { exported }
}

// Only calls that a function's author would know about suggest rules, though all of them count when
// a rule is weighed. Otherwise each user of a fixture would seem to have habits about its insides,
// and in a recursive parser, where every function reaches every call, everything would go together.
fn is_knowing(call: Call, api: Set<Method>) -> Bool {
  not call.is_via_recursion and is_visible(call, api)
}

fn is_visible(call: Call, api: Set<Method>) -> Bool { call.within is none or api.has(call.method) }

fn Usage.of(survey: Survey, places: Members, api: Set<Method>) -> Usage {
  var usage = Usage {}
  for id, member in places.places {
    place = survey.places[id]
    for call in place.calls {
      if not places.answers_for(id, call.method) { continue }
      if not place.is_remote(call) { usage.callers.get_or_insert(call.method, Set()).add(id) }
      if not member.is_telling { continue }
      if call.within is some(outer) { usage.nested.add((outer, call.method)) }
      if place.is_near() and is_knowing(call, api) {
        usage.knowing_callers.get_or_insert(call.method, Set()).add(id)
      }
    }
  }

  usage
}

fn Usage.places_calling(self, methods: [Method]) -> List<PlaceId> {
  rarest = methods.min_by(method => @callers[method].size) else panic("a rule has a trigger")
  @callers[rarest].keys().filter(place => methods.all(method => @callers[method].has(place)))
}

// Some methods, in rising order, and the places that call them all.
data Combination { methods: List<Method>, places: List<PlaceId> }

// Grows the frequent combinations by one method at a time, since a rare one can only get rarer.
fn Usage.likely_rules(self, min_support: Int, max_calls: RuleSize) -> List<Rule> {
  frequent = @knowing_callers.filter((_, places) => places.size >= min_support)
  var level =
    frequent.map((method, places) => Combination { methods: [method], places: places.keys() })
  var found = List<Rule>()
  while level.first() is some(first) and first.methods.size < max_calls {
    var larger = List<Combination>()
    for combination in level {
      for method, callers in frequent {
        if combination.methods.any(earlier => earlier >= method) { continue }
        places = combination.places.filter(place => callers.has(place))
        if places.size >= min_support {
          larger.push(Combination { methods: combination.methods + [method], places })
        }
      }
    }

    found.append(larger.flat_map(combination => rules_about(combination.methods)))
    level = larger
  }

  // If a trigger makes the expected call itself, that call is never missing, so it's no habit.
  found.filter(
    rule => not rule.trigger.methods().any(method => @nested.has((method, rule.expected)))
  )
}

fn rules_about(methods: [Method]) -> List<Rule> {
  methods.flat_map(expected => {
    others = methods.filter(method => method != expected)
    var triggers: List<Trigger> = match others {
      [only] => [:before(only), :after(only)]
      [one, other] => [:between(one, other), :between(other, one)]
      else => []
    }

    triggers.push(:together(others))
    triggers.map(trigger => Rule { expected, trigger })
  })
}
