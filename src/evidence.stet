// Decides which places follow a rule, and which break it.
//
// A call shows up in its own function and in all of that function's callers, but it's counted in
// only one: the innermost that isn't a fragment. A fragment is a helper that breaks the rule by
// itself, and leaves the rest to its callers, as one that only measures leaves them the powering.
// A wrapper leaves them the gap in which it runs their work.
import graph
import ./go_source { Range }
import ./places { Place }
import ./rules { Call, Method, PlaceId, Rule }

// The call is the expected one, or else the one that wanted it.
pub data Verdict {
  follows: Bool,
  call: Call,

  // The first blamed helper that the place runs, if it follows the rule apart from those.
  apart_from: PlaceId? = none,
}

type Verdicts = Map<PlaceId, Verdict>

pub data Site { place: PlaceId, call: Call, apart_from: PlaceId? }

// The counts and the lists all come from this one map, which can't hold a place twice.
pub data Evidence { verdicts: Map<PlaceId, Verdict> }

pub fn Evidence.support(self) -> Size { @verdicts.count((_, verdict) => verdict.follows) }

pub fn Evidence.breaks(self) -> Size { @verdicts.count((_, verdict) => not verdict.follows) }

pub fn Evidence.is_broken_at(self, place: PlaceId) -> Bool {
  @verdicts.get(place) is some(verdict) and not verdict.follows
}

pub fn Evidence.supporting(self) -> List<Site> {
  claim result.size == @support()
  claim every site in result { @verdicts.get(site.place)?.follows == true }
  claim every place, verdict in @verdicts {
    if verdict.follows {
      any site in result { site.place == place }
    }
  }

  @sites(true)
}

pub fn Evidence.breaking(self) -> List<Site> {
  claim result.size == @breaks()
  claim every site in result { @is_broken_at(site.place) }
  claim every place, verdict in @verdicts {
    verdict.follows or any site in result { site.place == place }
  }

  @sites(false)
}

fn Evidence.sites(self, follows: Bool) -> List<Site> {
  claim result.size == @verdicts.count((_, verdict) => verdict.follows == follows)
  claim every site in result {
    @verdicts.get(site.place) == Verdict { follows, call: site.call, apart_from: site.apart_from }
  }

  claim every place, verdict in @verdicts {
    if verdict.follows == follows { result.any(site => site.place == place) }
  }

  @verdicts.filter_map((place, verdict) => {
    if verdict.follows == follows {
      some(Site { place, call: verdict.call, apart_from: verdict.apart_from })
    } else {
      none
    }
  })
}

// The places, indexed for weighing many rules.
pub type Survey {
  pub readonly places: List<Place>,
  positions: List<Map<Method, List<Size>>>,
  callers: List<List<PlaceId>>,

  // An uncounted place that reaches its object through recursion. In a compiler, nearly every
  // function has one for every global. Its calls are present for its callers, but trigger nothing.
  pub readonly is_remote: List<Bool>,

  // Pairs of a caller and a function value that it only throws away.
  thrown_away: Set<(PlaceId, PlaceId)>,

  // The places of function values that all their callers throw away. They aren't counted.
  never_run: Set<PlaceId>,
}

pub fn Survey.new(take places: List<Place>) -> Survey {
  var positions = List.filled(places.size, Map<Method, List<Size>>())
  var callers = List.filled(places.size, List<PlaceId>())
  for id, place in places {
    for at, call in place.calls { positions[id].get_or_insert(call.method, []).push(at) }
    for call in place.calls + place.skipped {
      if call.helper is some(helper) and helper != id and callers[helper].last() != id {
        callers[helper].push(id)
      }
    }
  }

  is_remote =
    places.map(place => not place.is_counted() and place.calls.any(call => call.is_via_recursion))
  var thrown_away = Set<(PlaceId, PlaceId)>()
  for id, place in places {
    for helper in place.skipped.filter_map(call => call.helper) {
      if place.calls.all(call => call.helper != helper) { thrown_away.add((id, helper)) }
    }
  }

  var never_run = Set.of(thrown_away.map(((_, helper)) => helper))
  never_run.retain(helper => callers[helper].all(caller => thrown_away.has((caller, helper))))
  Survey { places, positions, callers, is_remote, thrown_away, never_run }
}

// Returns a place's calls of these methods, in order.
fn Survey.calls_of(self, place: PlaceId, methods: [Method]) -> List<Call> {
  var found = List<Size>()
  for method in methods {
    if @positions[place].get(method) is some(positions) { found.extend(positions) }
  }

  found.sort()
  found.map(at => @places[place].calls[at])
}

// The calls of a rule's methods that some places are judged by, instead of their real ones.
type Revised = Map<PlaceId, List<Call>>

fn Survey.calls_in(self, place: PlaceId, methods: [Method], revised: Revised) -> List<Call> {
  revised.get(place) else @calls_of(place, methods)
}

// A call that the rule applies to, and the call that satisfies it.
data Demand {
  call: Call,
  answer: Call?,

  // The helper that all the triggering calls come from, so that it faces this demand too.
  source: PlaceId?,

  // Whether a caller could supply the answer. It can fill a gap only if that spans two parts.
  is_open: Bool,
}

// The demands of each place that has any.
type Demands = Map<PlaceId, List<Demand>>

fn demands_of(rule: Rule, place: Place, calls: [Call]) -> List<Demand> {
  rule.occasions(calls).map(occasion => {
    call = calls[occasion.at]
    answer = occasion.answer.map(at => calls[at])
    :between(first, _) = rule.trigger
      else return Demand { call, answer, source: call.helper, is_open: true }

    if place.timings is none { return Demand { call, answer, source: none, is_open: false } }

    opening = calls[..occasion.at].last_where(earlier => earlier.method == first)
      else panic("a gap has a start")
    (start, end) = (place.timing_of(opening), place.timing_of(call))
    is_one_run = opening.helper == call.helper and start.span == end.span
    Demand {
      call,
      answer,
      source: if is_one_run { call.helper } else { none },
      is_open: start.part != end.part,
    }
  })
}

// No place is listed as following the rule, with no warning, if one of its helpers is blamed.
pub spec fn Evidence.warns_of_blamed_helpers(self, all: [Place]) -> Bool {
  every id, verdict in @verdicts {
    if verdict.follows and verdict.apart_from is none and all.get(id) is some(place) {
      every call in place.calls {
        if call.helper is some(helper) { not @is_broken_at(helper) }
      }
    }
  }
}

// Weighs a rule over the candidates, which are the places of the type that it's about.
pub fn Survey.weigh(self, rule: Rule, candidates: [PlaceId]) -> Evidence {
  claim result.warns_of_blamed_helpers(@places)

  @apart_from_blamed(@verdicts(rule, candidates, Revised()), rule, candidates)
}

fn Survey.verdicts(self, rule: Rule, candidates: [PlaceId], revised: Revised) -> Verdicts {
  is_gap = rule.trigger is :between(_, _)
  methods = rule.methods()
  var demands = Demands()
  for id in candidates {
    // Where nothing runs in parts, a gap is no concern of the function's helpers or callers.
    place = @places[id]
    if @is_remote[id] or (is_gap and place.timings is none and not place.is_counted()) { continue }

    found = demands_of(rule, place, @calls_in(id, methods, revised))
    if not found.is_empty() { demands[id] = found }
  }

  fragments = @fragments(rule, demands, revised)
  var verdicts = Verdicts()
  for place, all in demands {
    if not @places[place].is_counted() or @never_run.has(place) { continue }

    is_fragment = fragments.has(place)
    own = all.filter(demand => {
      if is_fragment and demand.is_open { return false }
      helper = demand.source else return true
      fragments.has(helper) or not (demands.has(helper) or @is_remote[helper])
    })

    // A helper that isn't counted can't be blamed, but its caller still isn't an example to follow.
    if judge(own) is some(verdict) and verdict.follows == are_answered(all) {
      verdicts[place] = verdict
    }
  }

  verdicts
}

// Judges again the places that run a blamed helper, as if the blamed ones made no calls. Each then
// follows the rule with a warning, or is left out.
fn Survey.apart_from_blamed(
  self,
  take verdicts: Verdicts,
  rule: Rule,
  candidates: [PlaceId],
) -> Evidence {
  claim result.warns_of_blamed_helpers(@places)
  claim every place, verdict in old verdicts { verdict.follows or result.is_broken_at(place) }

  blame = @blame(verdicts.filter_map((place, verdict) => if verdict.follows {
    none
  } else {
    some(place)
  }))

  verdicts.retain(
    (place, verdict) => not (verdict.follows
      and @places[place].calls.any(call => call.helper is some(helper) and blame.reaches(helper)))
  )
  if blame.callers.is_empty() { return Evidence { verdicts } }

  for place, verdict in @verdicts(rule, candidates, @without(blame, rule.methods())) {
    if verdict.follows
        and blame.callers.has(place)
        and @first_blamed(place, blame) is some(helper) {
      verdicts[place] = Verdict { ..verdict, apart_from: helper }
    }
  }

  Evidence { verdicts }
}

// The places that break a rule, and the others that run one of them, at any depth.
data Blame { blamed: Set<PlaceId>, callers: Set<PlaceId> }

fn Blame.reaches(self, place: PlaceId) -> Bool { @blamed.has(place) or @callers.has(place) }

fn Survey.blame(self, breaking: [PlaceId]) -> Blame {
  blamed = Set.of(breaking)
  reached = graph.reachable(
    breaking,
    helper => @callers[helper].filter(caller => not @thrown_away.has((caller, helper))),
  )
  Blame { blamed, callers: reached.difference(blamed) }
}

// Works out the callers' calls again. They can't just be filtered, since a caller has only the
// first and last call of each method in a helper, and those may be the blamed ones.
fn Survey.without(self, blame: Blame, methods: [Method]) -> Revised {
  callers = blame.callers.keys().sorted()  // Helpers come first, except in a recursion.
  var revised = Revised(), summaries = Revised()
  loop {
    var has_grown = false, is_recursive = false
    for id in callers {
      place = @places[id]
      var calls = List<Call>()
      for run in @calls_of(id, methods).chunks_by(call => (call.step, call.helper)) {
        if run[0].helper is some(helper) and blame.reaches(helper) {
          if helper >= id and blame.callers.has(helper) { is_recursive = true }
          left = summaries.get(helper) else continue
          parts = place.parts_run_by(run[0])
          for call in left {
            if @places[helper].is_in(call, parts) and run.any(real => real.method == call.method) {
              calls.push(Call { ..run[0], method: call.method })
            }
          }
        } else {
          calls.extend(run)
        }
      }

      edit summary = summaries.get_or_insert(id, [])
      if place.method_count(calls) > place.method_count(summary) { has_grown = true }
      summary = place.summary(calls)
      revised[id] = calls
    }

    if not (has_grown and is_recursive) { return revised }
  }
}

// Returns the blamed helper whose calls come first in a place's run.
fn Survey.first_blamed(self, start: PlaceId, blame: Blame) -> PlaceId? {
  claim if result is some(helper) { blame.blamed.has(helper) }

  var pending: List<(PlaceId, Range?)> = [(start, none)], seen = Set<(PlaceId, Range?)>()
  while pending.pop() is some((id, parts)) {
    if blame.blamed.has(id) { return id }
    if seen.has((id, parts)) { continue }
    seen.add((id, parts))

    place = @places[id]
    for call in reverse place.calls {
      if call.helper is some(helper) and blame.reaches(helper) and place.is_in(call, parts) {
        pending.push((helper, place.parts_run_by(call)))
      }
    }
  }

  none
}

fn are_answered(demands: [Demand]) -> Bool { demands.all(demand => demand.answer is not none) }

fn judge(demands: [Demand]) -> Verdict? {
  claim (result is none) == demands.is_empty()
  claim if result is some(verdict) {
    verdict.follows == demands.all(demand => demand.answer is not none)
  }

  telling = try (demands.first_where(demand => demand.answer is none) else demands.first())
  Verdict { follows: telling.answer is not none, call: telling.answer else telling.call }
}

fn Survey.fragments(self, rule: Rule, demands: Demands, revised: Revised) -> Set<PlaceId> {
  var broken = Set<PlaceId>(), callers = Set<PlaceId>()
  for place, all in demands {
    if all.any(demand => demand.is_open and demand.answer is none) {
      broken.add(place)
      callers.extend(@callers[place].filter(caller => not @is_remote[caller]))
    }
  }

  completed =
    callers.keys().flat_map(caller => @completed_by(caller, rule, demands, broken, revised))
  graph.reachable(
    completed,
    fragment => helpers_among(demands[fragment].filter(demand => demand.is_open), broken),
  )
}

// Returns the broken helpers to which a caller supplies what they lack.
fn Survey.completed_by(
  self,
  caller: PlaceId,
  rule: Rule,
  demands: Demands,
  broken: Set<PlaceId>,
  revised: Revised,
) -> List<PlaceId> {
  place = @places[caller]
  methods = rule.methods()

  // It's the caller's fault, and not a helper's, if it throws away the function that would do that.
  calls =
    @calls_in(caller, methods, revised) + place.skipped.filter(call => methods.has(call.method))

  // A helper that follows the rule by itself is left out. Otherwise a function that runs one test
  // after another would let each good test excuse the bad ones.
  others = calls.filter(call => not is_self_contained(call, demands, broken))
  var answered = demands_of(rule, place, others).filter(demand => demand.answer is not none)

  // But it does count for a helper that's under way at the same time.
  if place.timings is not none and others.size < calls.size {
    wanting = others.filter(call => call.helper is some(helper) and broken.has(helper))
    for span in Set.of(wanting.map(call => place.timing_of(call).span)) {
      together = calls.filter(
        call => place.timing_of(call).span.overlaps(span)
          or not is_self_contained(call, demands, broken)
      )
      answered.extend(
        demands_of(rule, place, together)
          .filter(demand => demand.answer is not none and place.timing_of(demand.call).span == span)
      )
    }
  }

  helpers_among(answered, broken)
}

fn is_self_contained(call: Call, demands: Demands, broken: Set<PlaceId>) -> Bool {
  call.helper is some(helper) and demands.has(helper) and not broken.has(helper)
}

fn helpers_among(demands: [Demand], places: Set<PlaceId>) -> List<PlaceId> {
  demands.filter_map(demand => demand.call.helper).filter(helper => places.has(helper))
}
