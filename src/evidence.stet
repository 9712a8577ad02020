// Decides which places follow a rule, and which break it.
//
// A call shows up in its own function and in all of that function's callers, but it's counted in
// only one: the innermost that isn't a fragment. A fragment is a helper that breaks the rule by
// itself, and leaves the rest to its callers, as one that only measures leaves them the powering.
// A wrapper leaves them the gap in which it runs their work.
import graph
import ./aside { Blame, CallsByPlace }
import ./bottlenecks { Bottlenecks, Places }
import ./go_source { Range }
import ./habits { Thresholds }
import ./members { Members }
import ./paths { sites_along }
import ./places { Place }
import ./rules { Call, Method, PlaceId, Rule }
import ./rulings { Course, Forgiveness, Ruling }

// The call is the expected one, or else the one that wanted it.
pub data Verdict {
  follows: Bool,
  call: Call,

  // The first blamed helper that the place runs, if it follows the rule apart from those.
  apart_from: PlaceId? = none,

  // The lines where its unforgiven paths end, if it breaks the rule and another path follows it.
  endings: List<Size> = [],
}

type Verdicts = Map<PlaceId, Verdict>

pub data Site { place: PlaceId, call: Call, apart_from: PlaceId?, endings: List<Size> }

// The counts and the lists all come from this one map, which can't hold a place twice.
pub data Evidence { verdicts: Map<PlaceId, Verdict> }

pub fn Evidence.support(self) -> Size { @verdicts.count((_, verdict) => verdict.follows) }

pub fn Evidence.breaks(self) -> Size { @verdicts.count((_, verdict) => not verdict.follows) }

pub fn Evidence.is_broken_at(self, place: PlaceId) -> Bool {
  @verdicts.get(place) is some(verdict) and not verdict.follows
}

pub fn Evidence.supporting(self) -> List<Site> {
  claim result.size == @support()
  claim every site in result { @verdicts.get(site.place)?.follows == true }
  claim every place, verdict in @verdicts {
    if verdict.follows {
      any site in result { site.place == place }
    }
  }

  @sites(true)
}

pub fn Evidence.breaking(self) -> List<Site> {
  claim result.size == @breaks()
  claim every site in result { @is_broken_at(site.place) }
  claim every place, verdict in @verdicts {
    verdict.follows or any site in result { site.place == place }
  }

  @sites(false)
}

fn Evidence.sites(self, follows: Bool) -> List<Site> {
  claim result.size == @verdicts.count((_, verdict) => verdict.follows == follows)
  claim every site in result {
    @verdicts.get(site.place)
      == Verdict { follows, call: site.call, apart_from: site.apart_from, endings: site.endings }
  }

  claim every place, verdict in @verdicts {
    if verdict.follows == follows { result.any(site => site.place == place) }
  }

  @verdicts.filter_map((place, verdict) => {
    if verdict.follows == follows {
      some(Site {
        place,
        call: verdict.call,
        apart_from: verdict.apart_from,
        endings: verdict.endings,
      })
    } else {
      none
    }
  })
}

// The places, indexed for weighing many rules.
pub type Survey {
  pub readonly places: List<Place>,
  positions: List<Map<Method, List<Size>>>,
  callers: List<List<PlaceId>>,

  // A temporary, or a place that makes only remote calls. It isn't judged, so it excuses nobody.
  is_aloof: List<Bool>,

  // Pairs of a caller and a function value that it only throws away.
  thrown_away: Set<(PlaceId, PlaceId)>,

  // The places of function values that all their callers throw away. They aren't counted.
  never_run: Set<PlaceId>,
}

pub fn Survey.new(take places: List<Place>) -> Survey {
  var positions = List.filled(places.size, Map<Method, List<Size>>())
  var callers = List.filled(places.size, List<PlaceId>())
  for id, place in places {
    for at, call in place.calls { positions[id].get_or_insert(call.method, []).push(at) }
    for call in place.calls + place.skipped {
      if call.helper is some(helper) and helper != id and callers[helper].last() != id {
        callers[helper].push(id)
      }
    }
  }

  is_aloof = places.map(
    place => place.is_temporary
      or (not place.calls.is_empty() and place.calls.all(call => place.is_remote(call)))
  )
  var thrown_away = Set<(PlaceId, PlaceId)>()
  for id, place in places {
    for helper in place.skipped.filter_map(call => call.helper) {
      if place.calls.all(call => call.helper != helper) { thrown_away.add((id, helper)) }
    }
  }

  var never_run = Set.of(thrown_away.map(((_, helper)) => helper))
  never_run.retain(helper => callers[helper].all(caller => thrown_away.has((caller, helper))))
  Survey { places, positions, callers, is_aloof, thrown_away, never_run }
}

// Returns a place's calls of these methods, in order.
fn Survey.calls_of(self, place: PlaceId, methods: [Method]) -> List<Call> {
  var found = List<Size>()
  for method in methods {
    if @positions[place].get(method) is some(positions) { found.extend(positions) }
  }

  found.sort()
  found.map(at => @places[place].calls[at])
}

// A call that the rule applies to, and the call that satisfies it.
data Demand {
  at: Size,
  call: Call,
  answer: Call?,

  // The helper that all the triggering calls come from, so that it faces this demand too.
  source: PlaceId?,

  // Whether a caller could supply the answer. It can fill a gap only if that spans two parts.
  is_open: Bool,

  // The source follows the rule on its own paths, so it doesn't matter how its calls look from
  // here.
  is_forgiven: Bool = false,
}

fn Demand.is_lacking(self) -> Bool { @is_open and @answer is none }

// Whether a place lacks something that a caller could supply. Its callers see all its calls, so
// they can't tell that it does if it's `broken_on_paths`, or that it doesn't if it's `forgiven`.
type Standing = sound | forgiven | broken_on_paths | broken

// A place's demands, with the answers that they have if all its calls are made.
data Wants {
  all: List<Demand>,
  standing: Standing,
  course: Course? = none,

  // It has several paths and is broken, or it runs a helper that is.
  hides_paths: Bool = false,
}

fn Wants.is_broken(self) -> Bool { @standing is :broken | :broken_on_paths }

// The demands of each place that has any.
type Demands = Map<PlaceId, Wants>

fn Wants.on_paths(self, course: Course, counts: fn(Demand) -> Bool) -> (Ruling, Call?) {
  course.judge(Map.of(@all, demand => (demand.at, counts(demand))))
}

// Corrects a place's standing by its own paths and its helpers'.
fn Wants.follow_paths(
  edit self,
  take course: Course?,
  demands: Demands,
  is_left_open: fn(Demand) -> Bool,
) {
  for edit demand in @all {
    helper = demands.get(demand.source else continue) else continue
    if demand.is_open and helper.hides_paths { @hides_paths = true }
    if helper.standing is not :forgiven { continue }

    // A helper isn't blamed for leaving open what its caller opened, so the caller has to be.
    if demand.answer is none and is_left_open(demand) {
      demand.source = none
    } else {
      demand.is_forgiven = true
    }
  }

  // Most searches can be spared, since they couldn't find anything that the demands don't show.
  ruling: Ruling = match course {
    some(known) if known.has_expected() and @all.any(demand => demand.is_open) =>
      @on_paths(known, demand => demand.is_open and not demand.is_forgiven).0
    else => :unjudged
  }

  lacks = match ruling {
    :breaks(_, _) => true
    :follows => false
    :unjudged => @all.any(demand => demand.is_lacking() and not demand.is_forgiven)
  }

  if lacks and @standing is :sound { @standing = :broken_on_paths }
  if not lacks and @standing is :broken { @standing = :forgiven }
  if lacks and course is not none { @hides_paths = true }
  @course = course
}

fn demands_of(rule: Rule, place: Place, calls: [Call]) -> List<Demand> {
  rule.occasions(calls).map(occasion => {
    (at, call) = (occasion.at, calls[occasion.at])
    answer = occasion.answer.map(found => calls[found])

    // A helper doesn't face this demand if it calls one of the rule's methods on another object.
    is_split = place.lost_by(call).any(method => rule.methods().has(method))
    source = if is_split { none } else { call.helper }
    :between(first, _) = rule.trigger else return Demand { at, call, answer, source, is_open: true }

    if place.timings is none {
      return Demand { at, call, answer, source: none, is_open: false }
    }

    opening =
      calls[..at].last_where(earlier => earlier.method == first) else panic("a gap has a start")
    (start, end) = (place.timing_of(opening), place.timing_of(call))
    is_one_run = opening.helper == call.helper and start.span == end.span
    Demand {
      at,
      call,
      answer,
      source: if is_one_run { source } else { none },
      is_open: start.part != end.part,
    }
  })
}

// No place is listed as following the rule, with no warning, if one of its helpers is blamed.
pub spec fn Evidence.warns_of_blamed_helpers(self, all: [Place]) -> Bool {
  every id, verdict in @verdicts {
    if verdict.follows and verdict.apart_from is none and all.get(id) is some(place) {
      every call in place.calls {
        if call.helper is some(helper) { not @is_broken_at(helper) }
      }
    }
  }
}

// A warning always names a place that's blamed.
pub spec fn Evidence.warns_only_of_blamed(self) -> Bool {
  every _, verdict in @verdicts {
    if verdict.apart_from is some(helper) { @is_broken_at(helper) }
  }
}

// Weighs a rule over the candidates, which are the places of the type that it's about. If the rule
// plainly can't meet the thresholds, only the places that break it are given. Paths are followed
// only if there's a `forgiveness`.
pub fn Survey.weigh(
  self,
  rule: Rule,
  candidates: [PlaceId],
  thresholds: Thresholds = Thresholds { support: 1, confidence: 0 },
  forgiveness: Forgiveness? = none,
  members: Members = Members {},
) -> Evidence {
  claim result.warns_of_blamed_helpers(@places) and result.warns_only_of_blamed()

  var methods = rule.methods(), demands = Demands()
  if forgiveness?.opener() is some(opener) { methods.push_unique(opener) }
  for id in candidates {
    @note_demands(edit demands, id, rule, forgiveness, @calls_of(id, methods))
  }

  for id, calls in take @retrying(rule, demands, methods) {
    @note_demands(edit demands, id, rule, forgiveness, calls)
  }

  fragments = @fragments(rule, demands, members)
  verdicts = @verdicts_on(demands.keys(), demands, fragments)
  breaking = verdicts.filter((_, verdict) => not verdict.follows)
  if breaking.is_empty() { return Evidence { verdicts } }

  // Setting calls aside is costly, and most rules are hopeless.
  hopeful = candidates.filter(id => not breaking.has(id) and @may_follow(id, rule))
  if not thresholds.allow(hopeful.size, breaking.size) { return Evidence { verdicts: breaking } }

  blame = @blame(breaking.keys())
  left = blame.calls_left(@places, hopeful, id => @calls_of(id, methods))
  @with_warnings(
    verdicts,
    @verdicts_apart(rule, forgiveness, candidates, demands, fragments, left),
    blame,
  )
}

fn Survey.blame(self, blamed: [PlaceId]) -> Blame {
  at_fault = graph.reachable(
    blamed,
    helper => @callers[helper].filter(caller => not @thrown_away.has((caller, helper))),
  )
  Blame { blamed: Set.of(blamed), at_fault }
}

// Helpers have to be noted before their callers.
fn Survey.note_demands(
  self,
  edit demands: Demands,
  id: PlaceId,
  rule: Rule,
  forgiveness: Forgiveness?,
  take calls: List<Call>,
) {
  place = @places[id]
  calls.retain(call => call.method == rule.expected or not place.is_remote(call))
  all = demands_of(rule, place, calls)
  if all.is_empty() {
    _ = demands.swap_remove(id)
    return
  }

  standing: Standing = if all.any(demand => demand.is_lacking()) { :broken } else { :sound }
  var wants = Wants { all, standing }
  if forgiveness is some(terms) {
    course = if place.paths is some(paths) {
      some(Course { paths, rule, calls, forgiveness: terms })
    } else {
      none
    }

    wants.follow_paths(
      course,
      demands,
      demand => terms.opener() is some(opener)
        and has_opened(demand.call.step, calls, opener, rule.expected),
    )
  }

  demands[id] = wants
}

// A check that tries again by calling itself has its answers from that run, so its slip would
// always be another run's. This returns the calls of each such place, without those answers.
fn Survey.retrying(self, rule: Rule, demands: Demands, methods: [Method]) -> CallsByPlace {
  if rule.trigger is not :before(_) | :after(_) { return CallsByPlace() }

  lacking = Map.of_pairs(demands.filter_map((id, wants) => {
    calls = wants.all.filter(demand => demand.is_lacking()).map(demand => demand.call)
    if wants.standing is :broken and calls.all(call => call.is_via_recursion) {
      some((id, calls))
    } else {
      none
    }
  }))

  passed = bottlenecks.below(
    lacking.values().flat_map(calls => calls.filter_map(call => call.helper)),
    id => @calls_of(id, [rule.expected]).map(call => call.helper),
    id => if lacking.has(id) { Set.of([id]) } else { Set() },
  )

  var found = CallsByPlace()
  for id, calls in lacking {
    if not calls.all(call => comes_back(call, id, passed)) { continue }

    // Its paths may show that each run either closes or hands on to the next, as a loop would.
    wants = demands[id]
    if wants.course is some(course) {
      strict = Course { ..course, calls: copy course.calls, forgiveness: :no_path }
      ruling = wants.on_paths(strict, demand => not comes_back(demand.call, id, passed)).0
      if ruling is not :breaks(_, _) { continue }
    }

    found[id] = @calls_of(id, methods)
      .filter(call => call.method != rule.expected or not comes_back(call, id, passed))
  }

  found
}

// Whether a call's helper has the expected call only by running its caller again.
fn comes_back(call: Call, caller: PlaceId, passed: Bottlenecks) -> Bool {
  call.helper is some(helper) and passed.get(helper)?.has(caller) == true
}

fn has_opened(step: Size, calls: [Call], opener: Method, closer: Method) -> Bool {
  calls.last_where(
    call => call.step < step and (call.method == opener or call.method == closer)
  )?.method == opener
}

// If this is false, the place doesn't follow the rule, whichever of its calls are set aside.
fn Survey.may_follow(self, place: PlaceId, rule: Rule) -> Bool {
  expected = @steps_calling(place, rule.expected) else return false
  :between(first, second) = rule.trigger else return true
  start = @steps_calling(place, first) else return false
  end = @steps_calling(place, second) else return false

  // A path needn't keep to the order of the steps, since a select reads all its cases first.
  start.first < end.last
    and (@places[place].paths is not none
      or expected.overlaps(Range { first: start.first, last: end.last }))
}

// Returns a place's steps from the first that calls a method to the last.
fn Survey.steps_calling(self, place: PlaceId, method: Method) -> Range? {
  positions = try @positions[place].get(method)
  calls = @places[place].calls
  Range { first: calls[try positions.first()].step, last: calls[try positions.last()].step }
}

fn Survey.verdicts_on(
  self,
  judged: [PlaceId],
  demands: Demands,
  fragments: Set<PlaceId>,
) -> Verdicts {
  claim every _, verdict in result { verdict.apart_from is none }

  var verdicts = Verdicts()
  for place in judged {
    if @verdict_on(place, demands, fragments) is some(verdict) { verdicts[place] = verdict }
  }

  verdicts
}

fn Survey.verdict_on(self, place: PlaceId, demands: Demands, fragments: Set<PlaceId>) -> Verdict? {
  if @never_run.has(place) { return none }

  wants = try demands.get(place)
  is_fragment = fragments.has(place)
  own = wants.all.filter(demand => {
    if is_fragment and demand.is_open { return false }
    helper = demand.source else return true
    not @places[helper].is_remote(demand.call)
      and (fragments.has(helper) or not demands.has(helper))
  })

  if wants.course is some(course) { return wants.verdict_by(course, own) }

  // A remote call gets nobody blamed, but its caller still isn't an example to follow.
  verdict = try judge(own)
  if verdict.follows == are_answered(wants.all) { verdict } else { none }
}

fn Wants.verdict_by(self, course: Course, own: [Demand]) -> Verdict? {
  if own.is_empty() { return none }
  counted = Set.of(own.map(demand => demand.at))
  (ruling, answer) = @on_paths(course, demand => counted.has(demand.at))
  if ruling is :breaks(at, endings) {
    return Verdict { follows: false, call: course.calls[at], endings }
  }

  verdict = Verdict { follows: true, call: try answer }
  if own.size == @all.size or @on_paths(course, demand => not demand.is_forgiven).0 is :follows {
    verdict
  } else {
    none
  }
}

// Judges the places that run a blamed helper again, by the calls that they have left. A helper that
// was excused stays so.
fn Survey.verdicts_apart(
  self,
  rule: Rule,
  forgiveness: Forgiveness?,
  candidates: [PlaceId],
  take demands: Demands,
  excused: Set<PlaceId>,
  left: CallsByPlace,
) -> Verdicts {
  changed = candidates.filter(id => left.has(id))
  for id in changed { @note_demands(edit demands, id, rule, forgiveness, left[id]) }

  fragments = @completed(rule, demands, changed, Members {}, left, excused)
  @verdicts_on(changed, demands, fragments)
}

// A place that runs a blamed helper is listed, with a warning, only if it follows the rule `apart`.
fn Survey.with_warnings(self, take verdicts: Verdicts, apart: Verdicts, blame: Blame) -> Evidence {
  proved require every _, verdict in verdicts { verdict.apart_from is none }
  proved require every place in blame.blamed { verdicts.get(place)?.follows == false }
  proved require every place, verdict in verdicts { verdict.follows or blame.at_fault.has(place) }
  claim result.warns_of_blamed_helpers(@places) and result.warns_only_of_blamed()

  // Which places break the rule doesn't change.
  claim every place, verdict in old verdicts { verdict.follows or result.is_broken_at(place) }
  claim every place, verdict in result.verdicts {
    verdict.follows or (old verdicts).get(place)?.follows == false
  }

  verdicts.retain(
    (place, verdict) => not (verdict.follows
      and @places[place].calls.any(
        call => call.helper is some(helper) and blame.at_fault.has(helper)
      ))
  )
  for place, verdict in apart {
    if verdict.follows
        and not verdicts.has(place)
        and blame.first_run_by(@places, place) is some(helper) {
      verdicts[place] = Verdict { ..verdict, apart_from: helper }
    }
  }

  Evidence { verdicts }
}

fn are_answered(demands: [Demand]) -> Bool {
  demands.all(demand => demand.answer is not none or demand.is_forgiven)
}

fn judge(demands: [Demand]) -> Verdict? {
  claim (result is none) == demands.is_empty()
  claim if result is some(verdict) {
    verdict.follows == demands.all(demand => demand.answer is not none)
  }

  telling = try (demands.first_where(demand => demand.answer is none) else demands.first())
  Verdict { follows: telling.answer is not none, call: telling.answer else telling.call }
}

fn Survey.fragments(self, rule: Rule, demands: Demands, members: Members) -> Set<PlaceId> {
  var callers = Set<PlaceId>()
  for place in broken_in(demands) {
    callers.extend(
      @callers[place].filter(caller => not @is_aloof[caller] and members.may_excuse(caller, place))
    )
  }

  callers.retain(
    caller => @positions[caller].has(rule.expected) or not @places[caller].skipped.is_empty()
  )
  if callers.is_empty() { return Set() }
  @completed(rule, demands, callers.keys(), members, CallsByPlace(), Set())
}

// Returns the places that lack something that a caller could supply, or whose helpers do.
fn broken_in(demands: Demands) -> Set<PlaceId> {
  Set.of(demands.filter_map((place, wants) => if wants.is_broken() or wants.hides_paths {
    some(place)
  } else {
    none
  }))
}

// Returns the fragments: the helpers that are already excused or that one of these callers
// completes, and the broken helpers of those. A place that's in `left` makes only the calls there.
fn Survey.completed(
  self,
  rule: Rule,
  demands: Demands,
  callers: [PlaceId],
  members: Members,
  left: CallsByPlace,
  excused: Places,
) -> Places {
  broken = broken_in(demands)
  culprits = culprits_of(broken, demands)
  suppliers = callers.flat_map(caller => {
    skipped = @places[caller].skipped.filter(call => call.method == rule.expected)
    (@calls_left(caller, [rule.expected], left) + skipped).filter_map(call => call.helper)
  })

  // Each helper that's excused may free more calls to excuse others.
  var found = excused.intersection(broken), tried: Bottlenecks? = none
  loop {
    unhelped_by = bottlenecks.below(
      suppliers,
      id => @sources_in(id, rule, demands, left),
      id => unhelped_through(id, culprits, found),
    )
    if tried is some(earlier) and earlier == unhelped_by { return found }

    var supplies = excused.intersection(broken).map(helper => (helper, Places()))
    for caller in callers {
      calls = @calls_left(caller, rule.methods(), left)
      for (call, unhelped) in @supplies_by(caller, calls, rule, demands, unhelped_by) {
        helper = call.helper else panic("a helper lacks it")

        // In a recursion, the caller is among its helper's helpers, and mustn't excuse itself.
        if members.may_excuse(caller, helper) {
          supplies.push((helper, unhelped.union(Set.of([caller]))))
        }
      }
    }

    found.add_all(fragments_from(supplies, demands, culprits))
    tried = unhelped_by
  }
}

// A call is no help to a broken helper that it comes through, or to that one's culprits until
// they're excused. So a good check that goes on to run a faulty one doesn't make up for it.
fn unhelped_through(helper: PlaceId, culprits: Bottlenecks, excused: Places) -> Places {
  behind = culprits.get(helper) else return Set()
  behind.filter(place => place == helper or not excused.has(place))
}

fn Survey.calls_left(self, place: PlaceId, methods: [Method], left: CallsByPlace) -> List<Call> {
  calls = left.get(place) else return @calls_of(place, methods)
  calls.filter(call => methods.has(call.method))
}

// A broken place's culprits are itself, and the helpers that all its lacking calls come through.
fn culprits_of(broken: Places, demands: Demands) -> Bottlenecks {
  var found = bottlenecks.below(
    broken.keys(),
    id => demands[id].all
      .filter(demand => demand.is_lacking() and not demand.is_forgiven)
      .map(demand => if demand.source is some(helper) and broken.has(helper) {
        some(helper)
      } else {
        none
      }),
    id => Set.of([id]),
  )
  for id in broken { _ = found.get_or_insert_by(id, () => Set.of([id])) }
  found
}

// Returns the helper that each of a place's expected calls comes from, or none for one of its own.
fn Survey.sources_in(
  self,
  place: PlaceId,
  rule: Rule,
  demands: Demands,
  left: CallsByPlace,
) -> List<PlaceId?> {
  // It runs no broken helper, so there's no need to look inside.
  if not rule.trigger.methods().all(method => @positions[place].has(method)) { return [none] }

  // A good test supplies no more from inside a broken suite than it does in the runner itself.
  is_broken = demands.get(place)?.standing == :broken
  @calls_left(place, [rule.expected], left)
    .filter(call => not (is_broken and is_self_contained(call, rule, demands)))
    .map(call => call.helper)
}

// Hands each supply down from its helper to the broken helpers of that. It comes with the places
// that it's no help to, and stops at any place that has one of those as a culprit.
fn fragments_from(
  supplies: [(PlaceId, Places)],
  demands: Demands,
  culprits: Bottlenecks,
) -> Places {
  reached = bottlenecks.spread(helpful(supplies, culprits), (id, unhelped) => {
    open = demands[id].all.filter(demand => demand.is_open)
    helpers = Set.of(open.filter_map(demand => demand.call.helper))
    helpful(helpers.map(helper => (helper, copy unhelped)), culprits)
  })

  Set.of(reached.keys().filter(place => demands[place].is_broken()))
}

fn helpful(supplies: [(PlaceId, Places)], culprits: Bottlenecks) -> List<(PlaceId, Places)> {
  supplies.filter(
    ((helper, unhelped)) => culprits.get(helper) is some(behind) and not behind.has_any(unhelped)
  )
}

// A helper's call that lacks something, which its caller has. With it are the places that the
// caller's calls are all no help to.
type Supply = (Call, Places)

fn Survey.supplies_by(
  self,
  caller: PlaceId,
  take calls: List<Call>,
  rule: Rule,
  demands: Demands,
  unhelped_by: Bottlenecks,
) -> List<Supply> {
  place = @places[caller]
  methods = rule.methods()

  // It's the caller's fault, and not a helper's, if it throws away the function that would do that.
  calls.append(place.skipped.filter(call => methods.has(call.method)))

  // A helper that follows the rule by itself is left out. Otherwise a function that runs one test
  // after another would let each good test excuse the bad ones.
  others = calls.filter(call => not is_self_contained(call, rule, demands))
  var found = supplied(rule, place, others, demands, unhelped_by)

  // But it does count for a helper that's under way at the same time.
  if place.timings is not none and others.size < calls.size {
    wanting = others.filter(call => may_lack(call, demands))
    for span in Set.of(wanting.map(call => place.timing_of(call).span)) {
      together = calls.filter(
        call => is_beside(call, place.timing_of(call).span, span, demands)
          or not is_self_contained(call, rule, demands)
      )
      found.extend(
        supplied(rule, place, together, demands, unhelped_by)
          .filter(((call, _)) => place.timing_of(call).span == span)
      )
    }
  }

  found
}

fn may_lack(call: Call, demands: Demands) -> Bool {
  helper = demands.get(call.helper else return false) else return false
  helper.is_broken() or helper.hides_paths
}

// A helper that lacks the expected call only on some paths still wants it, but supplies it to
// nobody.
fn is_self_contained(call: Call, rule: Rule, demands: Demands) -> Bool {
  helper = demands.get(call.helper else return false) else return false
  helper.standing is not :broken and (call.method == rule.expected or not helper.hides_paths)
}

// Whether a call's run is under way along with the one that's `wanting`.
fn is_beside(call: Call, run: Range, wanting: Range, demands: Demands) -> Bool {
  if run != wanting { return run.overlaps(wanting) }
  not (call.helper is some(helper) and demands.get(helper)?.hides_paths == true)
}

// Returns what some calls supply to the helpers among them. Since a caller would never be blamed
// for a path that it can't see, it has to supply that on a path that runs the helper.
fn supplied(
  rule: Rule,
  place: Place,
  calls: [Call],
  demands: Demands,
  unhelped_by: Bottlenecks,
) -> List<Supply> {
  lacking = lacking_in_helpers(rule, place, calls, demands)
  if lacking.is_empty() { return [] }

  // In this order, each answer comes before the calls that it's for.
  var order = List<Size>.filled_by(calls.size, at => at)
  if rule.trigger is :after(_) { order.reverse() }
  if rule.trigger is :together(_) { order.sort_by(at => calls[at].method != rule.expected) }

  answered(rule, calls, order, unhelped_by, at => lacking.has(at)).flat_map(supply => {
    call = supply.0
    helper = demands[call.helper else panic("a helper lacks it")]
    if helper.standing is :broken { return [copy supply] }

    all = place.paths else return [copy supply]
    sites = sites_along(all, all.sources[call.step].site)
    along = order.filter(at => sites.has(all.sources[calls[at].step].site))
    answered(rule, calls, along, unhelped_by, at => calls[at] == call and lacking.has(at))
  })
}

// Goes through some of the calls, and returns the lacking ones that have been answered by then.
fn answered(
  rule: Rule,
  calls: [Call],
  order: [Size],
  unhelped_by: Bottlenecks,
  is_lacking: fn(Size) -> Bool,
) -> List<Supply> {
  var found = List<Supply>(), unhelped: Places? = none
  for at in order {
    call = calls[at]
    if rule.trigger is :between(first, _) and call.method == first { unhelped = none }
    if unhelped is some(places) and is_lacking(at) { found.push((call, copy places)) }
    if call.method != rule.expected { continue }

    unhelped = match call.helper {
      some(helper) => bottlenecks.common(unhelped, unhelped_by.get(helper) else continue)
      none => Places()
    }
  }

  found
}

// Returns the positions of the calls that lack something in their own run of a helper. If it lacks
// that only on some paths, they may be any that the rule applies to.
fn lacking_in_helpers(rule: Rule, place: Place, calls: [Call], demands: Demands) -> Set<Size> {
  var runs = Map<(PlaceId, Range), List<Size>>()
  for at, call in calls {
    if call.helper is some(helper) and may_lack(call, demands) {
      runs.get_or_insert((helper, place.timing_of(call).span), []).push(at)
    }
  }

  var found = Set<Size>()
  for (helper, _), run in runs {
    for occasion in rule.occasions(run.map(at => calls[at])) {
      if occasion.answer is none or demands[helper].standing is not :broken {
        found.add(run[occasion.at])
      }
    }
  }

  found
}
