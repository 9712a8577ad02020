// Sets the calls of blamed helpers aside, and works out what their callers are left with.
import graph
import ./go_source { Range }
import ./places { Place }
import ./rules { Call, PlaceId }

// Some places' calls of a rule's methods, in order.
pub type CallsByPlace = Map<PlaceId, List<Call>>

pub data Blame {
  blamed: Set<PlaceId>,
  at_fault: Set<PlaceId>,  // those, and the places that run one of them, at any depth
}

// Returns the calls that would be left if the blamed places made none, for the places that run one,
// among `starts` and their helpers.
pub fn Blame.calls_left(
  self,
  all: [Place],
  starts: [PlaceId],
  calls_of: fn(PlaceId) -> List<Call>,
) -> CallsByPlace {
  var real = CallsByPlace(), callers = Map<PlaceId, List<PlaceId>>()
  affected = graph.reachable(starts.filter(id => @at_fault.has(id)), id => {
    if @blamed.has(id) { return [] }
    real[id] = calls_of(id)
    var helpers = real[id].filter_map(call => call.helper)
    helpers.dedup()
    helpers.retain(helper => @at_fault.has(helper))
    for helper in helpers { callers.get_or_insert(helper, []).push(id) }
    helpers
  })

  var summaries = Map.of(affected.keys(), id => (id, List<Call>())), left = CallsByPlace()

  // Helpers come before their callers, except in a recursion. That's gone over until nothing gains
  // a method, as it was for the real calls.
  var stale = affected.difference(@blamed)
  in_order = stale.keys().sorted()
  loop {
    var has_grown = false
    for id in in_order {
      if not stale.has(id) { continue }
      _ = stale.swap_remove(id)

      place = all[id]
      left[id] = with_summaries(all, place, real[id], summaries)
      summary = place.summary(left[id])
      if summary == summaries[id] { continue }

      if place.method_count(summary) > place.method_count(summaries[id]) { has_grown = true }
      if callers.get(id) is some(its_callers) { stale.extend(its_callers) }
      summaries[id] = summary
    }

    if not has_grown { return left }
  }
}

// Gives a place what's left of each helper that has a summary. Its own list can't just be filtered,
// since that has only a helper's first and last call of each method, which may be blamed ones.
fn with_summaries(all: [Place], place: Place, real: [Call], summaries: CallsByPlace) -> List<Call> {
  var calls = List<Call>()
  for run in real.chunks_by(call => (call.step, call.helper)) {
    if run[0].helper is some(helper) and summaries.get(helper) is some(summary) {
      parts = place.parts_run_by(run[0])
      for call in summary {
        // An interface's other methods may go to another object.
        if all[helper].is_in(call, parts) and run.any(seen => seen.method == call.method) {
          calls.push(Call { ..run[0], method: call.method })
        }
      }
    } else {
      calls.extend(run)
    }
  }

  calls
}

// Returns the blamed helper that's the first to make a call when a place runs.
pub fn Blame.first_run_by(self, all: [Place], start: PlaceId) -> PlaceId? {
  claim if result is some(helper) { @blamed.has(helper) }

  var pending: List<(PlaceId, Range?)> = [(start, none)], seen = Set<(PlaceId, Range?)>()
  while pending.pop() is some((id, parts)) {
    if @blamed.has(id) { return id }
    if seen.has((id, parts)) { continue }
    seen.add((id, parts))

    place = all[id]
    for call in reverse place.calls {
      helper = call.helper else continue
      if @at_fault.has(helper) and place.is_in(call, parts) {
        pending.push((helper, place.parts_run_by(call)))
      }
    }
  }

  none
}
