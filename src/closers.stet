// Learns which methods close an object, from what the code defers or leaves to a cleanup.
import ./go_source { Codebase, Function, Paths }
import ./members { Members }
import ./paths { sites_before }
import ./places { Place }
import ./rules { Call, Method, PlaceId }

// Each type's closers, with their openers. If one has none, any call opens it.
pub type Closers = Map<(Text, Method), Method?>

// A call that's deferred or left to a cleanup, and the last one that was made before that.
data Registration { method: Method, after: Method? }

fn Registration.is_told_by(self, place: PlaceId, places: Members) -> Bool {
  places.tells_of(place, @method) and places.tells_of(place, @after else @method)
}

// Only the calls that are visible to a type's users can close or open anything.
pub fn find(
  all: [Place],
  by_type: Map<Text, Members>,
  codebase: Codebase,
  min_support: Int,
  is_visible: fn(Str, Call) -> Bool,
) -> Closers {
  known = registrations(all, codebase, (id, call) => {
    all[id].has_type(name => by_type[name].tells_of(id, call.method) and is_visible(name, call))
  })

  var support = Map<(Text, Method), Int>(), votes = Map<(Text, Method), Map<Method?, Int>>()
  for type_name, places in by_type {
    for id, _ in places.places {
      registered = known[id].filter(one => one.is_told_by(id, places))
      for method in Set.of(registered.map(one => one.method)) {
        support.increment((type_name, method))
      }

      for one in registered {
        votes.get_or_insert((type_name, one.method), Map()).increment(one.after)
      }
    }
  }

  votes.retain((closer, _) => support[closer] >= min_support)
  Map.of_pairs(votes.map((closer, tally) => (copy closer, most_counted(tally, codebase))))
}

// A tie goes to any call, which is none, and otherwise by name.
fn most_counted(tally: Map<Method?, Int>, codebase: Codebase) -> Method? {
  named = tally.keys().filter_map(opener => opener)
  best = try named.min_by(opener => (-tally[opener], codebase.methods[opener][..]))
  if tally[best] > (tally.get(none) else 0) { best } else { none }
}

// Helpers come before their callers, except in a recursion. That's gone over until nothing is
// added.
fn registrations(
  all: [Place],
  codebase: Codebase,
  counts: fn(PlaceId, Call) -> Bool,
) -> List<List<Registration>> {
  var known = List.filled(all.size, List<Registration>())
  loop {
    var has_grown = false
    for id, place in all {
      calls = place.calls.filter(call => counts(id, call))
      found = registered_by(codebase.functions[place.function], calls, known)
      if found.size <= known[id].size { continue }
      known[id] = found
      has_grown = true
    }

    if not has_grown { return known }
  }
}

fn registered_by(
  function: Function,
  calls: [Call],
  known: [List<Registration>],
) -> List<Registration> {
  paths = function.paths else return []

  // One run of a helper may have several steps, and counts once.
  var found = Set<(Size, Registration)>()
  for call in calls {
    start = function.steps[call.step].timing.span.first
    method = call.method
    if paths.sources[start].is_put_off {
      found.add((start, Registration { method, after: last_before(paths, calls, start)?.method }))
    } else if call.helper is some(helper) {
      for inner in known[helper].filter(inner => inner.method == method) {
        after = inner.after else opener_in(last_before(paths, calls, start), method, known)
        found.add((start, Registration { method, after }))
      }
    }
  }

  found.map(((_, registration)) => registration)
}

// Takes a caller's last call before a helper that registers a closer at once. Where one check is
// run after another, that's how the earlier one closed the object, and it opens nothing.
fn opener_in(last: Call?, closer: Method, known: [List<Registration>]) -> Method? {
  call = try last
  was_put_off = call.helper is some(helper) and known[helper].any(one => one.method == call.method)
  if was_put_off or call.method == closer { none } else { call.method }
}

// Returns the last call that's made before a step runs, or else before it's put off.
fn last_before(paths: Paths, calls: [Call], step: Size) -> Call? {
  source = paths.sources[step]
  earlier = sites_before(paths, source.site)
  calls.last_where(call => {
    other = paths.sources[call.step]
    is_beside = other.site == source.site and call.step < step and not source.is_put_off
    other.phase is :in_order and (is_beside or earlier.has(other.site))
  })
}
