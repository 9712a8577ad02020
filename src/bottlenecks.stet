// Finds the places that every way through some helpers has to pass, without listing the ways.
import graph
import ./rules { PlaceId }

pub type Places = Set<PlaceId>

// For each place that some way reaches, what all those ways have in common.
pub type Bottlenecks = Map<PlaceId, Places>

// Hands sets on from place to place. Each keeps only what's in all the sets that reach it.
pub fn spread(
  take pending: List<(PlaceId, Places)>,
  onward: fn(PlaceId, Places) -> List<(PlaceId, Places)>,
) -> Bottlenecks {
  var found = Bottlenecks()
  while pending.pop() is some((id, given)) {
    if found.get(id) is some(known) and given.has_all(known) { continue }
    found[id] = common(found.get(id), given)
    pending.extend(onward(id, found[id]))
  }

  found
}

// Returns what's left in common once there's one more set. `so_far` is none if it's the first.
pub fn common(so_far: read Places?, next: Places) -> Places {
  if so_far is some(known) { known.intersection(next) } else { next }
}

// Gives each start, and each place below one, the marks that are met on every way down from it. A
// way goes on into a helper, or ends at a none. A place is left out if none of its ways ends.
pub fn below(
  starts: [PlaceId],
  ways_from: fn(PlaceId) -> List<PlaceId?>,
  marks_of: fn(PlaceId) -> Places,
) -> Bottlenecks {
  var ends = List<(PlaceId, Places)>(), callers = Map<PlaceId, Places>()
  _ = graph.reachable(starts, id => {
    ways = ways_from(id)
    if ways.has(none) {
      ends.push((id, marks_of(id)))
      return []
    }

    helpers = ways.filter_map(way => way)
    for helper in helpers { callers.get_or_insert(helper, Set()).add(id) }
    helpers
  })

  spread(ends, (id, marks) => {
    above = callers.get(id) else return []
    above.map(caller => (caller, marks.union(marks_of(caller))))
  })
}
