// Says which places each type's habits are about. A place may have several types.
import ./go_source { Codebase }
import ./places { Place }
import ./rules { Method, PlaceId }

pub data Member {
  // Its calls suggest rules and closers. Otherwise it's only judged by those that others suggest.
  is_telling: Bool,

  // It's left out for the rules that name one of these.
  left_out: Set<Method>,
}

pub fn Member.answers_for(self, method: Method) -> Bool { not @left_out.has(method) }

// One type's places, with helpers before their callers.
pub data Members { places: Map<PlaceId, Member> = Map() }

pub fn Members.answers_for(self, place: PlaceId, method: Method) -> Bool {
  @places.get(place) is some(member) and member.answers_for(method)
}

pub fn Members.tells_of(self, place: PlaceId, method: Method) -> Bool {
  @answers_for(place, method) and @places[place].is_telling
}

pub fn by_type(all: [Place], codebase: Codebase) -> Map<Text, Members> {
  var test_methods = Map<Text, Set<Method>>(), found = Map<Text, Members>()
  for typed in codebase.test_methods {
    test_methods.get_or_insert(typed.type_name, Set()).add(typed.method)
  }

  for id, place in all {
    // Most tests use their own handle, each in its own way, and findings about that would bury the
    // rest.
    var left_out = Set<Method>()
    for type_name, _ in place.types() {
      if test_methods.get(type_name) is some(methods) { left_out.add_all(methods) }
    }

    for type_name, is_telling in place.types() {
      found.get_or_insert(type_name, Members {}).places[id] = Member { is_telling, left_out }
    }
  }

  found
}
