// Says which places each type's habits are about. A place has its own types, and if one of those is
// an interface, it also has the types that its callers pass for it.
import ./go_source { Codebase }
import ./kinds { Kinds }
import ./places { Place }
import ./rules { Method, PlaceId }

pub data Member {
  // Its calls suggest rules and closers. Otherwise it's only judged by those that others suggest.
  is_telling: Bool,

  // It only gives its helpers their types, and isn't judged.
  is_temporary: Bool = false,

  // If it's only passed the type, these are the methods of its own interfaces.
  interface: Frozen<Set<Method>>? = none,

  // Methods that are a test's own, or whose calls go to another object.
  left_out: Set<Method>,
}

// The default is an interface that's passed nothing, so that any caller may excuse any helper.
pub data Members {
  places: Map<PlaceId, Member> = Map(),  // with helpers before their callers
  methods: Set<Method> = Set(),
  is_interface: Bool = true,
}

// Whether a place may be judged by a rule that names a method.
pub fn Members.answers_for(self, place: PlaceId, method: Method) -> Bool {
  member = @places.get(place) else return false
  if member.is_temporary or member.left_out.has(method) { return false }
  interface = member.interface else return true
  interface.has(method) and @methods.has(method)
}

pub fn Members.tells_of(self, place: PlaceId, method: Method) -> Bool {
  @answers_for(place, method) and @places[place].is_telling
}

// What's done to an object of one type makes up for nothing that's lacking on another. But an
// interface's own habits are about whatever it holds.
pub fn Members.may_excuse(self, caller: PlaceId, helper: PlaceId) -> Bool {
  @places.has(caller) or (@is_interface and @places.get(helper)?.interface is none)
}

pub fn by_type(all: [Place], codebase: Codebase) -> Map<Text, Members> {
  kinds = Kinds(codebase)
  var test_methods = Map<Text, Set<Method>>(), found = Map<Text, Members>()
  for typed in codebase.test_methods {
    test_methods.get_or_insert(typed.type_name, Set()).add(typed.method)
  }

  for id, place in all {
    // Most tests use their own handle, each in its own way, and findings about that would bury the
    // rest.
    var left_out = Set<Method>()
    for type_name, _ in place.types() {
      if test_methods.get(type_name) is some(methods) { left_out.add_all(methods) }
    }

    for type_name, is_telling in place.types() {
      edit members = found.get_or_insert_by(type_name, () => Members {
        methods: kinds.methods_of(type_name),
        is_interface: kinds.is_interface(type_name),
      })

      members.places[id] = Member { is_telling, is_temporary: place.is_temporary, left_out }
    }
  }

  interfaces =
    all.map(place => kinds.interface_among(place.types().keys()).map(set => Frozen.of(copy set)))
  passings = all.map(place => passings_by(place, interfaces))
  for _, edit members in found { members.pass_down(passings, interfaces) }
  found
}

// A place's object goes to a helper that takes an interface, but for the calls of some methods.
data Passing { helper: PlaceId, lost: List<Method> }

fn passings_by(place: Place, interfaces: [Frozen<Set<Method>>?]) -> Set<Passing> {
  var found = Set<Passing>()
  for call in place.calls + place.skipped {
    if call.helper is some(helper) and interfaces[helper] is not none {
      found.add(Passing { helper, lost: copy place.lost_by(call) })
    }
  }

  found
}

// A helper is left out for a method only if that's lost on every way down to it.
fn Members.pass_down(edit self, passings: [Set<Passing>], interfaces: [Frozen<Set<Method>>?]) {
  if @methods.is_empty() { return }

  var pending = @places.keys()
  while pending.pop() is some(caller) {
    for passing in passings[caller] {
      var left_out = @places[caller].left_out.union(Set.of(passing.lost))
      if @places.get(passing.helper) is some(known) {
        if known.interface is none or left_out.has_all(known.left_out) { continue }
        left_out = left_out.intersection(known.left_out)
      }

      interface = interfaces[passing.helper]
      @places[passing.helper] = Member { is_telling: true, interface, left_out }
      pending.push(passing.helper)
    }
  }

  @places = Map.of(@places.keys().sorted(), id => (id, copy @places[id]))
}
