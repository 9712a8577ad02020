// Says which places each type's habits are about. A place has its own types, and if one of those is
// an interface, it also has the types that it may be assigned, or that its callers pass for it.
import ./go_source { Codebase }
import ./kinds { Kinds }
import ./places { Place }
import ./rules { Method, PlaceId }

pub data Member {
  // Its calls suggest rules and closers. Otherwise it's only judged by those that others suggest.
  is_telling: Bool,

  // Otherwise it only gives its helpers the type.
  is_judged: Bool = true,

  // If the type is only one that it may be given, these are the methods of its own interfaces.
  interface: Frozen<Set<Method>>? = none,

  // Methods that are a test's own, or whose calls go to another object.
  left_out: Set<Method>,
}

// The default is an interface that's passed nothing, so that any caller may excuse any helper.
pub data Members {
  places: Map<PlaceId, Member> = Map(),  // with helpers before their callers
  methods: Set<Method> = Set(),
  is_interface: Bool = true,
}

// Whether a place may be judged by a rule that names a method.
pub fn Members.answers_for(self, place: PlaceId, method: Method) -> Bool {
  member = @places.get(place) else return false
  if not member.is_judged or member.left_out.has(method) { return false }
  interface = member.interface else return true
  interface.has(method) and @methods.has(method)
}

pub fn Members.tells_of(self, place: PlaceId, method: Method) -> Bool {
  @answers_for(place, method) and @places[place].is_telling
}

// What's done to an object of one type makes up for nothing that's lacking on another. But an
// interface's own habits are about whatever it holds.
pub fn Members.may_excuse(self, caller: PlaceId, helper: PlaceId) -> Bool {
  @places.has(caller) or (@is_interface and @places.get(helper)?.interface is none)
}

pub fn by_type(all: [Place], codebase: Codebase) -> Map<Text, Members> {
  kinds = Kinds(codebase)
  interfaces =
    all.map(place => kinds.interface_among(place.types().keys()).map(set => Frozen.of(copy set)))

  var found = Map<Text, Members>()
  for id, place in all {
    for type_name, member in memberships(place, interfaces[id], kinds) {
      edit members = found.get_or_insert_by(type_name, () => Members {
        methods: kinds.methods_of(type_name),
        is_interface: kinds.is_interface(type_name),
      })

      members.places[id] = member
    }
  }

  passings = all.map(place => passings_by(place, interfaces))
  for _, edit members in found { members.pass_down(passings, interfaces) }
  found
}

// Returns a place's own types, and those that its interface may be given.
fn memberships(place: Place, interface: Frozen<Set<Method>>?, kinds: Kinds) -> Map<Text, Member> {
  // Most tests use their own handle, each in its own way, and findings about that would bury the
  // rest.
  left_out = kinds.test_methods_of(place.types().keys())

  var found = Map<Text, Member>()
  for type_name, is_telling in place.types() {
    found[type_name] = Member { is_telling, is_judged: not place.is_temporary, left_out }
  }

  for possible in kinds.possibilities_of(place.object) {
    type_name = possible.object.type_name
    if interface is none or found.has(type_name) { continue }
    found[type_name] = Member {
      is_telling: false,
      is_judged: not possible.has_other_name,
      interface,
      left_out: left_out.union(kinds.test_methods_of([type_name])),
    }
  }

  found
}

// A place's object goes to a helper that takes an interface, but for the calls of some methods.
data Passing { helper: PlaceId, lost: List<Method> }

fn passings_by(place: Place, interfaces: [Frozen<Set<Method>>?]) -> Set<Passing> {
  var found = Set<Passing>()
  for call in place.calls + place.skipped {
    if call.helper is some(helper) and interfaces[helper] is not none {
      found.add(Passing { helper, lost: copy place.lost_by(call) })
    }
  }

  found
}

// A helper is left out for a method only if that's lost on every way down to it.
fn Members.pass_down(edit self, passings: [Set<Passing>], interfaces: [Frozen<Set<Method>>?]) {
  if @methods.is_empty() { return }

  var pending = @places.keys()
  while pending.pop() is some(caller) {
    for passing in passings[caller] {
      var left_out = @places[caller].left_out.union(Set.of(passing.lost))
      if @places.get(passing.helper) is some(known) {
        if known.interface is none { continue }
        if known.is_telling and left_out.has_all(known.left_out) { continue }
        left_out = left_out.intersection(known.left_out)
      }

      interface = interfaces[passing.helper]
      @places[passing.helper] = Member { is_telling: true, interface, left_out }
      pending.push(passing.helper)
    }
  }

  @places = Map.of(@places.keys().sorted(), id => (id, copy @places[id]))
}
