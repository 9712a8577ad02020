// Answers questions about the codebase's types.
import ./go_source { Codebase, Object, Possibility, TypedMethod }
import ./rules { Method }

data Kind { is_interface: Bool, methods: Set<Method> }

pub type Kinds {
  by_name: Map<Text, Kind>,
  test_methods: Map<Text, List<TypedMethod>>,

  // These are by variable.
  guises: Map<Size, List<Object>>,
  possibilities: Map<Size, List<Possibility>>,
}

pub fn Kinds.new(codebase: Codebase) -> Kinds {
  Kinds {
    by_name: Map.of(
      codebase.types,
      one => (copy one.name, Kind { is_interface: one.is_interface, methods: Set.of(one.methods) }),
    ),
    test_methods: codebase.test_methods.group_by(typed => copy typed.type_name),
    guises: codebase.guises.group_by(guise => guise.variable),
    possibilities: codebase.possibilities.group_by(possible => possible.object.variable),
  }
}

pub fn Kinds.test_methods_of(self, names: [Text]) -> Set<Method> {
  var found = Set<Method>()
  for name in names {
    if @test_methods.get(name) is some(all) { found.extend(all.map(typed => typed.method)) }
  }

  found
}

pub fn Kinds.possibilities_of(self, object: Object) -> List<Possibility> {
  all = @possibilities.get(object.variable) else return []
  all.filter(possible => possible.object.path == object.path)
}

pub fn Kinds.guises_of(self, object: Object) -> List<Text> {
  all = @guises.get(object.variable) else return []
  all.filter(guise => guise.path == object.path).map(guise => copy guise.type_name)
}

pub fn Kinds.is_interface(self, name: Str) -> Bool { @by_name.get(name)?.is_interface == true }

pub fn Kinds.methods_of(self, name: Str) -> Set<Method> {
  kind = @by_name.get(name) else return Set()
  kind.methods
}

// Returns all the methods of the interfaces among some types, or none if there's no interface.
pub fn Kinds.interface_among(self, names: [Text]) -> Set<Method>? {
  interfaces = names.filter(name => @is_interface(name))
  if interfaces.is_empty() { return none }
  Set.of(interfaces.flat_map(name => @by_name[name].methods.keys()))
}

// Whether the source leaves open which type the object really has.
pub fn Kinds.is_only_interface(self, object: Object) -> Bool {
  @is_interface(object.type_name) and @guises_of(object).all(name => @is_interface(name))
}

// Whether an interface's object may have another type, which would say more about it.
pub fn Kinds.narrows(self, name: Str, interface: Str) -> Bool {
  kind = @by_name.get(name) else return false
  known = @by_name[interface].methods
  if kind.is_interface { not known.has_all(kind.methods) } else { kind.methods.has_all(known) }
}
