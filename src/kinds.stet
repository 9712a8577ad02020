// Answers questions about the codebase's types.
import ./go_source { Codebase, Object }
import ./rules { Method }

data Kind { is_interface: Bool, methods: Set<Method> }

pub type Kinds { by_name: Map<Text, Kind>, guises: Map<Size, List<Object>> }

pub fn Kinds.new(codebase: Codebase) -> Kinds {
  var guises = Map<Size, List<Object>>()
  for guise in codebase.guises { guises.get_or_insert(guise.variable, []).push(guise) }
  by_name = Map.of(
    codebase.types,
    one => (copy one.name, Kind { is_interface: one.is_interface, methods: Set.of(one.methods) }),
  )
  Kinds { by_name, guises }
}

pub fn Kinds.guises_of(self, object: Object) -> List<Text> {
  all = @guises.get(object.variable) else return []
  all.filter(guise => guise.path == object.path).map(guise => copy guise.type_name)
}

pub fn Kinds.is_interface(self, name: Str) -> Bool { @by_name.get(name)?.is_interface == true }

pub fn Kinds.methods_of(self, name: Str) -> Set<Method> {
  kind = @by_name.get(name) else return Set()
  kind.methods
}

// Returns all the methods of the interfaces among some types, or none if there's no interface.
pub fn Kinds.interface_among(self, names: [Text]) -> Set<Method>? {
  interfaces = names.filter(name => @is_interface(name))
  if interfaces.is_empty() { return none }
  Set.of(interfaces.flat_map(name => @by_name[name].methods.keys()))
}

// Whether the source leaves open which type the object really has.
pub fn Kinds.is_only_interface(self, object: Object) -> Bool {
  @is_interface(object.type_name) and @guises_of(object).all(name => @is_interface(name))
}

// Whether an interface's object may have another type, which would say more about it.
pub fn Kinds.narrows(self, name: Str, interface: Str) -> Bool {
  kind = @by_name.get(name) else return false
  known = @by_name[interface].methods
  if kind.is_interface { not known.has_all(kind.methods) } else { kind.methods.has_all(known) }
}
