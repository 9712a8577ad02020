// Works out all the calls that each function makes on each object, including through its helpers.
import graph
import ./go_source {
  Binding, Codebase, Function, HelperCall, Methods, Object, Paths, Range, Step, Timing,
}
import ./kinds { Kinds }
import ./rules { Call, Method, PlaceId }

// One function's use of one object.
pub data Place {
  function: Size,
  object: Object,
  calls: List<Call>,

  // Its types besides the one that its first call sees, and whether any call sees it as each.
  other_types: Map<Text, Bool> = Map(),

  // The calls that it would make too, if it ran the function values that it throws away.
  skipped: List<Call> = [],

  // For a step and its helper, the helper's methods whose calls go to another object. An interface
  // may have them from several.
  lost: Map<(Size, PlaceId), List<Method>> = Map(),

  // The object is an argument that has no variable.
  is_temporary: Bool = false,

  // How many helpers down the object is first named. It's 0 if this function calls it or passes it.
  distance: Size = 0,

  // One for each of the function's steps, if it or any helper that it calls runs in several parts.
  timings: Frozen<List<Timing>>? = none,

  // Along with those, the parts of its helper that each step runs.
  helper_parts: Frozen<List<Range?>>? = none,

  // The function's paths, if they were asked for and it doesn't run straight through.
  paths: Frozen<Paths>? = none,
}

pub fn Place.types(self) -> Map<Text, Bool> {
  var all = Map.of_pairs([(copy @object.type_name, true)])
  for type_name, is_seen in @other_types { all[type_name] = is_seen }
  all
}

pub fn Place.has_type(self, is_wanted: fn(Str) -> Bool) -> Bool {
  is_wanted(@object.type_name) or @other_types.any((type_name, _) => is_wanted(type_name))
}

fn Place.add_type(edit self, type_name: Str, is_seen: Bool) {
  if type_name == @object.type_name { return }
  edit was_seen = @other_types.get_or_insert(type_name, false)
  if is_seen { was_seen = true }
}

pub fn Place.lost_by(self, call: Call) -> [Method] {
  if @lost.is_empty() { return [] }
  @lost.get((call.step, call.helper else return [])) else return []
}

pub fn Place.timing_of(self, call: Call) -> Timing {
  timings = @timings
    else return Timing { part: 0, span: Range { first: call.step, last: call.step } }
  timings[call.step]
}

// Returns the parts of a call's helper that its step runs, or none if that's all of them.
pub fn Place.parts_run_by(self, call: Call) -> Range? { (try @helper_parts)[call.step] }

pub fn Place.is_in(self, call: Call, parts: Range?) -> Bool {
  range = parts else return true
  range.has(@timing_of(call).part)
}

// What a caller sees of some of the place's calls: the outlines of its parts, one after another.
pub fn Place.summary(self, calls: [Call]) -> List<Call> {
  calls.chunks_by(call => @timing_of(call).part).flat_map(part => outline(part))
}

// Everything that calls a logger ends up using the logger's lock, but that's no habit of theirs. So
// rules are learned only from the objects that a function or its nearest helpers name.
const max_near_distance = 2

pub fn Place.is_near(self) -> Bool { @distance <= max_near_distance }

// Whether a call is far down a recursion. In a compiler, nearly every function makes such calls on
// every global. They're present, but make no rule apply.
pub fn Place.is_remote(self, call: Call) -> Bool { call.is_via_recursion and not @is_near() }

pub fn find(codebase: Codebase) -> List<Place> {
  call_graph = graph.Graph.of(codebase.functions, (edges, function) => {
    for step in function.steps {
      if step.helper is some(helper) { edges.add(helper.function) }
    }
  })

  components = call_graph.strongly_connected_components()
  var finder = Finder {
    codebase,
    kinds: Kinds(codebase),
    path_endings: path_endings(codebase),
    is_recursive: List.filled_by(
      codebase.functions.size,
      function => call_graph.is_on_cycle(components, function),
    ),
    by_function: List.filled(codebase.functions.size, Map<ObjectKey, PlaceId>()),
  }

  // Helpers come before their callers. Functions that call each other are gone over until none of
  // them gains a method or a type.
  for functions in components.to_lists() {
    loop {
      var has_grown = false
      for function in functions {
        if finder.update(function) { has_grown = true }
      }

      if not (has_grown and finder.is_recursive[functions[0]]) { break }
    }
  }

  take finder.places
}

// An object is the same one whatever type it's seen as.
data ObjectKey { variable: Size, path: Text }

fn key_of(object: Object) -> ObjectKey {
  ObjectKey { variable: object.variable, path: object.path }
}

type Finder {
  codebase: read Codebase,
  kinds: Kinds,
  path_endings: Set<Text>,
  is_recursive: List<Bool>,
  by_function: List<Map<ObjectKey, PlaceId>>,
  places: List<Place> = [],
  outlines: List<List<Call>> = [],  // the summary of each place
}

// Returns whether any of the function's places has gained a method or a type.
fn Finder.update(edit self, function: Size) -> Bool {
  var has_grown = false
  steps = @codebase.functions[function].steps
  timings = timings_of(@codebase.functions[function])
  helper_parts = timings.map(_ => Frozen.of(steps.map(step => step.helper?.parts)))
  paths = branching_paths(@codebase.functions[function])
  for (key, found) in take @places_in(function).into_list() {
    is_temporary = @codebase.variables[key.variable].is_temporary
    var place = Place { ..found, is_temporary, timings, helper_parts, paths }
    for type_name in @kinds.guises_of(place.object) { place.add_type(type_name, false) }
    summary = place.summary(place.calls)
    id = @by_function[function].get(key) else @places.size
    if id < @places.size {
      if place.method_count(summary) > place.method_count(@outlines[id]) { has_grown = true }
      if place.other_types.size > @places[id].other_types.size { has_grown = true }
      @outlines[id] = summary
      @places[id] = place
    } else {
      has_grown = true
      @by_function[function][key] = id
      @outlines.push(summary)
      @places.push(place)
    }
  }

  has_grown
}

// A method is counted once for each part that calls it.
pub fn Place.method_count(self, calls: [Call]) -> Size {
  Set.of(calls.map(call => (@timing_of(call).part, call.method))).size
}

fn timings_of(function: Function) -> Frozen<List<Timing>>? {
  timings = function.steps.map(step => step.timing)
  if timings.all(timing => timing.part == 0 and timing.span.first == timing.span.last) {
    return none
  }

  Frozen.of(timings)
}

fn branching_paths(function: Function) -> Frozen<Paths>? {
  paths = try function.paths
  if paths.is_straight { none } else { Frozen.of(copy paths) }
}

fn Finder.places_in(self, function: Size) -> Map<ObjectKey, Place> {
  var found = Map<ObjectKey, Place>()
  steps = @codebase.functions[function].steps
  for at, step in steps {
    if step.call is some(call) {
      direct = Call { method: call.method, line: step.line, step: at }
      merge(edit found, Place { function, object: call.object, calls: [direct] }, step.is_skipped)
    }

    helper = step.helper else continue
    for _, id in @by_function[helper.function] {
      views = @seen_by_caller(helper, @places[id].object)
      for object, methods in views.methods {
        var calls = @calls_through(id, helper.parts, steps, at, object)
        var lost = Map<(Size, PlaceId), List<Method>>()
        others = @outlines[id].filter_map(call => if methods.any(one => one.has(call.method)) {
          none
        } else {
          some(call.method)
        })

        if not others.is_empty() {
          calls.retain(call => not others.has(call.method))
          lost[(at, id)] = others
        }

        if calls.is_empty() { continue }

        is_passed =
          helper.bindings.any(binding => binding.outer == object and not binding.is_implied)
        distance = if is_passed { 0 } else { @places[id].distance + 1 }
        other_types = @types_through(@places[id], object, views.is_bound)
        merge(
          edit found,
          Place { function, object, calls, other_types, lost, distance },
          step.is_skipped,
        )
      }
    }
  }

  found
}

// Returns the types that a caller's object has because its helper's does. One that's bound keeps
// the caller's type, but if that's an interface, the helper may know more of it.
fn Finder.types_through(self, helper: Place, object: Object, is_bound: Bool) -> Map<Text, Bool> {
  if not is_bound { return helper.other_types }

  var found = Map<Text, Bool>()
  if not @kinds.is_only_interface(object) { return found }
  for type_name, _ in helper.types() {
    if @kinds.narrows(type_name, object.type_name) { found[type_name] = false }
  }

  found
}

// Returns the calls in some parts of a helper as those of the step that runs them, `steps[at]`.
fn Finder.calls_through(
  self,
  helper: PlaceId,
  parts: Range,
  steps: [Step],
  at: Size,
  object: Object,
) -> List<Call> {
  step = steps[at]
  start = steps[step.timing.span.first]
  running = if start.call is some(call) and call.object == object {
    some(call.method)
  } else {
    none
  }

  place = @places[helper]
  is_recursive = @is_recursive[place.function]
  @outlines[helper].filter(call => parts.has(place.timing_of(call).part)).map(call => Call {
    method: call.method,
    line: step.line,
    step: at,
    helper,
    within: running else call.within,
    is_via_recursion: call.is_via_recursion or is_recursive,
  })
}

fn merge(edit found: Map<ObjectKey, Place>, take later: Place, is_skipped: Bool) {
  if is_skipped { swap(edit later.calls, edit later.skipped) }
  key = key_of(later.object)
  if edit found.get(key) is some(place) {
    place.calls.extend(later.calls)
    place.skipped.extend(later.skipped)
    place.distance = min(place.distance, later.distance)
    for run, methods in later.lost { place.lost[run] = methods }
    place.add_type(later.object.type_name, true)
    for type_name, is_seen in later.other_types { place.add_type(type_name, is_seen) }
  } else {
    found[key] = later
  }
}

data Views {
  // Objects, each with the methods whose calls go to it.
  methods: Map<Object, List<Methods>> = Map(),

  // The helper's object has a binding of its own, and isn't just inside one that does.
  is_bound: Bool = false,
}

// Returns the caller's objects that one of the helper's objects stands for. A variadic parameter
// stands for several.
fn Finder.seen_by_caller(self, helper: HelperCall, object: Object) -> Views {
  is_own = @codebase.variables[object.variable].function == helper.function
  if not is_own and helper.captured.all(binding => binding.inner.variable != object.variable) {
    return Views { methods: Map.of_pairs([(object, [Methods {}])]) }
  }

  // A binding for a field wins over one for the struct that holds it.
  bindings: [Binding] = if is_own { helper.bindings } else { helper.captured }
  matching = bindings.filter(
    binding => binding.inner.variable == object.variable
      and leads_through(object.path, binding.inner.path)
      and (not binding.methods.is_only or binding.inner.path == object.path)
  )
  longest = matching.map(binding => binding.inner.path.size).max() else return Views {}
  rest = object.path[longest..]
  if not @is_passed_up(rest, helper.function) { return Views {} }

  var seen = Views { is_bound: rest.is_empty() }
  for binding in matching {
    if binding.inner.path.size < longest { continue }

    type_name = if rest.is_empty() { binding.outer.type_name } else { object.type_name }
    outer = Object { variable: binding.outer.variable, path: binding.outer.path + rest, type_name }
    seen.methods.get_or_insert(outer, [])
      .push(if rest.is_empty() { binding.methods } else { Methods {} })
  }

  seen
}

pub fn leads_through(path: Str, prefix: Str) -> Bool {
  path.starts_with(prefix) and (path.size == prefix.size or path[prefix.size] is '.' | '[')
}

// Layers of helpers that each go down several fields would multiply their objects without end.
const max_unspelled_fields = 8

// Whether a caller sees what's at this path inside an object that it binds. A recursive helper only
// shows the paths that the code spells out, so that a walk along a linked list doesn't make up
// n.next, n.next.next and so on.
fn Finder.is_passed_up(self, path: Str, helper: Size) -> Bool {
  path.is_empty()
    or @path_endings.has(path)
    or (not @is_recursive[helper] and path.count(".") <= max_unspelled_fields)
}

// Returns the endings of every path that the code spells out.
fn path_endings(codebase: Codebase) -> Set<Text> {
  var endings = Set<Text>()
  for function in codebase.functions {
    for step in function.steps {
      if step.call is some(call) { add_endings(edit endings, call.object.path) }
      helper = step.helper else continue
      for binding in helper.bindings + helper.captured {
        add_endings(edit endings, binding.outer.path)
      }
    }
  }

  endings
}

fn add_endings(edit endings: Set<Text>, path: Str) {
  for at, byte in path.bytes {
    if byte is '.' | '[' { endings.add(path[at..]) }
  }
}

// Keeps the first and the last call of each method. That's all that a rule can see of a helper from
// outside, and without it, layers of helpers would multiply their calls.
fn outline(calls: [Call]) -> List<Call> {
  var first = Map<Method, Size>(), last = Map<Method, Size>()
  for at, call in calls {
    if not first.has(call.method) { first[call.method] = at }
    last[call.method] = at
  }

  var kept = List<Call>()
  for at, call in calls {
    if first[call.method] == at or last[call.method] == at { kept.push(call) }
  }

  kept
}
