// Reads Go code with go/parser and go/types. go_source.go answers the port.
import grants

// A .go or go.mod file. Its path starts at the codebase's folder.
pub data SourceFile { path: Text, contents: List<u8> }

// A helper's result that the source has no variable for gets one, with a name such as "cold()".
pub data Variable {
  name: Text,
  function: Size?,  // the function that declares it, unless its package does
  is_receiver: Bool,

  // It stands for an argument such as &Fixture{}, only to tell the helper's interface its type.
  is_temporary: Bool,
}

// A variable, or something inside one, whose path is then like ".slots[0].fixture". If a
// getter chooses among several objects, its result is like a field of its receiver. That's spelled
// as a number that stands for the call, a tab and the getter's name, as in ".7\tfx()".
pub data Object { variable: Size, path: Text, type_name: Text }

// One function's variable for such a result.
pub data Nickname { object: Object, name: Text }

pub data MethodCall { object: Object, method: Size }

// Some methods: only those that are listed, or else all but those.
pub data Methods { listed: List<Size> = [], is_only: Bool = false }

pub fn Methods.has(self, method: Size) -> Bool { @listed.has(method) == @is_only }

// What a helper knows as `inner` is what its caller knows as `outer`, for the calls of some
// methods. An interface may have the others from embedded objects. Each of those has a binding for
// only its own methods, which says nothing of the fields inside `inner`.
pub data Binding {
  inner: Object,
  outer: Object,
  methods: Methods,
  is_implied: Bool,  // The caller gets the object deep inside another, and doesn't name it by that.
}

// Both ends are included.
pub data Range { first: Size, last: Size }

pub fn Range.has(self, n: Size) -> Bool { @first <= n <= @last }

pub fn Range.overlaps(self, other: Range) -> Bool { @first <= other.last and other.first <= @last }

// A helper is any function of the codebase.
pub data HelperCall {
  function: Size,
  parts: Range,  // those of the helper's parts that run in this step
  bindings: List<Binding>,

  // For a closure that another helper made, the bindings of the variables that it captures.
  captured: List<Binding>,
}

pub data Timing {
  // A function's steps are divided into parts wherever its caller's calls can come between them, as
  // they do where it runs the work that it's handed, and before its cleanups. The caller then has a
  // step for each part.
  part: Size,

  // The steps from where this step's helper begins to where the last of its work is done, which
  // includes any function that it returns.
  span: Range,
}

// A call of one of the codebase's own methods has both a call and a helper.
pub data Step {
  line: Size,
  call: MethodCall?,
  helper: HelperCall?,
  timing: Timing,

  // It never runs, since it belongs to a function value that was thrown away. Such steps come last.
  is_skipped: Bool,
}

// A path runs its steps in these phases, one after another. `returned` is for a function that's
// returned, and that nothing calls. A `deferred_cleanup` is one that a deferred call registers.
pub type Phase = in_order | deferred | returned | deferred_cleanup | cleanup

// A site is one of a function's own calls. A path that passes it has all the steps that it leads
// to.
pub data Source {
  site: Size,
  phase: Phase,

  // It's deferred or left to a cleanup, by this function or by one of its helpers.
  is_put_off: Bool,
}

// A path that stays never leaves its loop.
pub data Ending { line: Size, stays: Bool }

// A point on some paths, which come to it from earlier nodes.
pub data Node {
  from: List<Size>,
  site: Size?,
  has_failed: Bool,  // The site's call gives an error on these paths.
  ending: Ending?,
}

pub data Paths {
  nodes: List<Node>,      // Every path starts at the first.
  sources: List<Source>,  // one for each step
  is_straight: Bool,      // There's just one path, which has every step and doesn't stay.
}

// The steps are in source order, then the deferred calls, and then the cleanups, as they run.
pub data Function {
  name: Text,
  file: Text,
  steps: List<Step>,
  nicknames: List<Nickname>,
  paths: Paths?,
}

pub data TypedMethod { type_name: Text, method: Size }

// A type parameter is taken for the interface that constrains it.
pub data Type { name: Text, is_interface: Bool, methods: List<Size> }

// An interface, with one of the types that it may be given. If it may be given an object that has
// another name, some of that one's calls may be missing from it.
pub data Possibility { object: Object, has_other_name: Bool }

// Functions, variables and methods are numbered by their positions in these lists.
pub data Codebase {
  functions: List<Function>,
  variables: List<Variable>,
  methods: List<Text>,

  // The methods of testing.TB, on each type that has them from the testing package.
  test_methods: List<TypedMethod>,

  // The interfaces, and the other types that have methods.
  types: List<Type>,

  // Objects with types that they're declared or asserted to have, though no call may see them so.
  guises: List<Object>,
  possibilities: List<Possibility>,

  // What couldn't be parsed, type-checked or followed to its end. Calls in that code may be left
  // out.
  problems: List<Text>,
}

pub port GoSource {
  analyze(
    files: [SourceFile],
    tags: [Text],
    go_root: grants.Readable,
    module_cache: grants.Readable,
    with_paths: Bool,
  ) readonly -> Codebase
}
