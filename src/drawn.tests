// Draws Go functions with branches, and lists their paths the slow way, from the ticket's words.
import ./letters { Letter }
import ./rules { Rule }

pub type Exit = returns | fatal | breaks | continues

// A cleanup is registered by a helper, which may itself be deferred.
pub type When = now | deferred | cleanup | deferred_cleanup

// A helper is run only if the writer has one.
pub type Simple = call(Letter) | timed(Letter, When) | helper

// Some statements, and perhaps a way out.
pub data Leaf { statements: [Simple; 2], exit: Exit? }

pub type Fork =
  | plain(Simple)
  | maybe(Leaf)
  | either(Leaf, Leaf)
  | cases(Leaf, Leaf)
  | tried(Letter, on_failure: Leaf)
  | confirmed(Letter, on_success: Leaf, on_failure: Leaf?)

pub type Statement = fork(Fork) | nested(Fork, Fork) | repeated(Fork, Fork) | endless(Fork, Fork)

// Drawn lists are mostly too short to have several branches.
pub type Body = [Statement; 4]

// Each statement has a line of its own, which tells its calls from the others.
pub data Made { letter: u8, line: Size, when: When, has_failed: Bool = false, is_own: Bool = true }

// How a path has left off. `on` goes to the next statement.
type Flow = on | broken | continued | ended(Size) | stayed(Size)

pub data Walk { made: List<Made>, flow: Flow }

pub fn Walk.stays(self) -> Bool { @flow is :stayed(_) }

pub fn Walk.line(self) -> Size {
  match @flow {
    :ended(line) | :stayed(line) => line
    else => panic("the path has ended")
  }
}

// The deferred calls run last first, and then the cleanups do.
pub fn Walk.run(self) -> List<Made> {
  now = @made.filter(call => call.when is :now)
  if @stays() { return now }
  deferred = @made.filter(call => call.when is :deferred | :deferred_cleanup).reversed()
  cleanups = @made.filter(call => call.when is :cleanup)
    + deferred.filter(call => call.when is :deferred_cleanup)
  now + deferred.filter(call => call.when is :deferred) + cleanups.reversed()
}

type Walks = List<Walk>

fn only(take made: List<Made>, flow: Flow = :on) -> Walks { [Walk { made, flow }] }

fn then(first: [Walk], next: [Walk]) -> Walks {
  first.flat_map(walk => {
    if walk.flow is not :on { return [copy walk] }
    next.map(rest => Walk { made: walk.made + rest.made, flow: rest.flow })
  })
}

fn turned(walks: [Walk], from: Flow, to: Flow) -> Walks {
  walks.map(walk => if walk.flow == from { Walk { ..walk, flow: to } } else { copy walk })
}

// The lines of a file. Each method that writes some code returns the ways through it.
pub data Writer {
  lines: List<Text>,
  written: List<Made> = [],  // all the calls in this function, on any path
  helper: (Text, List<Made>)? = none,
}

pub fn Writer.new() -> Writer {
  methods = Letter.all.map(letter => "func (*Fixture) {letter.name}() error \{ return nil }")
  later = `func later(t *testing.T, work func() error) { t.Cleanup(func() { work() }) }`
  Writer { lines: ["import \"testing\"; var x bool; {later}; {methods.join("; ")}"] }
}

fn Writer.add(edit self, line: Str) -> Size {
  @lines.push(line)
  @lines.size
}

fn Writer.simple(edit self, statement: Simple) -> Walks {
  (letter, when): (Letter, When) = match statement {
    :call(letter) => (letter, :now)
    :timed(letter, when) => (letter, when)
    :helper => return @run_helper()
  }

  line = @add(match when {
    :now => "f.{letter.name}()"
    :deferred => "defer f.{letter.name}()"
    :cleanup => "later(t, f.{letter.name})"
    :deferred_cleanup => "defer later(t, f.{letter.name})"
  })

  call = Made { letter: letter.name[0], line, when }
  @written.push(call)
  only([call])
}

fn Writer.run_helper(edit self) -> Walks {
  (name, calls) = copy @helper else return only([])
  line = @add("{name}(t, f)")
  only(calls.map(call => Made { ..call, line, is_own: false }))
}

// From now on, functions may run the one that was just written. All its calls count for them.
pub fn Writer.keep_as_helper(edit self, name: Str) {
  run = Walk { made: @written, flow: :on }.run()
  at_once =
    run.filter(call => call.when is :now | :deferred).map(call => Made { ..call, when: :now })
  cleanups = run.filter(call => call.when is :cleanup | :deferred_cleanup).reversed()
  @helper = (copy name, at_once + cleanups.map(call => Made { ..call, when: :cleanup }))
}

fn Writer.leaf(edit self, header: Str, leaf: Leaf, is_in_loop: Bool) -> Walks {
  _ = @add(header)
  var walks = only([])
  for statement in leaf.statements { walks = then(walks, @simple(statement)) }
  (code, flow): (Str, Flow) = match leaf.exit {
    some(:returns) => ("return", :ended(@lines.size + 1))
    some(:fatal) => ("t.Fatal()", :ended(@lines.size + 1))
    some(:breaks) if is_in_loop => ("break", :broken)
    some(:continues) if is_in_loop => ("continue", :continued)
    else => ("", :on)
  }

  _ = @add(code)
  then(walks, only([], flow))
}

// The header is the next line to be written.
fn Writer.call_in_header(edit self, letter: Letter) -> Made {
  call = Made { letter: letter.name[0], line: @lines.size + 1, when: :now }
  @written.push(call)
  call
}

fn Writer.fork(edit self, fork: Fork, is_in_loop: Bool) -> Walks {
  walks = match fork {
    :plain(statement) => return @simple(statement)
    :maybe(leaf) => @leaf(`if x {`, leaf, is_in_loop) + only([])
    :either(one, other) => @leaf(`if x {`, one, is_in_loop) + @leaf(`} else {`, other, is_in_loop)
    :cases(one, other) => {
      taken = @leaf(`switch { case x:`, one, is_in_loop) + @leaf(`case !x:`, other, is_in_loop)
      turned(taken, :broken, :on) + only([])
    }
    :tried(letter, on_failure) => {
      call = @call_in_header(letter)
      handled = @leaf("if err := f.{letter.name}(); err != nil \{", on_failure, is_in_loop)
      then(only([Made { ..call, has_failed: true }]), handled) + only([call])
    }
    :confirmed(letter, on_success, on_failure) => {
      call = @call_in_header(letter)
      taken = @leaf("if err := f.{letter.name}(); err == nil \{", on_success, is_in_loop)
      other = if on_failure is some(leaf) { @leaf(`} else {`, leaf, is_in_loop) } else { only([]) }
      then(only([call]), taken) + then(only([Made { ..call, has_failed: true }]), other)
    }
  }

  _ = @add("}")
  walks
}

fn Writer.block(edit self, header: Str, one: Fork, other: Fork, is_loop: Bool) -> Walks {
  _ = @add(header)
  walks = then(@fork(one, is_loop), @fork(other, is_loop))
  _ = @add("}")
  turned(walks, :continued, :on)
}

fn Writer.statement(edit self, statement: Statement) -> Walks {
  match statement {
    :fork(fork) => @fork(fork, false)
    :nested(one, other) => @block(`if x {`, one, other, false) + only([])
    :repeated(one, other) => turned(@block(`for range 3 {`, one, other, true), :broken, :on)
    :endless(one, other) => {
      walks = @block(`for {`, one, other, true)
      turned(turned(walks, :on, :stayed(@lines.size)), :broken, :on)
    }
  }
}

pub fn Writer.function(edit self, name: Str, body: [Statement]) -> List<Walk> {
  @written.clear()
  _ = @add("func {name}(t *testing.T, f *Fixture) \{")
  var walks = only([])
  for statement in body { walks = then(walks, @statement(statement)) }
  turned(walks, :on, :ended(@add("}")))
}

pub fn Walk.is_judged_by(self, rule: Rule) -> Bool { not (@stays() and rule.trigger is :after(_)) }

// The calls on a path that a rule applies to, each with the call that answers it.
pub fn Walk.wants(self, rule: Rule) -> List<(Made, Made?)> {
  if not @is_judged_by(rule) { return [] }
  run = @run()
  var found = List<(Made, Made?)>()
  for at, call in run {
    window = match rule.trigger {
      :before(method) if call.triggers(method) => run[..at]
      :after(method) if call.triggers(method) => run[at..]
      :between(first, second) if call.triggers(second) =>
        run[(run[..at].find_last_where(earlier => earlier.triggers(first)) else continue)..at]
      else => continue
    }

    found.push((call, window.first_where(other => Int(other.letter) == rule.expected)))
  }

  found
}

pub fn Made.triggers(self, method: Size) -> Bool { Int(@letter) == method and not @has_failed }
