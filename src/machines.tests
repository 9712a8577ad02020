// Draws state machines, and compares the order in which their states are read with the ticket's
// words.
import ./places
import ./snippets

const state_count = 6

type State = Int where 0 <= it < state_count

// What each state's returns give, in source order.
type Machine = [[State?; 3]; state_count]

fn note_reached(machine: Machine, state: State, edit reached: List<State>) {
  if reached.has(state) { return }
  reached.push(state)
  for next in machine[state].filter_map(next => next) { note_reached(machine, next, edit reached) }
}

fn reached_from(machine: Machine, state: State) -> List<State> {
  var reached = List<State>()
  note_reached(machine, state, edit reached)
  reached
}

fn comes_before(machine: Machine, one: State, other: State) -> Bool {
  reached_from(machine, one).has(other) and not reached_from(machine, other).has(one)
}

fn order_of(machine: Machine) -> List<State> {
  var left = reached_from(machine, 0), order = List<State>()
  while left.find_where(state => not left.any(one => comes_before(machine, one, state)))
      is some(at) {
    order.push(left.remove(at))
  }

  order
}

// How state # is declared around its BODY and referred to, and what the loop passes it. Check has
// the declarations that are local.
table Style | declaration: Str                                         | reference: Str                | argument: Str {
  declared  | `func s#(f *Fixture) step { BODY }`                      | `s#`                          | "f"
  method    | `func (m *Machine) s#(*Fixture) step { f := m.f; BODY }` | `m.s#`                        | "g"
  by_type   | `func (f *Fixture) s#() step { BODY }`                   | `(*Fixture).s#`               | "f"
  made      | `func s#(f *Fixture, n int) step { return func(*Fixture) step { BODY } }` | `s#(f, n+1)` | "g"
  local     | `s# = func(*Fixture) step { BODY }`                      | `s#`                          | "g"
}

// A loop that runs the machine from START, and passes each state ARG.
table Loop | code: Str {
  in_body  | `for s := step(START); s != nil; { s = s(ARG) }`
  in_post  | `for s := step(START); s != nil; s = s(ARG) {}`
  endless  | `var s step = START; for { if s = s(ARG); s == nil { break } }`
  counted  | `var s step = START; for range 9 { next := s(ARG); if next == nil { return }; s = next }`
  captured | `var s step = START; func() { for s != nil { s = s(ARG) } }()`
  handed   | `run(START, ARG)`
}

test "each state that a loop reaches runs once, in order, on the right fixture" (
  machine: Machine,
  style: Style,
  runner: Loop,
) {
  var states = "", methods = ""
  for state, returns in machine {
    var body = "f.M{state}(); "
    for next in returns {
      given = next.map(n => style.reference.replace("#", "{n}")) else "nil"
      body.add("if bad \{ return {given} }; ")
    }

    states.add(
      style.declaration.replace("#", "{state}").replace("BODY", body + "return nil") + "\n"
    )
    methods.add("func (*Fixture) M{state}() \{}\n")
  }

  all = List.filled_by(state_count, n => "s{n}").join(", ")
  (locals, globals) = if style is :local {
    ("var {all} step\n{states}{"_, ".repeat(state_count - 1)}_ = {all}", copy "")
  } else {
    (copy "", states)
  }

  start = style.reference.replace("#", "0")
  codebase = snippets.codebase_of([
    "func Check(f, g *Fixture, n int) \{ m := &Machine\{f}; _ = m; {locals}",
    "{runner.code.replace("START", start).replace("ARG", style.argument)} }",
    `type step func(*Fixture) step; type Machine struct{ f *Fixture }; var bad bool`,
    `func run(s step, f *Fixture) { for s != nil { s = s(f) } }`,
    globals,
    methods,
  ])
  found = places.find(codebase).filter_map(place => {
    called =
      place.calls.map(call => copy codebase.methods[call.method]).filter(name => name[0] == 'M')
    name = codebase.variables[place.object.variable].name
    if place.function != 0 or called.is_empty() { none } else { some("{name}: {called.join(" ")}") }
  })

  expect found == ["f: {order_of(machine).map(state => "M{state}").join(" ")}"]
}
