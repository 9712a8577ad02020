// Draws a check whose bench is given one fixture after another, and works out from Go's own rules
// which fixture each call goes to. The miner has to group the calls in just that way.
import ./places
import ./snippets

// How the check comes by its bench b, and whether that starts with the fixture f.
table Origin  | code: Str                                  | has_f: Bool {
  parameter   | `b := s.bench`                             | false
  global      | `b := std`                                 | false
  unfollowed  | `b := s.in.Bench()`                        | false
  chosen      | `b := s.bench; if f == nil { b = std }`    | false
  constructor | `b := build(f)`                            | true
  literal     | `b := &Bench{f}`                           | true
  nested      | `r := Rack{bench: build(f)}; b := r.bench` | true
}

// How the method # is called on the bench's fixture: which fixture is that, the one that it has now
// or the one that it has when the function returns?
table Use       | code: Str                               | is_late: Bool {
  direct        | `b.fx.#()`                              | false
  method        | `b.use#()`                              | false
  through_rack  | `(&Rack{bench: b}).use#()`              | false
  getter        | `b.get().#()`                           | false
  closure       | `func() { b.use#() }()`                 | false
  work          | `with(b, (*Bench).use#)`                | false
  bound_early   | `defer b.fx.#()`                        | false
  kept          | `x# := b.fx; defer func() { x#.#() }()` | false
  deferred      | `defer b.use#()`                        | true
  late_closure  | `defer func() { b.fx.#() }()`           | true
  late_variable | `w# := func() { b.use#() }; defer w#()` | true
  late_value    | `w# := b.use#; defer w#()`              | true
  late_in_rack  | `defer Rack{bench: b}.use#()`           | true
}

type Side = f | g

// How the bench is given the fixture X, and whether that lasts.
table Gift | code: Str                             | lasts: Bool {
  assigned | `b.fx = X`                            | true
  attached | `b.attach(X)`                         | true
  checked  | `_ = b.attachOrFail(X)`               | true
  mounted  | `(&Rack{bench: b}).attach(X)`         | true
  closure  | `func(x *Fixture) { b.attach(x) }(X)` | true
  by_value | `b.attachToCopy(X)`                   | false
  copied   | `{ c := *b; c.fx = X }`               | false
  cloned   | `_ = b.with(X).fx`                    | false
}

// How the bench is given a new fixture, on which the method # has been called.
table Setup | code: Str {
  method    | `b.setup#()`
  tested    | `if b.setup#() != nil { panic(0) }`
  layered   | `(&Rack{bench: b}).setup#()`
  returned  | `_ = b.open#().On()`
  passed    | `b.attach(fresh#())`
  unnamed   | `b.renew#()`
  kept      | `b.refill#()`
}

// How a helper lends the bench its x, does USE and puts the field back, and whether x is joined
// meanwhile.
table Loan       | code: Str                                   | is_joined: Bool {
  plain          | `old := b.fx; b.fx = x; USE; b.fx = old`    | true
  deferred       | `old := b.fx; b.fx = x; defer func() { b.fx = old }(); USE` | true
  deferred_first | `old := b.get(); defer func() { b.fx = old }(); b.fx = x; USE` | true
  argument       | `defer func(old *Fixture) { b.fx = old }(b.fx); b.fx = x; USE` | true
  setter         | `defer b.attach(b.fx); b.attach(x); USE`    | true
  exchanged      | `old := b.exchange(x); USE; b.fx = old`     | true
  returned       | `defer b.lend(x)(); USE`                    | true
  handed_up      | `restore := Rack{bench: b}.lend(x); USE; restore()` | true
  in_branch      | `if x != nil { old := b.fx; b.fx = x; defer func() { b.fx = old }(); USE }` | true
  if_it_had_one  | `old := b.fx; b.fx = x; USE; if old != nil { b.fx = old }` | true
  whole          | `saved := *b; b.fx = x; USE; *b = saved`    | true
  swapped        | `b.fx, x = x, b.fx; USE; b.fx, x = x, b.fx` | true
  twice          | `old := b.fx; b.fx = x; b.fx = x; USE; b.fx = old` | false
  new            | `if x == nil { return }; old := b.fx; b.fx = new(Fixture); USE; b.fx = old` | false
}

// How the method # comes to be called during a loan: by the helper, or by the work that it's
// handed.
table Work    | inside: Str | handing: Str {
  own         | `b.use#()`  | `b.try#(X, nil)`
  closure     | `work()`    | `b.try#(X, func() { b.fx.#() })`
  method      | `work()`    | `b.try#(X, b.use#)`
  handed_down | `work()`    | `Rack{bench: b}.try#(X, func() { b.use#() })`
  wrapped     | `work()`    | `b.wrap#(X, func() { b.use#() })`
}

const for_each_loan = """
  func (b *Bench) try#(x *Fixture, work func()) \{ LOAN }
  func (r Rack) try#(x *Fixture, work func()) \{ r.bench.try#(x, work) }
  func (b *Bench) wrap#(x *Fixture, work func()) \{ b.try#(x, func() \{ work() }) }

  """

type Act = use(Use) | give(Gift, Side) | set_up(Setup) | lend(Loan, Side, Work)

const common = """
  type Bench struct\{ fx *Fixture }; var std *Bench
  type Rack struct\{ bench *Bench; in interface\{ Bench() *Bench } }
  func build(f *Fixture) *Bench \{ return &Bench\{f} }
  func with(b *Bench, work func(*Bench)) \{ work(b) }
  func (b *Bench) get() *Fixture \{ return b.fx }
  func (b *Bench) attach(x *Fixture) \{ b.fx = x }
  func (b *Bench) attachOrFail(x *Fixture) error \{ if x == b.fx \{ return x.On() }; b.fx = x; return nil }
  func (b Bench) attachToCopy(x *Fixture) \{ b.fx = x }
  func (b Bench) with(x *Fixture) Bench \{ b.fx = x; return b }
  func (b *Bench) exchange(x *Fixture) *Fixture \{ old := b.fx; b.fx = x; return old }
  func (b *Bench) lend(x *Fixture) func() \{ old := b.exchange(x); return func() \{ b.fx = old } }
  func (r Rack) lend(x *Fixture) func() \{ return r.bench.lend(x) }
  func (r Rack) attach(x *Fixture) \{ r.bench.attach(x) }
  """

const for_each_act = """
  func (*Fixture) #() \{}
  func (b *Bench) use#() \{ b.fx.#() }
  func (r Rack) use#() \{ r.bench.use#() }
  func fresh#() *Fixture \{ x := new(Fixture); x.#(); return x }
  func (b *Bench) open#() *Fixture \{ x := fresh#(); b.fx = x; return x }
  func (b *Bench) setup#() error \{ x := new(Fixture); if err := x.On(); err != nil \{ return err }; x.#(); b.fx = x; return nil }
  func (b *Bench) renew#() \{ b.fx = new(Fixture); b.use#() }
  func (b *Bench) refill#() \{ b.fx = fresh#() }
  func (r *Rack) setup#() \{ r.bench.setup#() }

  """

// A fixture that a setup makes goes by the number of that act.
type Fixture = given(Side) | first | made(Size)

// What really happens.
data Run { held: Fixture, calls: Map<Fixture, List<Text>>, declarations: Text = "" }

fn Run.call(edit self, fixture: Fixture, method: Str) {
  @calls.get_or_insert(fixture, []).push(method)
}

// Returns the statements of a function that does these acts, which are numbered from `first`.
fn Run.function(edit self, acts: [Act], first: Size) -> Text {
  var code = "", late = List<Text>(), has_assigned = false
  for at, act in acts {
    method = "M{first + at}"
    @declarations.add(for_each_act.replace("#", method))
    match act {
      :use(use) => {
        code.add("{use.code.replace("#", method)}; ")
        if use.is_late { late.push(method) } else { @call(@held, method) }
      }

      // A field that one function assigns twice isn't joined.
      :give(gift, side) => if not (gift is :assigned and has_assigned) {
        code.add("{gift.code.replace("X", side.name)}; ")
        if gift is :assigned { has_assigned = true }
        if gift.lasts { @held = :given(side) }
      }
      :lend(loan, side, work) => {
        code.add("{work.handing.replace("#", method).replace("X", side.name)}; ")
        lending = loan.code.replace("USE", work.inside)
        @declarations.add(for_each_loan.replace("LOAN", lending).replace("#", method))
        if loan.is_joined {
          @call(:given(side), method)
        } else if work is not :own {
          @call(:made(first + at), method)  // It's handed to the work, so it's the caller's too.
        }
      }
      :set_up(setup) => {
        code.add("{setup.code.replace("#", method)}; ")
        @held = :made(first + at)
        @call(@held, method)
      }
    }
  }

  for method in late { @call(@held, method) }
  code
}

// The methods that the miner has the check call on each of its fixtures.
fn seen(lines: [Str]) -> List<List<Text>> {
  codebase = snippets.codebase_of(lines)
  places.find(codebase)
    .filter(place => place.function == 0 and place.object.type_name == "Fixture")
    .map(place => place.calls.map(call => copy codebase.methods[call.method]))
    .map(methods => methods.filter(method => method != "On").sorted())
    .filter(methods => not methods.is_empty())
    .sorted()
}

test "a call through a field counts for the fixture that's in it by then, and for no other" (
  origin: Origin,
  in_helper: [Act; 3],
  in_check: [Act; 5],
) {
  var run = Run {
    held: if origin.has_f { :given(:f) } else { :first },
    calls: Map.of_pairs([(:given(:f), ["Settle"]), (:given(:g), ["Off"])]),
  }

  helper = run.function(in_helper, 0)

  // A fixture that the helper makes, and doesn't leave in the bench, is no concern of the check's.
  run.calls.retain((fixture, _) => fixture is not :made(_) or fixture == run.held)
  check = run.function(in_check, in_helper.size)
  expect seen([
    "func Check(f, g *Fixture, s *Rack) \{ f.Settle(); g.Off(); {origin.code}; helper(b, f, g); {check} }",
    "func helper(b *Bench, f, g *Fixture) \{ {helper} }",
    common,
    run.declarations,
  ]) == run.calls.values().map(methods => methods.sorted()).sorted()
}
