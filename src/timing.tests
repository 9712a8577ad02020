// Draws a Go test that spreads its calls over other functions, and works out from Go's own rules
// the order in which they really run. The miner has to see that order, and judge the test by it.
import ./evidence { Survey }
import ./go_source { Codebase }
import ./places
import ./rules { Call, Method, PlaceId, Rule, Trigger }
import ./snippets

type When = now | deferred | cleanup

// The test's two fixtures, by its own names for them. A helper may have those names crossed.
type Fixture = f | g

// Each `own` method is a different one, while the others may be called from many functions.
type Name = own | first | second

// A function value. `work` is the one that was last returned here, or else handed to this helper.
type Value = method(Fixture, Name) | closure(List<Act>) | work

// What a function does.
type Act =
  | run(When, Value)
  | helper(When, List<Act>, Value, is_crossed: Bool)
  | start(List<Act>, handed: Value, returned: Value, is_crossed: Bool)
  | subtest(List<Act>)
  | counted_loop(inside: Value, post: Value)
  | range_loop(iterator: List<Act>, inside: Value, is_crossed: Bool)

data Made { fixture: Fixture, method: Text }

// The calls that some code makes, and those that it leaves for the end of the test, in order.
data Trace { calls: List<Made> = [], cleanups: List<Made> = [] }

fn Trace.then(self, next: Trace) -> Trace {
  Trace { calls: @calls + next.calls, cleanups: next.cleanups + @cleanups }
}

fn Trace.to_end_of_test(self) -> List<Made> { @calls + @cleanups }

// A function's statements, and what running them does. It names the fixtures, so it's counted.
data Body {
  code: Text = "f.Name(); g.Name(); ",
  done: Trace = Trace {},
  deferred: Trace = Trace {},
  result: Trace = Trace {},  // what running the function that it returns does
}

fn Body.trace(self) -> Trace { @done.then(@deferred) }

// Adds a statement that runs `function`, which does `trace`.
fn Body.add(edit self, when: When, function: Str, trace: Trace, arguments: Str = "") {
  match when {
    :now => {
      @code.add("{function}({arguments}); ")
      @done = @done.then(trace)
    }
    :deferred => {
      @code.add("defer {function}({arguments}); ")
      @deferred = trace.then(@deferred)
    }
    :cleanup => {
      value = if arguments.is_empty() {
        copy function
      } else {
        "func() \{ f.Name(); g.Name(); {function}({arguments}) }"
      }

      @code.add("t.Cleanup({value}); ")
      @done = @done.then(Trace { cleanups: trace.to_end_of_test() })
    }
  }
}

// The code for a function value, and what running it does.
data Function { code: Text, trace: Trace }

data Writer {
  // Whether function values are passed the test and the fixtures, or capture them.
  takes_arguments: Bool,
  shares_methods: Bool = true,  // Otherwise every method is an `own` one.
  is_crossed: Bool = false,     // in the function that's being written
  declarations: List<Text> = [
    `func (*Fixture) Name() {}; func (*Fixture) Mfirst() {}; func (*Fixture) Msecond() {}`,
  ],
}

fn Writer.name_of(self, fixture: Fixture) -> Str {
  if (fixture is :g) == @is_crossed { "f" } else { "g" }
}

// What's passed to a helper for its f and g.
fn Writer.fixtures_for(self, is_crossed: Bool) -> Str {
  if is_crossed == @is_crossed { "f, g" } else { "g, f" }
}

fn Writer.parameters(self) -> Text {
  if @takes_arguments { "t *testing.T, {@fixtures_for(false)} *Fixture" } else { "" }
}

fn Writer.arguments(self) -> Text {
  if @takes_arguments { "t, {@fixtures_for(false)}" } else { "" }
}

fn Writer.literal(self, body: Body) -> Function {
  Function { code: "func({@parameters()}) \{ {body.code}}", trace: body.trace() }
}

fn Writer.function(edit self, value: Value, work: Function) -> Function {
  match value {
    :method(fixture, name) => {
      is_new = name is :own or not @shares_methods
      method = if is_new { "M{@declarations.size}" } else { "M{name.name}" }
      if is_new { @declarations.push("func (*Fixture) {method}() \{}") }
      bound = "{@name_of(fixture)}.{method}"
      code = if @takes_arguments { "func({@parameters()}) \{ {bound}() }" } else { bound }
      Function { code, trace: Trace { calls: [Made { fixture, method }] } }
    }
    :closure(acts) => {
      body = @body(acts, work)
      @literal(body)
    }
    :work => work
  }
}

fn Writer.helper_body(
  edit self,
  acts: [Act],
  work: Trace,
  result: Value?,
  is_crossed: Bool,
) -> Body {
  outside = replace(edit @is_crossed, is_crossed)
  body = @body(acts, Function { code: "work", trace: work }, result)
  @is_crossed = outside
  body
}

fn Writer.body(edit self, acts: [Act], first_work: Function, result: Value? = none) -> Body {
  var body = Body {}, work = first_work
  for act in acts {
    match act {
      :run(when, value) => {
        function = @function(value, work)
        body.add(when, function.code, function.trace, @arguments())
      }
      :helper(when, inside, value, is_crossed) => {
        handed = @function(value, work)
        helper = @helper_body(inside, handed.trace, none, is_crossed)
        name = "h{@declarations.size}"
        @declarations.push(
          "func {name}(t *testing.T, f, g *Fixture, work func({@parameters()})) \{ {helper.code}}"
        )
        body.add(when, name, helper.trace(), "t, {@fixtures_for(is_crossed)}, {handed.code}")
      }
      :start(inside, value, returned, is_crossed) => {
        handed = @function(value, work)
        helper = @helper_body(inside, handed.trace, returned, is_crossed)
        name = "h{@declarations.size}"
        kind = "func({@parameters()})"
        @declarations.push(
          "func {name}(t *testing.T, f, g *Fixture, work {kind}) {kind} \{ {helper.code}}"
        )
        body.add(
          :now,
          "{name}s := {name}",
          helper.trace(),
          "t, {@fixtures_for(is_crossed)}, {handed.code}",
        )
        body.code.add("_ = {name}s; ")
        work = Function { code: "{name}s", trace: helper.result }
      }
      :subtest(inside) => {
        subtest = @body(inside, @literal(Body {}))
        arguments = "\"\", func(t *testing.T) \{ {subtest.code}}"
        body.add(:now, "t.Run", Trace { calls: subtest.trace().to_end_of_test() }, arguments)
      }
      :counted_loop(inside, post) => {
        first = @function(inside, work)
        last = @function(post, work)
        body.code.add(
          "for n := 0; n < 1; ({last.code})({@arguments()}) \{ n++; {first.code}({@arguments()}) }; "
        )
        body.done = body.done.then(first.trace).then(last.trace)
      }
      :range_loop(iterator, inside, is_crossed) => {
        looped = @function(inside, work)
        helper = @helper_body(iterator, looped.trace, none, is_crossed)
        name = "h{@declarations.size}"
        yielding = "work := func({@parameters()}) \{ yield() }; _ = work"
        @declarations.push(
          "func {name}(t *testing.T, f, g *Fixture) func(func() bool) \{ return func(yield func() bool) \{ {yielding}; {helper.code}} }"
        )
        body.code.add(
          "for range {name}(t, {@fixtures_for(is_crossed)}) \{ f.Name(); g.Name(); {looped.code}({@arguments()}) }; "
        )
        body.done = body.done.then(helper.trace())
      }
    }
  }

  if result is some(value) {
    function = @function(value, work)
    body.code.add("return {function.code} ")
    body.result = function.trace
  }

  body
}

// A codebase, and the calls that its Test makes as it runs.
data Drawn { codebase: Codebase, run: List<Made> }

fn Drawn.id_of(self, made: Made) -> Method {
  @codebase.methods.find(made.method) else panic("a call that runs wasn't seen")
}

fn Drawn.run_on(self, fixture: Fixture) -> List<Method> {
  @run.filter(made => made.fixture == fixture).map(made => @id_of(made))
}

// Whether a fixture's run follows a rule, or none if the rule doesn't apply to it.
fn Drawn.follows(self, rule: Rule, fixture: Fixture) -> Bool? {
  run = @run_on(fixture)
  occasions =
    rule.occasions(List.filled_by(run.size, step => Call { method: run[step], line: 1, step }))
  if occasions.is_empty() { none } else { occasions.all(occasion => occasion.answer is not none) }
}

// Drawn code can meet the miner's limits. It has to be read rightly even so, unless the miner says
// that it left function values out, and then this returns none.
fn read(lines: [Str]) -> Codebase? {
  codebase = snippets.with_problems(lines)
  if codebase.problems.any(problem => problem.contains("more than 10,000")) { return none }
  expect codebase.problems.all(problem => problem.contains("more than 32"))
  codebase
}

fn draw(acts: [Act], takes_arguments: Bool, shares_methods: Bool = false) -> Drawn? {
  var writer = Writer { takes_arguments, shares_methods }
  body = writer.body(acts, writer.literal(Body {}))
  codebase = try read([
    "import \"testing\"; func Test(t *testing.T, f, g *Fixture) \{ {body.code}}",
    writer.declarations.join("\n"),
  ])
  Drawn { codebase, run: body.trace().to_end_of_test() }
}

pub fn fixture_places(survey: Survey) -> List<PlaceId> {
  List<PlaceId>
    .filled_by(survey.places.size, id => id)
    .filter(id => survey.places[id].object.type_name == "Fixture")
}

// The drawn methods that the miner has a function call on a fixture, in order.
fn methods_seen(codebase: Codebase, function: Str, fixture: Fixture) -> List<Method> {
  places.find(codebase)
    .filter(place => codebase.functions[place.function].name == function)
    .filter(place => codebase.variables[place.object.variable].name == fixture.name)
    .flat_map(place => place.calls.map(call => call.method))
    .filter(method => codebase.methods[method].starts_with("M"))
}

// The order of each method's first call, and of its last. A helper's other calls aren't kept.
fn ends(methods: [Method]) -> (List<Method>, List<Method>) {
  (Set.of(methods).keys(), Set.of(methods.reversed()).keys())
}

test "each call counts at the point where it really runs" (acts: List<Act>, takes_arguments: Bool) {
  drawn = draw(acts, takes_arguments, each(false, true)) else return
  for fixture in Fixture.all {
    (seen, run) = (methods_seen(drawn.codebase, "Test", fixture), drawn.run_on(fixture))
    expect ends(seen) == ends(run)
    expect seen.size <= run.size
  }
}

pub fn rules_among(methods: [Method], also_expected: [Method]) -> List<Rule> {
  var triggers = List<Trigger>()
  for a in methods {
    triggers.extend([:before(a), :after(a), :together([a])])
    for b in methods {
      if a != b { triggers.extend([:between(a, b), :together([a, b])]) }
    }
  }

  (methods + also_expected).flat_map(
    expected => triggers
      .filter(trigger => not trigger.methods().has(expected))
      .map(trigger => Rule { expected, trigger })
  )
}

fn pick(methods: [Method], picks: [u8; 4]) -> List<Method> {
  if methods.is_empty() { return [] }
  Set.of(picks.map(at => methods[Int(at) % methods.size])).keys()
}

// Tries every rule among a few of the methods that run once, and those that never do.
fn expect_fair_verdicts(drawn: Drawn, picks: [u8; 4]) {
  once = drawn.run.filter(made => drawn.run.count(other => other == made) == 1)
  survey = Survey(places.find(drawn.codebase))
  names = drawn.codebase.methods
  never_run = List<Method>
    .filled_by(names.size, method => method)
    .filter(
      method => names[method].starts_with("M")
        and drawn.run.all(made => made.method != names[method])
    )
  for rule in rules_among(
    pick(once.map(made => drawn.id_of(made)), picks),
    never_run.first_items(2),
  ) {
    real = Fixture.all.map(fixture => drawn.follows(rule, fixture))
    found = survey.weigh(rule, fixture_places(survey))
    expect found.breaks() == real.count(follows => follows == false)
    expect found.support() == real.count(follows => follows == true)
  }
}

test "a test is blamed just when its run breaks a rule, and is counted once" (
  acts: List<Act>,
  takes_arguments: Bool,
  picks: [u8; 4],
) {
  expect_fair_verdicts(draw(acts, takes_arguments) else return, picks)
}

test "a function that's both run and thrown away is blamed once" {
  method = Value.method(:f, :own)
  inner = Value.closure([:helper(:now, [:run(:deferred, method)], :work, false)])
  expect_fair_verdicts(
    draw(
      [:start([:run(:now, :work)], inner, :work, false), :start([], :work, method, false)],
      false,
    ) else panic("it meets no limit"),
    [0, 0, 0, 0],
  )
}

// Tries every rule among a few of the methods that run, however often. A helper that only its
// neighbors complete may rightly be blamed, so this asks less of helpers than of the test itself.
fn expect_true_verdicts(drawn: Drawn, picks: [u8; 4]) {
  survey = Survey(places.find(drawn.codebase))
  for rule in rules_among(pick(drawn.run.map(made => drawn.id_of(made)), picks), []) {
    found = survey.weigh(rule, fixture_places(survey))
    broken = Fixture.all.count(fixture => drawn.follows(rule, fixture) == false)
    expect found.breaks() >= broken
    for id, verdict in found.verdicts {
      place = survey.places[id]
      if place.function > 0 { continue }
      name = drawn.codebase.variables[place.object.variable].name
      fixture = Fixture.from_name(name) else panic("the test has two fixtures")
      if verdict.apart_from is some(helper) {
        expect verdict.follows and found.is_broken_at(helper)
      } else {
        expect drawn.follows(rule, fixture) == verdict.follows
      }
    }
  }
}

test "a run that breaks a rule is reported, however often each method runs" (
  acts: [Act; 4],
  takes_arguments: Bool,
  picks: [u8; 4],
) {
  expect_true_verdicts(draw(acts, takes_arguments, shares_methods: true) else return, picks)
}

test "each caller of a wrapper gets its own work, and no other's" (
  wrapper: List<Act>,
  works: [Value; 2],
  takes_arguments: Bool,
) {
  var writer = Writer { takes_arguments }
  nothing = writer.literal(Body {})
  handed = [writer.function(works[0], nothing), writer.function(works[1], nothing)]
  shared = writer.body([Act.run(:now, :work)] + wrapper, Function { code: "work", trace: Trace {} })
  codebase = read([
    "import \"testing\"; func A(t *testing.T, f, g *Fixture) \{ wrap(t, f, g, {handed[0].code}) }",
    "func B(t *testing.T, f, g *Fixture) \{ wrap(t, f, g, {handed[1].code}) }",
    "func wrap(t *testing.T, f, g *Fixture, work func({writer.parameters()})) \{ {shared.code}}",
    writer.declarations.join("\n"),
  ]) else return
  for at, caller in ["A", "B"] {
    run = shared.trace().then(handed[at].trace).to_end_of_test()
    for fixture in Fixture.all {
      seen = methods_seen(codebase, caller, fixture).map(method => copy codebase.methods[method])
      made = run.filter(call => call.fixture == fixture).map(call => copy call.method)
      expect Set.of(seen) == Set.of(made)
    }
  }
}
