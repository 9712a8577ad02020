// Draws a Go test that spreads its calls over other functions, and works out from Go's own rules
// the order in which they really run. The miner has to see that order, and judge the test by it.
import ./evidence { Survey }
import ./go_source { Codebase }
import ./places
import ./rules { Call, Method, PlaceId, Rule, Trigger }
import ./snippets

type When = now | deferred | cleanup

// A function value. `work` is the one that was last returned here, or else handed to this helper.
type Value = method | closure(List<Act>) | work

// What a function does. Each `method` is a different one.
type Act =
  | run(When, Value)
  | helper(When, List<Act>, Value)
  | start(List<Act>, handed: Value, returned: Value)
  | subtest(List<Act>)

// The calls that some code makes, and those that it leaves for the end of the test, in order.
data Trace { calls: List<Size> = [], cleanups: List<Size> = [] }

fn Trace.then(self, next: Trace) -> Trace {
  Trace { calls: @calls + next.calls, cleanups: next.cleanups + @cleanups }
}

fn Trace.to_end_of_test(self) -> List<Size> { @calls + @cleanups }

// A function's statements, and what running them does. It names the fixture, so it's counted.
data Body {
  code: Text = "f.Name(); ",
  done: Trace = Trace {},
  deferred: Trace = Trace {},
  result: Trace = Trace {},  // what running the function that it returns does
}

fn Body.trace(self) -> Trace { @done.then(@deferred) }

// Adds a statement that runs `function`, which does `trace`.
fn Body.add(edit self, when: When, function: Str, trace: Trace, arguments: Str = "") {
  match when {
    :now => {
      @code.add("{function}({arguments}); ")
      @done = @done.then(trace)
    }
    :deferred => {
      @code.add("defer {function}({arguments}); ")
      @deferred = trace.then(@deferred)
    }
    :cleanup => {
      value = if arguments.is_empty() {
        copy function
      } else {
        "func() \{ f.Name(); {function}({arguments}) }"
      }

      @code.add("t.Cleanup({value}); ")
      @done = @done.then(Trace { cleanups: trace.to_end_of_test() })
    }
  }
}

// The code for a function value, and what running it does.
data Function { code: Text, trace: Trace }

data Writer {
  // Whether function values are passed the test and the fixture, or capture them.
  takes_arguments: Bool,
  declarations: List<Text> = [],
}

fn Writer.parameters(self) -> Str {
  if @takes_arguments { "t *testing.T, f *Fixture" } else { "" }
}

fn Writer.arguments(self) -> Str {
  if @takes_arguments { "t, f" } else { "" }
}

fn Writer.literal(self, body: Body) -> Function {
  Function { code: "func({@parameters()}) \{ {body.code}}", trace: body.trace() }
}

fn Writer.function(edit self, value: Value, work: Function) -> Function {
  match value {
    :method => {
      number = @declarations.size
      @declarations.push("func (*Fixture) M{number}() \{}")
      code = if @takes_arguments {
        "func({@parameters()}) \{ f.M{number}() }"
      } else {
        "f.M{number}"
      }

      Function { code, trace: Trace { calls: [number] } }
    }
    :closure(acts) => {
      body = @body(acts, work)
      @literal(body)
    }
    :work => work
  }
}

fn Writer.body(edit self, acts: [Act], first_work: Function, result: Value? = none) -> Body {
  var body = Body {}, work = first_work
  for act in acts {
    match act {
      :run(when, value) => {
        function = @function(value, work)
        body.add(when, function.code, function.trace, @arguments())
      }
      :helper(when, inside, value) => {
        handed = @function(value, work)
        helper = @body(inside, Function { code: "work", trace: handed.trace })
        name = "h{@declarations.size}"
        @declarations.push(
          "func {name}(t *testing.T, f *Fixture, work func({@parameters()})) \{ {helper.code}}"
        )
        body.add(when, name, helper.trace(), "t, f, {handed.code}")
      }
      :start(inside, value, returned) => {
        handed = @function(value, work)
        helper = @body(inside, Function { code: "work", trace: handed.trace }, returned)
        name = "h{@declarations.size}"
        kind = "func({@parameters()})"
        @declarations.push(
          "func {name}(t *testing.T, f *Fixture, work {kind}) {kind} \{ {helper.code}}"
        )
        body.add(:now, "{name}s := {name}", helper.trace(), "t, f, {handed.code}")
        body.code.add("_ = {name}s; ")
        work = Function { code: "{name}s", trace: helper.result }
      }
      :subtest(inside) => {
        subtest = @body(inside, @literal(Body {}))
        arguments = "\"\", func(t *testing.T) \{ {subtest.code}}"
        body.add(:now, "t.Run", Trace { calls: subtest.trace().to_end_of_test() }, arguments)
      }
    }
  }

  if result is some(value) {
    function = @function(value, work)
    body.code.add("return {function.code} ")
    body.result = function.trace
  }

  body
}

// A codebase, and the methods that its Test calls as it runs.
data Drawn { codebase: Codebase, run: List<Method> }

// Drawn code can meet the miner's limits. It has to be read rightly even so, unless the miner says
// that it left function values out, and then this returns none.
fn read(lines: [Str]) -> Codebase? {
  codebase = snippets.with_problems(lines)
  if codebase.problems.any(problem => problem.contains("more than 10,000")) { return none }
  expect codebase.problems.all(problem => problem.contains("more than 32"))
  codebase
}

fn draw(acts: [Act], takes_arguments: Bool) -> Drawn? {
  var writer = Writer { takes_arguments }
  body = writer.body(acts, writer.literal(Body {}))
  codebase = try read([
    "import \"testing\"; func Test(t *testing.T, f *Fixture) \{ {body.code}}",
    `func (*Fixture) Name() {}`,
    writer.declarations.join("\n"),
  ])
  run: List<Method> = body.trace()
    .to_end_of_test()
    .map(number => codebase.methods.find("M{number}") else panic("a call that runs wasn't seen"))
  Drawn { codebase, run }
}

pub fn fixture_places(survey: Survey) -> List<PlaceId> {
  List<PlaceId>
    .filled_by(survey.places.size, id => id)
    .filter(id => survey.places[id].object.type_name == "Fixture")
}

// The drawn methods that the miner has a function call, in order.
fn methods_seen(codebase: Codebase, function: Str) -> List<Method> {
  places.find(codebase)
    .filter(place => codebase.functions[place.function].name == function)
    .flat_map(place => place.calls.map(call => call.method))
    .filter(method => codebase.methods[method].starts_with("M"))
}

// The order of each method's first call, and of its last. A helper's other calls aren't kept.
fn ends(methods: [Method]) -> (List<Method>, List<Method>) {
  (Set.of(methods).keys(), Set.of(methods.reversed()).keys())
}

test "each call counts at the point where it really runs" (acts: List<Act>, takes_arguments: Bool) {
  drawn = draw(acts, takes_arguments) else return
  seen = methods_seen(drawn.codebase, "Test")
  expect ends(seen) == ends(drawn.run)
  expect seen.size <= drawn.run.size
}

pub fn rules_among(methods: [Method], also_expected: [Method]) -> List<Rule> {
  var triggers = List<Trigger>()
  for a in methods {
    triggers.extend([:before(a), :after(a), :together([a])])
    for b in methods {
      if a != b { triggers.extend([:between(a, b), :together([a, b])]) }
    }
  }

  (methods + also_expected).flat_map(
    expected => triggers
      .filter(trigger => not trigger.methods().has(expected))
      .map(trigger => Rule { expected, trigger })
  )
}

// Tries every rule among a few of the methods that run once, and those that never do.
fn expect_fair_verdicts(drawn: Drawn, picks: [u8; 4]) {
  once = drawn.run.filter(method => drawn.run.count(other => other == method) == 1)
  if once.is_empty() { return }

  survey = Survey(places.find(drawn.codebase))
  real = List.filled_by(drawn.run.size, step => Call { method: drawn.run[step], line: 1, step })
  picked = Set.of(picks.map(pick => once[Int(pick) % once.size])).keys()
  never_run = List<Method>
    .filled_by(drawn.codebase.methods.size, method => method)
    .filter(method => drawn.codebase.methods[method].starts_with("M") and not drawn.run.has(method))
  for rule in rules_among(picked, never_run.first_items(2)) {
    occasions = rule.occasions(real)
    is_broken = occasions.any(occasion => occasion.answer is none)
    found = survey.weigh(rule, fixture_places(survey))
    expect found.breaks() == if is_broken { 1 } else { 0 }
    expect found.support() == if is_broken or occasions.is_empty() { 0 } else { 1 }
  }
}

test "a test is blamed just when its run breaks a rule, and is counted once" (
  acts: List<Act>,
  takes_arguments: Bool,
  picks: [u8; 4],
) {
  expect_fair_verdicts(draw(acts, takes_arguments) else return, picks)
}

test "a function that's both run and thrown away is blamed once" {
  inner = Value.closure([:helper(:now, [:run(:deferred, :method)], :work)])
  expect_fair_verdicts(
    draw([:start([:run(:now, :work)], inner, :work), :start([], :work, :method)], false)
      else panic("it meets no limit"),
    [0, 0, 0, 0],
  )
}

test "each caller of a wrapper gets its own work, and no other's" (
  wrapper: List<Act>,
  works: [Value; 2],
  takes_arguments: Bool,
) {
  var writer = Writer { takes_arguments }
  nothing = writer.literal(Body {})
  handed = [writer.function(works[0], nothing), writer.function(works[1], nothing)]
  shared = writer.body([Act.run(:now, :work)] + wrapper, Function { code: "work", trace: Trace {} })
  codebase = read([
    "import \"testing\"; func A(t *testing.T, f *Fixture) \{ wrap(t, f, {handed[0].code}) }",
    "func B(t *testing.T, f *Fixture) \{ wrap(t, f, {handed[1].code}) }",
    "func wrap(t *testing.T, f *Fixture, work func({writer.parameters()})) \{ {shared.code}}",
    `func (*Fixture) Name() {}`,
    writer.declarations.join("\n"),
  ]) else return
  for at, caller in ["A", "B"] {
    seen = methods_seen(codebase, caller).map(method => copy codebase.methods[method])
    made = shared.trace().then(handed[at].trace).to_end_of_test().map(number => "M{number}")
    expect Set.of(seen) == Set.of(made)
  }
}
