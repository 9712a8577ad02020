// Draws a Go test that spreads its calls over other functions, and works out from Go's own rules
// the order in which they really run. The miner has to see that order, and judge the test by it.
import ./evidence { Survey }
import ./go_source { Codebase }
import ./places
import ./rules { Call, Method, PlaceId, Rule, Trigger }
import ./snippets

type When = now | deferred | cleanup
type Form = helper | closure

// What a function does. Each `call` is of a method of its own.
type Act = call(When) | run(When, Form, List<Act>) | subtest(List<Act>)

// The calls that some code makes, and those that it leaves for the end of the test, in order.
data Trace { calls: List<Size> = [], cleanups: List<Size> = [] }

fn Trace.then(self, next: Trace) -> Trace {
  Trace { calls: @calls + next.calls, cleanups: next.cleanups + @cleanups }
}

fn Trace.to_end_of_test(self) -> List<Size> { @calls + @cleanups }

// A function's statements, and what running them does. It names the fixture, so it's counted.
data Body { code: Text = "f.Name(); ", done: Trace = Trace {}, deferred: Trace = Trace {} }

fn Body.trace(self) -> Trace { @done.then(@deferred) }

// Adds a statement that runs `function`, which does `trace`.
fn Body.add(edit self, when: When, function: Str, trace: Trace, arguments: Str = "") {
  match when {
    :now => {
      @code.add("{function}({arguments}); ")
      @done = @done.then(trace)
    }
    :deferred => {
      @code.add("defer {function}({arguments}); ")
      @deferred = trace.then(@deferred)
    }
    :cleanup => {
      value = if arguments.is_empty() {
        copy function
      } else {
        "func() \{ f.Name(); {function}({arguments}) }"
      }

      @code.add("t.Cleanup({value}); ")
      @done = @done.then(Trace { cleanups: trace.to_end_of_test() })
    }
  }
}

data Writer { declarations: List<Text> = [], method_count: Size = 0 }

fn Writer.body(edit self, acts: [Act]) -> Body {
  var body = Body {}
  for act in acts {
    match act {
      :call(when) => {
        @declarations.push("func (*Fixture) M{@method_count}() \{}")
        body.add(when, "f.M{@method_count}", Trace { calls: [@method_count] })
        @method_count += 1
      }
      :run(when, :closure, inside) => {
        closure = @body(inside)
        body.add(when, "func() \{ {closure.code}}", closure.trace())
      }
      :run(when, :helper, inside) => {
        helper = @body(inside)
        name = "h{@declarations.size}"
        @declarations.push("func {name}(t *testing.T, f *Fixture) \{ {helper.code}}")
        body.add(when, name, helper.trace(), "t, f")
      }
      :subtest(inside) => {
        subtest = @body(inside)
        arguments = "\"\", func(t *testing.T) \{ {subtest.code}}"
        body.add(:now, "t.Run", Trace { calls: subtest.trace().to_end_of_test() }, arguments)
      }
    }
  }

  body
}

// A codebase whose first function is the test, and the methods that this calls as it runs.
data Drawn { codebase: Codebase, run: List<Method> }

fn draw(acts: [Act]) -> Drawn {
  var writer = Writer {}
  body = writer.body(acts)
  codebase = snippets.codebase_of([
    "import \"testing\"; func Test(t *testing.T, f *Fixture) \{ {body.code}}",
    `func (*Fixture) Name() {}`,
    writer.declarations.join("\n"),
  ])
  run: List<Method> = body.trace()
    .to_end_of_test()
    .map(number => codebase.methods.find("M{number}") else panic("a call that runs wasn't seen"))
  Drawn { codebase, run }
}

fn fixture_places(survey: Survey) -> List<PlaceId> {
  List<PlaceId>
    .filled_by(survey.places.size, id => id)
    .filter(id => survey.places[id].object.type_name == "Fixture")
}

test "each call counts at the point where it really runs" (acts: List<Act>) {
  drawn = draw(acts)
  seen = places.find(drawn.codebase)
    .filter(place => place.function == 0 and place.object.type_name == "Fixture")
    .flat_map(place => place.calls.map(call => call.method))
    .filter(method => drawn.codebase.methods[method] != "Name")
  expect seen == drawn.run
}

fn rules_among(methods: [Method]) -> List<Rule> {
  var triggers = List<Trigger>()
  for a in methods {
    triggers.extend([:before(a), :after(a), :together([a])])
    for b in methods {
      if a != b { triggers.extend([:between(a, b), :together([a, b])]) }
    }
  }

  methods.flat_map(
    expected => triggers
      .filter(trigger => not trigger.methods().has(expected))
      .map(trigger => Rule { expected, trigger })
  )
}

test "a test is blamed just when its run breaks a rule, and is counted once" (
  acts: List<Act>,
  picks: [u8; 4],
) {
  drawn = draw(acts)
  if drawn.run.is_empty() { return }

  survey = Survey(places.find(drawn.codebase))
  real = List.filled_by(drawn.run.size, step => Call { method: drawn.run[step], line: 1, step })
  picked = Set.of(picks.map(pick => drawn.run[Int(pick) % drawn.run.size])).keys()
  for rule in rules_among(picked) {
    occasions = rule.occasions(real)
    is_broken = occasions.any(occasion => occasion.answer is none)
    found = survey.weigh(rule, fixture_places(survey))
    expect found.breaks() == if is_broken { 1 } else { 0 }
    expect found.support() == if is_broken or occasions.is_empty() { 0 } else { 1 }
  }
}
