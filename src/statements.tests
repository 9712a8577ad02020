// Spells out each path that the Go code finds through a function.
import ./go_source { Codebase, Node, Paths, Phase }
import ./snippets

const declarations = """
  type T interface\{ a() error; b() error; c() error; d() chan int; e() (int, error); Fatal() }
  func seq(yield func() bool) \{ yield() }
  func later(t *testing.T, f T) \{ f.a(); t.Cleanup(func() \{ f.b() }) }
  var _, _ = os.Exit, log.Fatal
  """

// The function's body starts on line 1, and a # in it starts another line.
fn codebase_with(body: Str, results: Str = "") -> Codebase {
  snippets.with_paths([
    "import (\"log\"; \"os\"; \"testing\"); func Check(t *testing.T, f T, x bool) {results} \{ {body.replace("#", "\n")} }",
    declarations,
  ])
}

fn paths_of(codebase: Codebase) -> read Paths { codebase.functions[0].paths else panic("asked") }

// Each path is its steps and the line where it ends. A step is a call on f, or else a helper's
// name, and has a ! if it has failed.
fn spelled(body: Str, results: Str = "") -> Text {
  codebase = codebase_with(body, results)
  paths = paths_of(codebase)
  names = codebase.functions[0].steps.map(step => match (step.call, step.helper) {
    (_, some(helper)) => "({codebase.functions[helper.function].name})"
    (some(call), _) if call.object.type_name == "T" => copy codebase.methods[call.method]
    else => ""
  })

  var ways = List<List<List<Node>>>(), found = List<Text>()
  for node in paths.nodes {
    earlier: List<List<Node>> = if node.from.is_empty() {
      [[]]
    } else {
      node.from.flat_map(from => copy ways[from])
    }

    ways.push(earlier.map(nodes => nodes + [copy node]))
    ending = node.ending else continue
    for nodes in earlier {
      var word = ""
      for step, source in paths.sources {
        passed = nodes.first_where(passed => passed.site == source.site) else continue
        word.add(if passed.has_failed { "{names[step]}!" } else { copy names[step] })
      }

      found.push("{word}{if ending.stays { "~" } else { ":" }}{ending.line}")
    }
  }

  Set.of(found).keys().sorted().join(" ")
}

test "each branch of an if is a path, and a condition isn't evaluated" {
  (body, paths) = each(
    (`f.a(); if x { f.b() }; f.c()`, "abc:1 ac:1"),
    (`if false { f.a() } else if f.b() == nil { f.c() } else { f.d() }`, "a:1 b!d:1 bc:1"),
    (`if f.a(); x && f.b() == nil { # return # }; f.c()`, "ab:2 abc:3"),
    ("f.a(); return; f.b()", "a:1"),
  )
  expect spelled(body) == paths
}

test "a switch reads its cases until one is taken, and a select reads them all" {
  (body, paths) = each(
    (`switch f.a(); { case x: f.b(); case !x: f.c() }`, "a:1 ab:1 ac:1"),
    (`switch { default: f.a(); case f.b() == nil: case f.c() == nil: f.d() }`, "abc:1 b:1 bcd:1"),
    (
      `switch { case x: f.a(); fallthrough; default: f.b(); fallthrough; case !x: f.c() }`,
      "abc:1 bc:1 c:1",
    ),
    (`switch f.a().(type) { case nil: if x { break }; f.b(); default: f.c() }`, "a:1 ab:1 ac:1"),
    (`select { case <-make(chan int): f.a(); case <-f.d(): f.b() }`, "ad:1 db:1"),
    (`f.a(); select { # }; f.b()`, "a~2"),
  )
  expect spelled(body) == paths
}

test "a loop's body runs once, and one with no condition is left only by a jump" {
  (body, paths) = each(
    (`for range 3 { f.a() }; f.b()`, "ab:1"),
    (`for ; x; f.c() { if x { continue }; f.a(); if x { break }; f.b() }`, "a:1 abc:1 c:1"),
    (`for { f.a(); if x { break }; if x { continue }; f.b() # }; f.c()`, "ab~2 ac:2 a~2"),
    (`for x { switch { case x: continue; default: break }; f.a() }; f.b()`, "ab:1 b:1"),
    (`L: for x { for { if x { continue L }; f.a(); break L }; f.b() }; f.c()`, "ac:1 c:1"),
    (
      `for range seq { if x { # return # }; f.a() }; f.b()`,
      "(seq)(Check.loop)(seq):2 (seq)(Check.loop)(seq)b:3",
    ),
  )
  expect spelled(body) == paths
}

test "a function with a goto has one path" {
  expect spelled(`L: f.a(); if x { return }; f.b(); goto L`) == "ab:1"
  expect spelled(`_ = func() { L: goto L }; if x { f.a() }`) == ":1 a:1"
}

test "a path ends where the test or the program does" {
  statement = each(
    "panic(1)",
    "os.Exit(1)",
    "log.Fatal()",
    "log.Fatalf()",
    "new(log.Logger).Fatal()",
    "t.Fatal()",
    "t.Fatalf()",
    "t.FailNow()",
    "t.Skip()",
    "t.SkipNow()",
    "stop := t.Skipf; stop()",
  )
  expect spelled("defer f.a(); if x \{ # {statement} # }; f.b()") == "a:2 ba:3"
}

test "it doesn't end at a call that only looks like those, or that isn't made there" {
  statement = each("t.Skipped()", "defer t.Fatal()", "go panic(1)", "var panic func(); panic()")
  expect spelled("{statement}; f.b()") == "b:1"
  expect spelled("f.Fatal(); f.b()") == "Fatalb:1"
}

test "a path has only what it has deferred, left to a cleanup or returned" {
  expect spelled(`defer f.a(); if x { return }; defer f.b(); f.c()`) == "a:1 cba:1"
  expect spelled(`if x { later(t, f) }; f.c()`) == "(later)c(later):1 c:1"
  expect spelled(`if x { return nil }; f.a(); return f.b`, "func() error") == ":1 ab:1"
}

test "each step has the phase in which it runs" {
  codebase = codebase_with("later(t, f); defer later(t, f); return f.c", "func() error")
  expect paths_of(codebase).sources.map(source => source.phase)
    == [Phase.in_order, :deferred, :returned, :deferred_cleanup, :cleanup]
}

test "a function is straight if its one path has all its steps" {
  (body, is_straight) = each(
    ("", true),
    (`defer f.a(); for x { f.b() }; if x { x = false }; return`, true),
    (`if x { f.a() }`, false),
    (`f.a(); if x { return }`, false),
    (`if x { return }; return; f.a()`, false),
    ("return; f.a()", false),
    (`for { f.a() }`, false),
  )
  expect paths_of(codebase_with(body)).is_straight == is_straight
}

test "a call has failed on the branch that finds its error" {
  (body, paths) = each(
    (`if err := f.a(); err != nil { f.b() } else { f.c() }`, "a!b:1 ac:1"),
    (`n, problem := f.e(); if nil != problem { return }; f.b(); _ = n`, "e!:1 eb:1"),
    (`var err = f.a(); if f.b(); err != nil && x { f.c() }`, "a!bc:1 ab:1"),
    (`var s struct{ err error }; s.err = f.a(); if (s.err != nil) { f.b() }`, "a!b:1 a:1"),
    (`if f.a() != nil && f.b() != nil { f.c() }`, "a!b!c:1 ab:1"),
    (`err := f.a(); if x { f.b() } else if err != nil { f.c() }`, "a!c:1 a:1 ab:1"),
    (`err := f.a(); if err = f.b(); err != nil { f.c() }`, "ab!c:1 ab:1"),
    (
      `if err := func(error) error { return nil }(f.a()); err != nil {}`,
      "a(Check.func)!:1 a(Check.func):1",
    ),
  )
  expect spelled(body) == paths
}

test "a call has failed on the other branch of a test that finds no error" {
  (body, paths) = each(
    (`err := f.a(); if err == nil { f.b() }`, "a!:1 ab:1"),
    (`if err := f.a(); err == nil { f.b() } else { f.c() }`, "a!c:1 ab:1"),
    (`n, problem := f.e(); if (nil == problem) { return }; f.b(); _ = n`, "e!b:1 e:1"),
    (`var err = f.a(); if f.b(); err == nil { f.c() }`, "a!b:1 abc:1"),
    (`if f.a() == nil { f.d() } else if f.b() == nil { f.c() }`, "a!b!:1 a!bc:1 ad:1"),
    (`err := f.a(); if x { f.b() } else if err == nil { f.c() }`, "a!:1 ab:1 ac:1"),
    (`if err := f.a(); err == nil { f.b() } else if err != nil { f.c() }`, "a!:1 a!c:1 ab:1"),
  )
  expect spelled(body) == paths
}

test "no other test makes it fail" {
  (body, paths) = each(
    (`err := f.a(); f.b(); if err != nil { f.c() }`, "ab:1 abc:1"),
    (`err := f.a(); if err != nil || x { f.b() }`, "a:1 ab:1"),
    (`err := f.a(); f.b(); if err == nil { f.c() }`, "ab:1 abc:1"),
    (`err := f.a(); if err == nil && x { f.b() }`, "a:1 ab:1"),
    (`err := f.a(); if err == nil || x { f.b() }`, "a:1 ab:1"),
    (`var old error; if err := f.a(); err == old { f.b() }`, "a:1 ab:1"),
    (`if ready := f.d(); ready == nil { f.b() }`, "d:1 db:1"),
    (`var old error; err := f.a(); if old != nil && err != old { f.b() }`, "a:1 ab:1"),
    (`if ready := f.d(); ready != nil { f.b() }`, "d:1 db:1"),
  )
  expect spelled(body) == paths
}
