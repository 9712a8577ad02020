// Draws functions that call two methods on a test's handle, or on something like one. Whether that
// makes a habit depends only on whose methods they are.
import grants
import ./evidence { Survey }
import ./go_source { GoSource, SourceFile }
import ./habits { Thresholds }
import ./mining
import ./places

// This has the shape of the real package. T overrides one of the common methods, as it does there.
const testing = """
  package testing

  type TB interface\{ Log(); Fail(); private() }
  type common struct\{}
  func (*common) Log() \{}; func (*common) Fail() \{}; func (*common) private() \{}
  func (*common) Stop() \{}; func (*common) Start() \{}
  type T struct\{ common }; func (*T) Fail() \{}
  type B struct\{ common }
  type F struct\{ common }; func (*F) Log() \{}; func (*F) Fail() \{}
  """

const declarations = """
  type Suite struct\{ *testing.T }
  type Nested struct\{ Suite }
  type Wide interface\{ testing.TB; Stop(); Start() }
  type Report struct\{}; type Fake struct\{ testing.TB }
  func (*Report) Log() \{}; func (*Report) Fail() \{}; func (*Report) Stop() \{}; func (*Report) Start() \{}
  func (*Fake) Log() \{}; func (*Fake) Fail() \{}; func (*Fake) Stop() \{}; func (*Fake) Start() \{}
  """

// The type of x, and whether its Log and Fail are the testing package's.
table Handle | code: Str    | is_tests: Bool {
  t          | "*testing.T" | true
  b          | "*testing.B" | true
  f          | "*testing.F" | true
  embedded   | "Suite"      | true
  nested     | "*Nested"    | true
  wider      | "Wide"       | true
  other      | "*Report"    | false
  overridden | "*Fake"      | false
}

// How the method # is called on x, whose type is TYPE. No helper makes both calls.
table Route | code: Str           | declaration: Str {
  direct    | `x.#()`             | ""
  value     | `do# := x.#; do#()` | ""
  helper    | `do#(x)`            | `func do#(x TYPE) { x.#() }`
  narrowed  | `do#(x)`            | `func do#(x interface{ #() }) { x.#() }`
  asserted  | `do#(x)`            | `func do#(x any) { x.(interface{ #() }).#() }`
}

fn has_habits(handle: Handle, route: Route, methods: [Str]) -> Bool {
  calls = methods.map(method => route.code.replace("#", method)).join("; ")
  helpers = methods.map(method => route.declaration.replace("#", method)).join("\n")
  source =
    "package a; import \"testing\"\nfunc Check(x TYPE) \{ {calls} }\n{helpers}\n{declarations}"
  files: List<SourceFile> = [
    SourceFile { path: "a.go", contents: concat([source.replace("TYPE", handle.code)]) },
    SourceFile { path: "vendor/testing/testing.go", contents: copy testing.bytes },
  ]
  codebase =
    GoSource.analyze(files, [], grants.readable("no-go-root"), grants.readable("no-cache"), false)
  expect codebase.problems == []
  survey = Survey(places.find(codebase))
  not mining.mine(survey, codebase, Thresholds { support: 1, confidence: 1 }, 2).is_empty()
}

test "TB's methods make no habit on a test's handle, and all others still do" {
  (handle, route) = (each(Handle.all), each(Route.all))
  expect has_habits(handle, route, ["Log", "Fail"]) == not handle.is_tests
  expect has_habits(handle, route, ["Stop", "Start"])
}
