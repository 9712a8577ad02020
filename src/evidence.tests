import ./rules { Trigger }
import ./snippets

type Kind = settle_before | settle_between | off_after

// Names the functions that follow a rule about fixtures, and those that break it.
fn weighed(kind: Kind, lines: [Str], forgiveness: Forgiveness? = none) -> (Text, Text) {
  codebase = if forgiveness is none {
    snippets.codebase_of(lines)
  } else {
    snippets.with_paths(lines)
  }

  methods = Map.of(
    codebase.methods,
    name => (copy name, codebase.methods.find(name) else panic("it's listed")),
  )
  rule = match kind {
    :settle_before => Rule { expected: methods["Settle"], trigger: :before(methods["Measure"]) }
    :settle_between => Rule {
      expected: methods["Settle"],
      trigger: :between(methods["On"], methods["Measure"]),
    }
    :off_after => Rule { expected: methods["Off"], trigger: :after(methods["On"]) }
  }

  survey = Survey(places.find(codebase))
  candidates = List<PlaceId>
    .filled_by(survey.places.size, id => id)
    .filter(id => survey.places[id].object.type_name == "Fixture")
  found = survey.weigh(rule, candidates, forgiveness: forgiveness)
  names = survey.places.map(place => copy codebase.functions[place.function].name)
  (named(found.supporting(), names), named(found.breaking(), names))
}

// A function that follows the rule apart from a helper is written as "function-helper".
fn named(sites: [Site], names: [Text]) -> Text {
  sites
    .map(site => names[site.place] + (site.apart_from.map(helper => "-{names[helper]}") else ""))
    .sorted()
    .join(" ")
}

test "a call through a helper is present" {
  expect weighed(each(:settle_before, :settle_between), [
    `func good(f *Fixture) { f.On(); wait(f); f.Measure() }`,
    `func bad(f, g *Fixture) { f.On(); wait(g); f.Measure() }`,
    `func wait(f *Fixture) { f.Settle() }`,
  ]) == ("good", "bad")
}

test "a helper that does only part of the work leaves the rest to its callers" {
  expect weighed(each(:settle_before, :settle_between), [
    `func good(f *Fixture) { f.On(); f.Settle(); readAll(f) }`,
    `func bad(f *Fixture) { f.On(); readAll(f) }`,
    `func readAll(f *Fixture) { read(f); read(f) }`,
    `func read(f *Fixture) { f.Measure() }`,
  ]) == ("good", "bad")
}

test "a runner is neither counted for its tests nor lets one excuse another" {
  expect weighed(each(Kind.all), [
    `func good(f *Fixture) { f.On(); f.Settle(); f.Measure(); f.Off() }`,
    `func bad(f *Fixture) { f.On(); f.Measure() }`,
    `func run(f *Fixture) { good(f); bad(f); good(f) }`,
  ]) == ("good", "bad")
}

test "a caller may complete a helper that sees the object as another type" {
  expect weighed(:settle_before, [
    `func good(s interface{ Settle() }) { s.Settle(); read(s) }`,
    `func read(x any) { x.(*Fixture).Measure() }`,
  ]) == ("", "")
}

test "a function doesn't excuse itself by calling itself" {
  expect weighed(:settle_before, [`func bad(f *Fixture) { f.Measure(); f.Settle(); bad(f) }`])
    == ("", "bad")
}

test "an object that's only named far below a function is judged there too" {
  expect weighed(:settle_between, [
    `func far(s *Station) { on3(s); read3(s) }`,
    `func near(s *Station) { on2(s); read3(s) }`,
    `func good(s *Station) { on3(s); s.left.Settle(); read3(s) }`,
    `func on3(s *Station) { on2(s) }; func read3(s *Station) { read2(s) }`,
    `func on2(s *Station) { on1(s) }; func read2(s *Station) { read1(s) }`,
    `func on1(s *Station) { s.left.On() }; func read1(s *Station) { s.left.Measure() }`,
  ]) == ("good", "far near")
}

test "a callback isn't blamed for what's done before it's handed the object" {
  expect weighed(:settle_before, [
    `func check() { ready(func(f *Fixture) { f.Measure() }) }`,
    `func ready(work func(*Fixture)) { f := new(Fixture); f.Settle(); work(f) }`,
    `func bad() { cold(func(f *Fixture) { f.Measure() }) }`,
    `func cold(work func(*Fixture)) { f := new(Fixture); work(f) }`,
  ]) == ("check", "bad.func")
}

test "a function whose helper is blamed follows the rule only with a warning" {
  expect weighed(:settle_before, [
    `func mixed(f *Fixture) { early(f); f.Settle(); f.Measure() }`,
    `func early(f *Fixture) { f.Measure() }`,
  ]) == ("mixed-early", "early")
}

test "so it does for any other kind of rule, however far down the helper is" {
  whole = "f.On(); f.Settle(); f.Measure(); f.Off()"
  helper = each("bad(f)", "wrap(f)")
  (kind, body) = each(
    (Kind.settle_between, "{helper}; {whole}"),
    (Kind.settle_between, "{whole}; {helper}"),
    (Kind.settle_before, "good(f); {helper}; {whole}"),
    (Kind.off_after, "f.On(); f.Off(); {helper}; good(f)"),
  )
  (following, breaking) = weighed(kind, [
    "func mixed(f *Fixture) \{ {body} }",
    "func good(f *Fixture) \{ {whole} }",
    `func bad(f *Fixture) { f.On(); f.Measure() }`,
    `func wrap(f *Fixture) { bad(f) }`,
  ])
  expect following == "good mixed-bad" and breaking == "bad"
}

test "a call far down a recursion is present, but triggers nothing" {
  expect weighed(:settle_before, [
    `func good(s *Station) { a(s); s.left.Measure() }`,
    `func unaware(s *Station) { s.right.On(); a(s) }`,
    `func a(s *Station) { b(s) }; func b(s *Station) { c(s) }; func c(s *Station) { d(s) }`,
    `func d(s *Station) { s.left.Settle(); s.right.Measure(); a(s) }`,
  ]) == ("good", "d")
}

test "a function that makes such a call is an example only if the call gets what it wants" {
  // Unless a caller excuses d, it's blamed, and its call is set aside.
  (excuse, expected) = each(
    (`func near(s *Station) { s.right.Settle(); b(s) }`, ("good near", "")),
    ("", ("good-d mixed-d", "d")),
  )
  expect weighed(:settle_before, [
    excuse,
    `func good(s *Station) { s.right.Settle(); a(s); s.right.Measure() }`,
    `func mixed(s *Station) { a(s); s.right.Settle(); s.right.Measure() }`,
    `func a(s *Station) { b(s) }; func b(s *Station) { c(s) }; func c(s *Station) { d(s) }`,
    `func d(s *Station) { s.right.Measure(); a(s) }`,
  ]) == expected
}

test "a blamed function that's thrown away is no helper" {
  expect weighed(:settle_between, [
    `func good(f *Fixture) { drop(f); f.On(); f.Settle(); f.Measure() }`,
    `func drop(f *Fixture) { f.Off(); get(f) }`,
    `func use(f *Fixture) { get(f)() }`,
    `func get(f *Fixture) func() { return func() { f.On(); f.Measure() } }`,
  ]) == ("good", "get.func")
}

const sound = `f.On(); f.Settle(); f.Measure()`

// Names those that follow the rule of settling after powering on, beside some faulty helpers.
fn following(check: Str, helpers: Str) -> Text {
  weighed(:settle_between, [
    "import \"testing\"; func check(t *testing.T, f, g *Fixture) \{ {check} }",
    `func bad(f *Fixture) { f.On(); f.Measure() }; func worse(f *Fixture) { f.On(); f.Measure() }`,
    helpers,
  ]).0
}

test "the warning names the blamed helper that's the first to run" {
  (check, helpers, first) = each(
    (`worse(f); bad(f)`, "", "worse"),
    (`defer worse(f); bad(f)`, "", "bad"),
    (`wrap(f); bad(f)`, `func wrap(f *Fixture) { defer bad(f); worse(f) }`, "worse"),
    (`outer(f)`, `func outer(f *Fixture) { bad(f); f.On(); f.Measure() }`, "outer"),
    (`with(f, bad)`, `func with(f *Fixture, w func(*Fixture)) { f.Off(); w(f); worse(f) }`, "bad"),
    (
      `up(t, f); bad(f)`,
      `func up(t *testing.T, f *Fixture) { f.Off(); t.Cleanup(func() { worse(f) }) }`,
      "bad",
    ),
    (`a(f)`, `func a(f *Fixture) { b(f); bad(f) }; func b(f *Fixture) { a(f); worse(f) }`, "worse"),
  )
  expect following("{check}; {sound}", helpers) == "check-{first}"
}

test "a helper that's blamed for one fixture says nothing of another" {
  expect following("bad(g); {sound}", "") == "check"
}

test "a helper in between keeps its own calls, where they really run" {
  (check, helpers, expected) = each(
    // Its first and last calls of On are both the blamed helper's.
    (
      `up(f); f.Settle(); f.Measure()`,
      `func up(f *Fixture) { bad(f); f.On(); bad(f) }`,
      "check-bad",
    ),
    (
      `f.On(); up(f); f.Measure()`,
      `func up(f *Fixture) { f.Settle(); bad(f); f.Settle() }`,
      "check-bad",
    ),
    (
      `f.On(); up(t, f); f.Measure()`,
      `func up(t *testing.T, f *Fixture) { lucky(f); t.Cleanup(f.Settle) }`,
      "",
    ),
    (
      `with(f, f.Measure)`,
      `func with(f *Fixture, w func() int) { f.On(); f.Settle(); w(); f.On(); bad(f) }`,
      "check-bad",
    ),
    (
      `with(f, f.Measure)`,
      `func with(f *Fixture, w func() int) { f.On(); lucky(f); w(); f.Settle() }`,
      "",
    ),
    (
      `with(f, f.Settle)`,
      `func with(f *Fixture, w func()) { f.On(); lucky(f); w(); f.Measure() }`,
      "check-lucky",
    ),
    (
      `a(f); f.Measure()`,
      `func a(f *Fixture) { b(f) }; func b(f *Fixture) { c(f); f.Settle() }; func c(f *Fixture) { a(f); bad(f); f.On() }`,
      "check-bad",
    ),
  )
  lucky = `func lucky(f *Fixture) { f.On(); f.Measure(); f.Settle() }`
  expect following(check, "{helpers}\n{lucky}") == expected
}

test "a blamed helper's own helpers are set aside with it, but not the work that it's handed" {
  helpers = `func with(f *Fixture, w func()) { f.On(); f.Measure(); wait(f); w() }; func wait(f *Fixture) { f.Settle() }`
  expect following(`f.On(); with(f, nil); f.Measure()`, helpers) == ""
  expect following(`f.On(); with(f, f.Settle); f.Measure()`, helpers) == "check-with"
}

test "an interface's call on another object doesn't count once a helper is set aside" {
  expect following(
    `f.On(); use(Quick{f}); f.Settle(); f.Measure()`,
    `func use(x I) { hasty(x); x.Measure() }; func hasty(x I) { x.(*Fixture).On(); x.(*Fixture).Measure() }`
      + `; type I interface{ On() error; Settle(); Measure() int }; type Quick struct{ *Fixture }; func (Quick) Measure() int { return 0 }`,
  ) == "check-hasty"
}

const branching = `var x bool; func leaks(f *Fixture) { f.On(); if x { return }; f.Off() }`

// Weighs turning off after powering on, with no path forgiven.
fn leaking(lines: Str) -> (Text, Text) { weighed(:off_after, [branching, lines], :no_path) }

test "a helper that leaks on one path is excused by a caller that makes up for it" {
  (lines, supporter) = each(
    (`func a(f *Fixture) { defer f.Off(); leaks(f) }`, "a"),
    (`func a(f *Fixture) { leaks(f); if x { f.Off() } }`, "a"),
    (`func a(f *Fixture) { if x { leaks(f) } else { f.Off() }; f.Off() }`, "a"),
    (`func a(f *Fixture) { b(f); f.Off() }; func b(f *Fixture) { leaks(f) }`, "b"),
    (
      `func a(f *Fixture) { with(f, leaks) }; func with(f *Fixture, w func(*Fixture)) { f.On(); w(f); f.Off() }`,
      "a with",
    ),
  )
  expect leaking(lines) == (copy supporter, "")
}

test "it's never excused by its own call, or by one that's on none of its caller's paths to it" {
  lines = each(
    `func a(f *Fixture) { leaks(f) }`,
    `func a(f *Fixture) { leaks(f); leaks(f) }`,
    `func a(f *Fixture) { b(f); b(f) }; func b(f *Fixture) { leaks(f) }`,
    `func a(f *Fixture) { if x { leaks(f); return }; f.Off() }`,
    `func a(f *Fixture) { with(f, leaks) }; func with(f *Fixture, w func(*Fixture)) { f.Log(0); w(f); w(f) }`,
  )
  expect leaking(lines) == ("", "leaks")
}

test "that's so too if it would be broken without its paths" {
  caller = each(
    `func a(f *Fixture) { bad(f) }`,
    `func a(f *Fixture) { b(f) }; func b(f *Fixture) { bad(f) }`,
  )
  expect leaking(`func bad(f *Fixture) { f.On(); if x { f.Off(); return }; f.On() }; ` + caller)
    == ("", "bad leaks")
}

test "a check that leaks on one path excuses no other" {
  other = each(`f.On()`, `f.On(); if x { f.Off() }`)
  expect leaking(
    "func other(f *Fixture) \{ {other} }; func all(f *Fixture) \{ other(f); leaks(f); other(f) }"
  ) == ("", "leaks other")
}

test "a helper that's excused leaves each of its callers' paths to be judged" {
  expect weighed(
    :settle_before,
    [
      `var x bool; func read(f *Fixture) { if f.Measure() > 0 { f.Log(0) } }`,
      `func good(f *Fixture) { f.Settle(); read(f) }`,
      `func bad(f *Fixture) { if x { f.Settle() }; read(f) }`,
    ],
    :no_path,
  ) == ("good", "bad")
}

test "a wrapper that settles on one path is excused by work that does" {
  (work, expected) = each(("f.Settle", ("a", "")), ("f.Off", ("", "with")))
  expect weighed(
    :settle_between,
    [
      `var x bool; func with(f *Fixture, w func()) { f.On(); if x { f.Settle() }; w(); f.Measure() }`,
      "func a(f *Fixture) \{ with(f, {work}) }",
    ],
    :no_path,
  ) == expected
}

test "what a helper is forgiven isn't held against its callers" {
  expect weighed(
    :settle_before,
    [
      `var x bool; func hasty(f *Fixture) { if x { f.Measure(); return }; f.Settle(); f.Measure() }`,
      `func check(f *Fixture) { hasty(f); f.Settle(); f.Measure() }`,
      `func either(f *Fixture) { if x { f.Measure(); return }; hasty(f) }`,
      `func run(f *Fixture) { hasty(f) }; func once(f *Fixture) { run(f) }`,
      `func ready(f *Fixture) { f.Settle(); run(f) }`,
    ],
    :every_path,
  ) == ("check hasty", "")
}

test "a check keeps its support, and its forgiveness, beside a blamed helper" {
  expect weighed(
    :settle_before,
    [
      `var x bool; func bad(f *Fixture) { f.Measure() }`,
      `func check(f *Fixture) { bad(f); if x { f.Measure(); return }; f.Settle(); f.Measure() }`,
    ],
    :every_path,
  ) == ("check-bad", "bad")
}

test "a helper that never leaves its loop gets nobody blamed for what should come after" {
  expect leaking(`func poll(f *Fixture) { for { f.On() } }; func a(f *Fixture) { poll(f) }`)
    == ("", "leaks")
}

// Weighs turning off after powering on, beside a check that turns off only the first time.
fn cycling(lines: Str, forgiveness: Forgiveness?) -> (Text, Text) {
  cycle = `func cycle(f *Fixture) { f.On(); f.Off(); f.On() }`
  weighed(:off_after, [cycle, `var x bool`, lines], forgiveness)
}

test "a check's own calls don't excuse it by way of any other function" {
  (lines, expected) = each(
    (
      `func all(f *Fixture) { suite(f); cycle(f) }; func suite(f *Fixture) { cycle(f) }`,
      ("", "cycle"),
    ),
    (
      `func all(f *Fixture) { cycle(f); both(f); both(f) }; func both(f *Fixture) { f.On(); f.Off(); cycle(f) }`,
      ("both-cycle", "cycle"),
    ),
    // It does make up for the suite's own slip, but isn't excused along with the suite.
    (
      `func all(f *Fixture) { suite(f); cycle(f) }; func suite(f *Fixture) { cycle(f); f.On() }`,
      ("", "cycle"),
    ),
    (`func all(f *Fixture) { cycle(f); if x { all(f) } }`, ("", "cycle")),
  )
  expect cycling(lines, each(none, some(:no_path))) == (copy expected.0, copy expected.1)
}

test "once a check is excused, its own calls still excuse none of those that run it" {
  expect cycling(
    `func guarded(f *Fixture) { defer f.Off(); cycle(f) }; func all(f *Fixture) { a(f); b(f) }`
      + `; func a(f *Fixture) { cycle(f) }; func b(f *Fixture) { cycle(f) }`,
    each(none, some(:no_path)),
  ) == ("guarded", "a b")
}

test "a caller may supply the call through a helper that the check uses too" {
  expect weighed(:off_after, [
    `func cycle(f *Fixture) { f.On(); off(f); f.On() }; func off(f *Fixture) { f.Off() }`,
    `func guarded(f *Fixture) { defer off(f); cycle(f) }; func bare(f *Fixture) { cycle(f) }`,
  ]) == ("guarded", "bare")
}

test "another faulty check may supply the call, but not a good one in its suite" {
  (other, expected) = each(
    (`func other(f *Fixture) { on(f); f.Off(); on(f) }`, "other"),
    (`func other(f *Fixture) { good(f); f.On() }`, "check other"),
  )
  expect weighed(:off_after, [
    `func check(f *Fixture) { on(f); f.Off(); on(f) }; func on(f *Fixture) { f.On() }`,
    `func good(f *Fixture) { f.On(); f.Off() }; func all(f *Fixture) { check(f); other(f) }`,
    other,
  ]) == ("good", copy expected)
}

test "a wrapper is excused only by work that comes where it lacks the call" {
  (with_work, expected) = each(
    (`w(); f.Measure(); f.Settle(); f.Measure()`, ("a", "")),
    (`f.Measure(); w(); f.Settle(); f.Measure()`, ("", "with")),
  )
  expect weighed(:settle_before, [
    "func with(f *Fixture, w func()) \{ {with_work} }",
    `func a(f *Fixture) { with(f, f.Settle) }`,
  ]) == (copy expected.0, copy expected.1)
}

test "a wrapper isn't excused by work that runs it again" {
  (kind, body, forgiveness) = each<(Kind, Str, Forgiveness?)>(
    (Kind.settle_between, `f.On(); w(); f.Measure(); f.Settle()`, none),
    (Kind.off_after, `f.On(); w(); if x { return }; f.Off()`, some(:no_path)),
  )
  expect weighed(
    kind,
    [
      "var x bool; func with(f *Fixture, w func()) \{ {body} }",
      `func a(f *Fixture) { with(f, func() { with(f, nil) }) }`,
    ],
    forgiveness,
  ) == ("", "with")
}

test "a check that tries again by calling itself isn't answered by its own calls" {
  (kind, check) = each(
    (Kind.off_after, `f.On(); f.Off(); f.On(); if x { AGAIN(f) }`),
    (Kind.off_after, `f.On(); off(f); f.On(); if x { AGAIN(f) }`),
    (Kind.settle_before, `if x { AGAIN(f) }; f.Measure(); f.Settle(); f.Measure()`),
  )
  expect weighed(kind, [
    "var x bool; func check(f *Fixture) \{ {check.replace("AGAIN", each("check", "retry"))} }",
    `func retry(f *Fixture) { f.Log(0); check(f) }; func off(f *Fixture) { f.Off() }`,
    each("", `func all(f *Fixture) { check(f); retry(f) }`),
  ]) == ("", "check")
}

test "with its paths, a check that either powers off or goes round again isn't blamed" {
  expect weighed(
    :off_after,
    [`var x bool; func soak(f *Fixture) { if x { f.Off(); return }; f.On(); soak(f) }`],
    :no_path,
  ).1 == ""
}
