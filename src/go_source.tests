import ./snippets

fn calls_in(source: Str) -> List<(Text, Text)> {
  codebase = snippets.codebase_of([source])
  codebase.functions[0].steps.filter_map(step => {
    call = try step.call
    variable = codebase.variables[call.object.variable]
    ("{variable.name}{call.object.path}.{codebase.methods[call.method]}", call.object.type_name)
  })
}

fn spelled(source: Str) -> Text { calls_in(source).map(call => call.0).join(" ") }

test "calls are listed in the order that they run" {
  expect spelled(`func a(f *Fixture) { defer f.Off(); defer f.Log(f.Measure()); f.On() }`)
    == "f.Measure f.On f.Log f.Off"
}

test "fields and constant indexes are separate objects" {
  expect spelled(`func a(s []Station) { s[0].left.On(); s[1].left.On(); s[1].right.On() }`)
    == "s[0].left.On s[1].left.On s[1].right.On"
}

test "two loops over one list use the same objects" {
  expect spelled(
    `func a(s []*Fixture) { for _, f := range s { f.On() }; for i := range s { s[i].Off() } }`
  ) == "s[].On s[].Off"
}

test "a second name is the same object, unless it's assigned again" {
  expect spelled(`func a(s Station) { f := s.left; g := &*f; g.On(); (*Fixture).Off(f) }`)
    == "s.left.On s.left.Off"
  expect spelled(`func a(s Station) { f := s.left; f = s.right; f.On() }`) == "f.On"
  expect spelled(`func a(s Station, f *Fixture) { f.On(); f = s.left }`) == "f.On"
  expect spelled(`func a() { var f *Fixture; f = f; f.On() }`) == "f.On"
}

test "a promoted method is called on the embedded object" {
  expect calls_in(`func a(b struct{ *Fixture }) { b.On() }`) == [("b.Fixture.On", "Fixture")]
}

test "values, pointers, aliases and assertions have one type" {
  source = `func a(v Fixture, p *F, x any) { v.On(); p.On(); x.(*F).On() }; type F = Fixture`
  expect calls_in(source).map(call => call.1) == ["Fixture", "Fixture", "Fixture"]
}

test "a field that holds a function isn't a method" {
  expect spelled(`func a(s struct{ On func() }) { s.On() }`) == ""
}
