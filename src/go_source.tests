import ./snippets
import ./places

fn calls_in(source: Str) -> List<(Text, Text)> {
  codebase = snippets.codebase_of([source])
  codebase.functions[0].steps.filter_map(step => {
    call = try step.call
    variable = codebase.variables[call.object.variable]
    ("{variable.name}{call.object.path}.{codebase.methods[call.method]}", call.object.type_name)
  })
}

fn spelled(source: Str) -> Text { calls_in(source).map(call => call.0).join(" ") }

test "calls are listed in the order that they run" {
  expect spelled(`func a(f *Fixture) { defer f.Off(); defer f.Log(f.Measure()); f.On() }`)
    == "f.Measure f.On f.Log f.Off"
}

test "fields and constant indexes are separate objects" {
  expect spelled(`func a(s []Station) { s[0].left.On(); s[1].left.On(); s[1].right.On() }`)
    == "s[0].left.On s[1].left.On s[1].right.On"
}

test "two loops over one list use the same objects" {
  expect spelled(
    `func a(s []*Fixture) { for _, f := range s { f.On() }; for i := range s { s[i].Off() } }`
  ) == "s[].On s[].Off"
}

test "a second name is the same object, unless it's assigned again" {
  expect spelled(`func a(s Station) { f := s.left; g := &*f; g.On(); (*Fixture).Off(f) }`)
    == "s.left.On s.left.Off"
  expect spelled(`func a(s Station) { f := s.left; f = s.right; f.On() }`) == "f.On"
  expect spelled(`func a(s Station, f *Fixture) { f.On(); f = s.left }`) == "f.On"
  expect spelled(`func a() { var f *Fixture; f = f; f.On() }`) == "f.On"
}

test "a promoted method is called on the embedded object" {
  expect calls_in(`func a(b struct{ *Fixture }) { b.On() }`) == [("b.Fixture.On", "Fixture")]
}

test "values, pointers, aliases and assertions have one type" {
  source = `func a(v Fixture, p *F, x any) { v.On(); p.On(); x.(*F).On() }; type F = Fixture`
  expect calls_in(source).map(call => call.1) == ["Fixture", "Fixture", "Fixture"]
}

test "an object keeps its type when a generic helper hands it back" {
  expect calls_in(
    `func a() { must(b()).On(); f := must(b()); f.Off() }; func b() (*Fixture, error) { return new(Fixture), nil }`
      + `; func must[T any](x T, _ error) T { return x }`
  ).map(call => call.1) == ["Fixture", "Fixture"]
}

test "a field that holds a function isn't a method" {
  expect spelled(`func a(s struct{ On func() }) { s.On() }`) == ""
}

// Every token stands apart, so that a test can swap one for another.
const varied: List<Str> = [
  `type F struct { } ; func ( f * F ) On ( ) * F { return f } ; type I interface { On ( ) * F } ;`,
  `type S struct { * F ; n * S } ; func mk ( f * F ) ( s * S , e error ) { return & S { F : f } , nil } ;`,
  `func all ( i I , r ... * F ) { for _ , f := range r { f . On ( ) } ; i . ( * F ) . On ( ) } ;`,
  `func with ( w func ( * F ) ) { s , _ := mk ( nil ) ; w ( s . n . F ) ; all ( s , s . F ) } ;`,
  `func a ( ) { g := func ( f * F ) { defer ( * F ) . On ( f . On ( ) ) } ; with ( g ) } ;`,
  `func up ( f * F , w ... func ( ) ) ( func ( ) , error ) { return func ( ) { w [ 0 ] ( ) } , nil } ;`,
  `func b ( f * F ) { s , _ := up ( f , a ) ; if s != nil { s , _ = up ( f , s ) } ; defer s ( ) } ;`,
  `func must [ T any ] ( x T , e error ) T { return x } ; func by ( m func ( * F ) ( * S , error ) ) {`,
  `f := must ( m ( nil ) ) . n . F ; must ( mk ( f ) ) . n = must ( mk ( f . On ( ) ) ) ; by ( mk ) } ;`,
  `func ( s * S ) fx ( k ... int ) ( f * F ) { if f = s . F ; f == nil { f = & F { } ; s . F = f } ; return } ;`,
  `func or ( i I , s * S ) * S { for _ , f := range [ ] * S { s , s . n } { return f } ; return & S { F : i . On ( ) } } ;`,
  `func c ( s * S ) { f := s . fx ( 1 ) ; or ( f , s ) . fx ( ) . On ( ) ; ( * S ) . fx ( or ( nil , s ) ) . On ( ) } ;`,
  `func d ( f * F ) * S { var s S ; t := new ( S ) ; t . F = s . fx ( ) ; s . n , s . F = t , t . On ( ) ; return & s } ;`,
  `func seq ( y func ( * F ) bool ) { y ( & F { } ) } ; func e ( s * S ) { for f := range seq { s . F = f . On ( ) } } ;`,
  `func g ( f * F , s * S ) { l := [ ] I { f , 2 : s . fx ( ) } ; for _ , i := range l [ : ] { h ( any ( i ) ) } ; h ( l [ 2 ] ) } ;`,
  `func h ( x any ) { switch v := x . ( type ) { case * F , nil : h ( v ) ; case I : v . On ( ) ; default : } } ;`,
  `func ( s * S ) set ( r ... * F ) { for _ , f := range r { s . F = f } ; if s . n == nil { n := & S { } ; s . n = n } } ;`,
  `func ( s * S ) lend ( f * F , w func ( ) ) func ( ) { o := * s ; s . set ( f ) ; s . n = new ( S ) ; w ( ) ;`,
  `defer func ( ) { * s = o } ( ) ; return func ( ) { s . F , o . n = o . F , s } } ; var z S ; func ( s S ) v ( ) { z = s } ;`,
  `func k ( f * F ) { z . F = f ; defer z . v ( ) ; defer z . lend ( f , func ( ) { z . n . set ( z . On ( ) ) } ) ( ) } ;`,
  `type W struct { I ; l [ ] I } ; func box ( f * F ) ( i I , e error ) { if f == nil { i = f } ; return & W { I : S { F : f } } , e } ;`,
  `func each [ T I , L ~ [ ] T ] ( l L , r ... I ) { l [ 0 ] . On ( ) ; for _ , i := range append ( r , l [ 1 ] ) { i . On ( ) } } ;`,
  `func m ( f * F ) { i , _ := box ( f ) ; each ( [ ] I { S { F : f } } , i , & S { } ) ; I ( W { I : i } ) . On ( ) ; i . ( * W ) . On ( ) } ;`,
  `type N func ( I ) ( N , error ) ; func ( s * S ) st ( i I ) ( N , error ) { return func ( I ) ( N , error ) { return s . n . st , nil } , nil } ;`,
  `func p ( n N , s * S ) { for n != nil { n , _ = n ( & S { F : s . F } ) } } ; func q ( s * S ) { p ( s . st , s ) }`,
]

test "code with mistakes in it is read as far as it goes" (position: u16) {
  var tokens = varied.flat_map(line => line.words().list())
  for replacement in ["", "f", "s", "mk", "F", "nil", "unknown", "f , f", "mk ( f )"] {
    tokens[Int(position) % tokens.size] = replacement
    file = SourceFile { path: "a.go", contents: concat(["package a; ", tokens.join(" ")]) }
    codebase =
      GoSource.analyze([file], [], grants.readable("no-go-root"), grants.readable("no-cache"), true)
    expect not places.find(codebase).is_empty() or not codebase.problems.is_empty()
  }
}
