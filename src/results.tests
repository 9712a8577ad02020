// Draws a Go test that gets its fixtures from a chain of helpers, and works out the calls that each
// one really gets. The miner has to see just those, whichever results a variable keeps.
import ./evidence { Survey }
import ./go_source { Codebase }
import ./places { Place }
import ./snippets
import ./timing

// A Station has the fixture in a field.
table Kind | go_type: Str | path: Str {
  fixture  | "*Fixture"   | ""
  station  | "*Station"   | ".left"
}

// What's done with the result so far. Only a station has a field or a getter, and only a fixture
// can be put in a station.
type Link = handed_back | chained | returned | field | getter | checked | second | built | literal

// How the test finally calls the fixture's method Last.
table Use  | before: Str                       | after: Str {
  direct   | ""                                | ".Last()"
  passed   | "last("                           | ")"
  deferred | "defer "                          | ".Last()"
  cleanup  | "t.Cleanup("                      | ".Last)"
  closure  | "func(f *Fixture) \{ f.Last() }(" | ")"
}

// The test goes through the whole chain once for each use, and so gets another fixture each time.
data Plan { first: Kind, links: Links, uses: Uses }

// These bounds only keep the tests quick.
type Links = List<Link> where it.size <= 12
type Uses = List<Use> where it.size <= 3

data Writer {
  // Each bit says whether a variable keeps one of the results, from the lowest.
  keeps: u64,
  variables: Size = 0,
  declarations: Set<Text> = Set(),
  statements: Text = "",
}

// An expression, its fixture's name if no variable keeps it, and the calls that its fixture gets.
data Chain { code: Text, kind: Kind, name: Text, calls: List<Text> }

// Returns the call, or else the variables that keep its results.
fn Writer.keep(edit self, call: Str, is_pair: Bool = false) -> Text {
  is_kept = (@keeps & 1) == 1
  @keeps >>= 1
  if not is_kept { return call }

  @variables += 1
  names = if is_pair { "v{@variables}, w{@variables}" } else { "v{@variables}" }
  @statements.add("{names} := {call}; ")
  names
}

fn Writer.start(edit self, kind: Kind) -> Chain {
  result = if kind is :station { "&Station\{left: f}" } else { "f" }
  @declarations.add(
    "func start(t *testing.T) {kind.go_type} \{ f := &Fixture\{}; f.First(); t.Cleanup(f.Off); return {result} }"
  )
  Chain { code: @keep("start(t)"), kind, name: "start(){kind.path}", calls: ["First"] }
}

// Adds the link at position n. Most links call a method of their own, Mn.
fn Writer.link(edit self, chain: Chain, link: Link, n: Size) -> Chain {
  (code, go_type) = (chain.code, chain.kind.go_type)
  @declarations.add("func (*Fixture) M{n}() \{}")
  work = "x{chain.kind.path}.M{n}()"
  worked = Chain { ..chain, calls: chain.calls + ["M{n}"] }
  match link {
    :handed_back => {
      @declarations.add("func h{n}(x {go_type}) {go_type} \{ {work}; return x }")
      Chain { ..worked, code: @keep("h{n}({code})") }
    }
    :chained => {
      @declarations.add("func (x {go_type}) h{n}() {go_type} \{ {work}; return x }")
      Chain { ..worked, code: @keep("{code}.h{n}()") }
    }
    :checked => {
      @declarations.add("func h{n}(x {go_type}) ({go_type}, error) \{ {work}; return x, nil }")
      @declarations.add(`func must[T any](x T, _ error) T { return x }`)
      pair = @keep("h{n}({code})", is_pair: true)
      Chain { ..worked, code: @keep("must({pair})") }
    }
    :second => {
      @declarations.add("func g{n}(x {go_type}) (int, {go_type}) \{ return 0, x }")
      @declarations.add("func h{n}(_ int, x {go_type}) {go_type} \{ {work}; return x }")
      pair = @keep("g{n}({code})", is_pair: true)
      Chain { ..worked, code: @keep("h{n}({pair})") }
    }
    :returned => {
      statements = replace(edit @statements, "")
      @declarations.add("func h{n}(t *testing.T) {go_type} \{ {statements}return {code} }")
      Chain { ..chain, code: @keep("h{n}(t)"), name: "h{n}(){chain.kind.path}" }
    }
    :built | :literal if chain.kind is :station => chain
    :built => {
      @declarations.add("func h{n}(x *Fixture) *Station \{ {work}; return &Station\{left: x} }")
      Chain { ..worked, code: @keep("h{n}({code})"), kind: :station }
    }
    :literal => Chain { ..chain, code: @keep("(&Station\{left: {code}})"), kind: :station }
    :field | :getter if chain.kind is :fixture => chain
    :field => Chain { ..chain, code: "{code}.left", kind: :fixture }
    :getter => {
      @declarations.add("func (x *Station) h{n}() *Fixture \{ {work}; return x.left }")
      Chain { ..worked, code: @keep("{code}.h{n}()"), kind: :fixture }
    }
  }
}

// A codebase, and the chain that gives its Test each fixture.
data Drawn { codebase: Codebase, chain: Chain }

fn draw(plan: Plan, keeps: u64) -> Drawn {
  var writer = Writer { keeps }
  var chain = writer.start(plan.first)
  for n, link in plan.links + [Link.field] { chain = writer.link(chain, link, n) }
  uses = plan.uses.map(use => "\{ {writer.statements}{use.before}{chain.code}{use.after} }; ")
  codebase = snippets.codebase_of([
    "import \"testing\"; func Test(t *testing.T) \{ {uses.join("")}}",
    `func (*Fixture) First() {}; func (*Fixture) Last() {}; func last(f *Fixture) { f.Last() }`,
    writer.declarations.keys().join("\n"),
  ])
  Drawn { codebase, chain: Chain { ..chain, calls: chain.calls + ["Last", "Off"] } }
}

fn Drawn.fixtures(self) -> List<Place> {
  places.find(@codebase)
    .filter(place => place.function == 0 and place.object.type_name == "Fixture")
}

test "each fixture gets its own calls, and no other's, whichever results are kept" (
  plan: Plan,
  keeps: u64,
) {
  drawn = draw(plan, each(0, keeps, u64.max_value()))
  seen = drawn.fixtures().map(place => {
    place.calls
      .map(call => copy drawn.codebase.methods[call.method])
      .filter(method => not method.starts_with("h"))
  })

  expect seen == plan.uses.map(_ => drawn.chain.calls)
}

test "a fixture that no variable keeps is named by the helper that first gave it" (plan: Plan) {
  drawn = draw(plan, 0)
  names = drawn.fixtures()
    .map(place => drawn.codebase.variables[place.object.variable].name + place.object.path)
  expect names == plan.uses.map(_ => drawn.chain.name)
}

// For every rule among a few of the methods, the functions that are counted and whether they follow
// it.
fn Drawn.verdicts(self, picks: [u8; 3]) -> List<List<(Text, Bool)>> {
  survey = Survey(places.find(@codebase))
  picked = picks.map(pick => copy @chain.calls[Int(pick) % @chain.calls.size])
  methods: List<Size> = Set.of(picked).filter_map(name => @codebase.methods.find(name))
  timing.rules_among(methods, [@codebase.methods.size]).map(rule => {
    survey.weigh(rule, timing.fixture_places(survey)).verdicts
      .map(
        (place, verdict) => (
          @codebase.functions[survey.places[place].function].name,
          verdict.follows,
        )
      )
      .sorted()
  })
}

test "a result that's used at once is judged and counted as if a variable kept it" (
  plan: Plan,
  keeps: u64,
  picks: [u8; 3],
) {
  expect draw(plan, each(0, keeps)).verdicts(picks) == draw(plan, u64.max_value()).verdicts(picks)
}
