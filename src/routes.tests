// Draws the routes by which a check's call may reach a fixture. Whichever it takes, the call has to
// count for that fixture, and for no other.
import ./places
import ./snippets

// Spells out the first function's calls of On, Settle and Off on each object, in order of name.
fn calls_in(lines: [Str]) -> List<Text> {
  codebase = snippets.codebase_of(lines)
  places.find(codebase)
    .filter(place => place.function == 0)
    .filter_map(place => {
      methods = place.calls
        .map(call => copy codebase.methods[call.method])
        .filter(method => method is "On" | "Settle" | "Off")
      name = codebase.variables[place.object.variable].name + place.object.path
      if methods.is_empty() { none } else { some("{name}: {methods.join(" ")}") }
    })
    .sorted()
}

// How a struct holds the next one down, or at last the fixture.
table Holding | path: Str {
  left        | ".left"
  right       | ".right"
  first       | ".all[0]"
  named       | `.named["a"]`
}

type Depth = Int where 1 <= it <= 8

// Declares methods that each hand a call down one level. None of them spells out the whole path.
fn handing_down(method: Str, holdings: [Holding]) -> Text {
  var source = ""
  for level, holding in holdings {
    next = if level + 1 == holdings.size { copy method } else { "do{method}" }
    source.add("func (n *Level{level}) do{method}() \{ n{holding.path}.{next}() }\n")
  }

  source
}

test "a call counts for the fixture that it's handed down to, through any nest of structs" (
  depth: Depth,
  powered: [Holding; 8],
  settled: [Holding; 8],
) {
  var source = "func Check(n *Level0) \{ n.doOn(); n.doSettle(); n.doOff() }\n"
  for level in 0..depth {
    next = if level + 1 == depth { "Fixture" } else { "Level{level + 1}" }
    source.add(
      "type Level{level} struct\{ left, right *{next}; all []*{next}; named map[string]*{next} }\n"
    )
  }

  (one, other) = (powered[..depth], settled[..depth])
  (name, other_name) = (one.map(at => at.path).join(""), other.map(at => at.path).join(""))
  expected: List<Text> = if name == other_name {
    ["n{name}: On Settle Off"]
  } else {
    ["n{name}: On Off", "n{other_name}: Settle"]
  }

  expect calls_in([
    source,
    handing_down("On", one),
    handing_down("Settle", other),
    handing_down("Off", one),
  ]) == expected.sorted()
}
