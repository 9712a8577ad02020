import ./drawn { Body, Walk, Writer }
import ./letters { every_rule, power }
import ./places
import ./snippets

// Where some paths end, how they fare, and whether they've powered the fixture.
type Kind = (Size, Progress, Bool)

fn kind_of(walk: Walk, rule: Rule) -> Kind {
  wants = walk.wants(rule)
  progress: Progress = if wants.is_empty() {
    :unjudged
  } else if wants.all(want => want.1 is not none) {
    :answered
  } else {
    :lacking
  }

  (walk.line(), progress, walk.run().any(call => call.triggers(power)))
}

test "the search finds just what listing every path does" (body: Body) {
  var writer = Writer()
  walks = writer.function("Check", body)
  codebase = snippets.with_paths([writer.lines.join("\n")])
  place = places.find(codebase).first_where(
    place => codebase.functions[place.function].name == "Check"
      and place.object.type_name == "Fixture"
  ) else return
  paths = codebase.functions[place.function].paths else panic("they were asked for")
  calls = place.calls.map(call => Call { ..call, method: Int(codebase.methods[call.method][0]) })

  for rule in every_rule().filter(rule => rule.trigger is not :together(_)) {
    triggers = Map.of(rule.occasions(calls), occasion => (occasion.at, true))
    search = Search(paths, rule, calls, triggers, power)
    var kinds = Map<Kind, List<Walk>>(), lacking = Map<Kind, Size?>()
    for walk in walks {
      if walk.is_judged_by(rule) { kinds.get_or_insert(kind_of(walk, rule), []).push(walk) }
    }

    for outcome in search.outcomes {
      kind = (outcome.line, outcome.progress, outcome.has_opener)
      lacking[kind] = earlier(lacking.get(kind) else none, outcome.first_lacking)
      if outcome.progress is :answered {
        answer = search.answer_in(outcome)?.line
        expect kinds[kind].any(walk => walk.wants(rule)[0].1?.line == answer)
      }
    }

    expect Set.of(lacking.keys()) == Set.of(kinds.keys())
    for kind, alike in kinds {
      lines = alike.flat_map(
        walk => walk.wants(rule).filter(want => want.1 is none).map(want => want.0.line)
      )
      expect lacking[kind] == calls.find_where(call => lines.has(call.line))
    }
  }
}
