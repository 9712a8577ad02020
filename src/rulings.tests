// Mines drawn functions with branches, and compares the habits with those of a slow model. That
// lists every path, and takes its verdicts from NOTES.md.
import ./drawn { Body, Made, Walk, Writer }
import ./evidence { Survey }
import ./letters { Letter, SmallSupport, Tenths, every_rule }
import ./mining
import ./places
import ./snippets

// Each closer's letter, with its opener's.
type Pairs = Map<Method, Method?>

fn is_forgiven(walk: Walk, rule: Rule, pairs: Pairs) -> Bool {
  match rule.trigger {
    :after(_) => not (pairs.get(rule.expected) is some(opener)
      and walk.run().any(call => call.triggers(opener else Int(call.letter))))
    :before(end) | :between(_, end) => pairs.has(end)
    :together(_) => panic("it has no paths")
  }
}

// The lines of the calls that lack something, and of the paths' ends.
type Fault = (Set<Size>, List<Size>)

data Verdicts { supporting: Set<Text> = Set(), breaking: Map<Text, Fault> = Map() }

fn verdicts(rule: Rule, checks: [List<Walk>], pairs: Pairs, forgives_all: Bool) -> Verdicts {
  var found = Verdicts {}
  for n, walks in checks {
    judged = walks.filter(walk => not walk.wants(rule).is_empty())
    bad = judged.filter(walk => walk.wants(rule).any(want => want.1 is none))
    has_good = bad.size < judged.size
    unforgiven =
      bad.filter(walk => not (has_good and (forgives_all or is_forgiven(walk, rule, pairs))))
    if not unforgiven.is_empty() {
      lacking = unforgiven.flat_map(walk => walk.wants(rule).filter(want => want.1 is none))
      endings = Set.of(unforgiven.map(walk => walk.line())).keys().sorted()
      found.breaking["F{n}"] =
        (Set.of(lacking.map(want => want.0.line)), if has_good { endings } else { [] })
    } else if has_good {
      found.supporting.add("F{n}")
    }
  }

  found
}

fn Verdicts.meet(self, support: SmallSupport, tenths: Tenths) -> Bool {
  (good, bad) = (@supporting.size, @breaking.size)
  good >= support and good * 10 >= tenths * (good + bad)
}

test "the habits and their places are those of listing every path" (
  bodies: [Body; 3],
  closing: [(Letter, Letter?); 2],
  support: SmallSupport,
  tenths: Tenths,
) {
  var writer = Writer(), checks = List<List<Walk>>()
  for n, body in bodies { checks.push(writer.function("F{n}", body)) }
  codebase = snippets.with_paths([writer.lines.join("\n")])

  var pairs = Pairs(), known = Closers()
  for (closer, opener) in closing {
    method = codebase.methods.find(closer.name) else continue
    opened_by = opener.map(letter => codebase.methods.find(letter.name) else codebase.methods.size)
    pairs[Int(closer.name[0])] = opener.map(letter => Int(letter.name[0]))
    known[("Fixture", method)] = opened_by
  }

  survey = Survey(places.find(codebase))
  names = survey.places.map(place => copy codebase.functions[place.function].name)
  mined = Map.of(
    mining.mine(survey, codebase, letters.thresholds_of(support, tenths), 3, known),
    habit => (letters.rule_in_letters(habit.rule, codebase), copy habit),
  )
  for rule in every_rule().filter(rule => rule.trigger is not :together(_)) {
    strict = verdicts(rule, checks, pairs, forgives_all: false)
    is_retried = not strict.meet(support, tenths)
    expected = if is_retried { verdicts(rule, checks, pairs, forgives_all: true) } else { strict }
    expect mined.has(rule) == expected.meet(support, tenths)

    habit = mined.get(rule) else continue
    evidence = habit.evidence
    expect habit.is_on_some_path == is_retried
    expect Set.of(evidence.supporting().map(site => copy names[site.place])) == expected.supporting
    expect evidence.breaks() == expected.breaking.size
    for site in evidence.breaking() {
      (lacking, endings) = expected.breaking[names[site.place]]
      first = survey.places[site.place].calls.first_where(call => lacking.has(call.line))
      expect site.call == first and site.endings == endings
    }
  }
}

fn lacks_at(walks: [Walk], rule: Rule, picks: fn(Made) -> Bool) -> Bool {
  walks.any(walk => walk.wants(rule).any(want => want.1 is none and picks(want.0)))
}

// This asks nothing of who is counted, so it doesn't share that rule's mistakes.
test "nobody is blamed or praised against its paths, and no helper excuses itself" (
  helper: Body,
  checks: [Body; 2],
) {
  var writer = Writer(), walks = Map<Text, List<Walk>>(), supplied = Set<Method>()
  walks["H"] = writer.function("H", helper)
  writer.keep_as_helper("H")
  for n, body in checks {
    walks["F{n}"] = writer.function("F{n}", body)
    supplied.extend(writer.written.map(call => Size(call.letter)))
  }

  codebase = snippets.with_paths([writer.lines.join("\n")])
  survey = Survey(places.find(codebase))
  names = survey.places.map(place => copy codebase.functions[place.function].name)
  for habit in mining.mine(survey, codebase, letters.thresholds_of(1, 0), 2) {
    rule = letters.rule_in_letters(habit.rule, codebase)
    if rule.trigger is :together(_) { continue }

    evidence = survey.weigh(habit.rule, List.filled_by(names.size, id => id), forgiveness: :no_path)
    is_helper_bad = lacks_at(walks["H"], rule, _ => true)
    for site in evidence.supporting() {
      expect site.apart_from is not none
        or not lacks_at(walks[names[site.place]], rule, call => call.is_own or is_helper_bad)
    }

    for site in evidence.breaking() {
      expect lacks_at(walks[names[site.place]], rule, call => call.line == site.call.line)
    }

    blamed = evidence.breaking().map(site => copy names[site.place])
    for name in ["F0", "F1"] {
      if lacks_at(walks[name], rule, call => call.is_own) { expect blamed.has(name) }
    }

    if is_helper_bad and not supplied.has(rule.expected) { expect blamed.has("H") }
  }
}
