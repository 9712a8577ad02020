// Tests spell a run of calls as a word, with a letter for each method: "psmo" powers a fixture,
// lets it settle, measures and turns it off.
import ./evidence { Survey }
import ./go_source { Codebase, Object, Variable }
import ./habits { Habit, Thresholds }
import ./mining
import ./places { Place }
import ./rules { Call, Method, Rule, Trigger }

pub const power: Method = Int('p')
pub const settle: Method = Int('s')
pub const measure: Method = Int('m')
pub const off: Method = Int('o')

pub fn calls_of(word: Str) -> List<Call> {
  List.filled_by(word.size, step => Call { method: Int(word[step]), line: step + 1, step })
}

pub type Letter = p | s | m | o

pub fn spell(word: [Letter]) -> Text { word.map(letter => letter.name).join("") }

// Mines a codebase that has a function for each word.
pub fn habits_of(
  words: [Text],
  thresholds: Thresholds,
  max_calls: mining.RuleSize = 4,
) -> List<Habit> {
  mining.mine(survey_of(words), lettered_codebase(), thresholds, max_calls)
}

pub fn survey_of(words: [Text]) -> Survey {
  object = Object { variable: 0, path: "", type_name: "Fixture" }
  Survey(List.filled_by(words.size, function => Place {
    function,
    object,
    calls: calls_of(words[function]),
  }))
}

pub fn lettered_codebase() -> Codebase {
  Codebase {
    functions: [],
    variables: [Variable { name: "f", function: none, is_receiver: false, is_temporary: false }],
    methods: List.filled_by(128, code => "{Char(u8(code))}"),
    test_methods: [],
    types: [],
    guises: [],
    possibilities: [],
    problems: [],
  }
}

// Takes a rule that was mined from Go code whose methods are named by their letters.
pub fn rule_in_letters(rule: Rule, codebase: Codebase) -> Rule {
  codes: List<Size> = codebase.methods.map(name => Int(name[0]))
  trigger: Trigger = match rule.trigger {
    :together(all) => :together(all.map(method => codes[method]).sorted())
    :before(method) => :before(codes[method])
    :after(method) => :after(codes[method])
    :between(first, second) => :between(codes[first], codes[second])
  }

  Rule { expected: codes[rule.expected], trigger }
}

pub type SmallSupport = Int where 1 <= it <= 3
pub type Tenths = Int where 0 <= it <= 10

pub fn thresholds_of(support: SmallSupport, tenths: Tenths) -> Thresholds {
  Thresholds { support, confidence: habits.Fraction.units(tenths * 100_000) }
}

const alphabet: List<Method> = [measure, off, power, settle]

pub fn every_rule() -> List<Rule> {
  var all = List<Rule>()
  for expected in alphabet {
    others = alphabet.filter(method => method != expected)
    all.push(Rule { expected, trigger: :together(others) })
    for a in others {
      all.push(Rule { expected, trigger: :together([a]) })
      all.push(Rule { expected, trigger: :before(a) })
      all.push(Rule { expected, trigger: :after(a) })
      for b in others {
        if a < b { all.push(Rule { expected, trigger: :together([a, b]) }) }
        if a != b { all.push(Rule { expected, trigger: :between(a, b) }) }
      }
    }
  }

  all
}

// The slow model of a rule. It returns none if the rule doesn't apply.
pub fn follows(rule: Rule, word: [u8]) -> Bool? {
  expected = u8(rule.expected)
  match rule.trigger {
    :together(all) => if all.all(method => word.has(u8(method))) {
      word.has(expected)
    } else {
      none
    }
    :before(method) => word[..try word.find(u8(method))].has(expected)
    :after(method) => word[(try word.find_last(u8(method)))..].has(expected)
    :between(first, second) => {
      var gaps = List<Bool>()
      for from in 0..word.size {
        for to in from + 1..word.size {
          if word[from] == u8(first) and word[to] == u8(second) {
            gaps.push(word[from..to].has(expected))
          }
        }
      }

      if gaps.is_empty() { none } else { not gaps.has(false) }
    }
  }
}
