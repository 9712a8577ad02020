// Tests spell a run of calls as a word, with a letter for each method: "psmo" powers a fixture,
// lets it settle, measures and turns it off.
import ./evidence { Survey }
import ./go_source { Codebase, Object, Variable }
import ./habits { Habit, Thresholds }
import ./mining
import ./places { Place }
import ./rules { Call, Method }

pub const power: Method = Int('p')
pub const settle: Method = Int('s')
pub const measure: Method = Int('m')
pub const off: Method = Int('o')

pub fn calls_of(word: Str) -> List<Call> {
  List.filled_by(word.size, step => Call { method: Int(word[step]), line: step + 1, step })
}

pub type Letter = p | s | m | o

pub fn spell(word: [Letter]) -> Text { word.map(letter => letter.name).join("") }

// Mines a codebase that has a function for each word.
pub fn habits_of(
  words: [Text],
  thresholds: Thresholds,
  max_calls: mining.RuleSize = 4,
) -> List<Habit> {
  object = Object { variable: 0, path: "", type_name: "Fixture" }
  survey = Survey(List.filled_by(words.size, function => Place {
    function,
    object,
    calls: calls_of(words[function]),
  }))

  codebase = Codebase {
    functions: [],
    variables: [Variable { name: "f", function: none, is_receiver: false }],
    methods: List.filled_by(128, code => "{Char(u8(code))}"),
    problems: [],
  }

  mining.mine(survey, codebase, thresholds, max_calls)
}

pub type SmallSupport = Int where 1 <= it <= 3
pub type Tenths = Int where 0 <= it <= 10

pub fn thresholds_of(support: SmallSupport, tenths: Tenths) -> Thresholds {
  Thresholds { support, confidence: habits.Fraction.units(tenths * 100_000) }
}
