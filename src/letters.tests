// Tests spell a run of calls as a word, with a letter for each method: "psmo" powers a fixture,
// lets it settle, measures and turns it off.
import ./rules { Call, Method }

pub const power: Method = Int('p')
pub const settle: Method = Int('s')
pub const measure: Method = Int('m')
pub const off: Method = Int('o')

pub fn calls_of(word: Str) -> List<Call> {
  List.filled_by(word.size, step => Call { method: Int(word[step]), line: step + 1, step })
}

pub type Letter = p | s | m | o

pub fn spell(word: [Letter]) -> Text { word.map(letter => letter.name).join("") }
