// Ways to space the same words, for tests to draw. A test knows which words it began with, so it
// needn't ask the program whether two texts have the same ones.

pub table Space   | text: Str {
  plain           | " "
  tab             | "\t"
  line_feed       | "\n"
  carriage_return | "\r"
  no_break        | "\u{a0}"
  narrow_no_break | "\u{202f}"
}

pub type Run = List<Space> where it.size <= 2
pub type Gap = List<Space> where 1 <= it.size <= 3

// Only `usual` and `lower_case` are the same but for their capitals.
pub type Phrase = usual | lower_case | run_together | split_elsewhere | longer

fn words_of(phrase: Phrase) -> List<Str> {
  match phrase {
    :usual => ["Green", "Lanes"]
    :lower_case => ["green", "lanes"]
    :run_together => ["GreenLanes"]
    :split_elsewhere => ["Gre", "enLanes"]
    :longer => ["Green", "Lanes", "II"]
  }
}

pub data Typed { phrase: Phrase, before: Run, between: Gap, after: Run }

pub fn Typed.text(self) -> Text {
  spell(@before) + words_of(@phrase).join(spell(@between)) + spell(@after)
}

pub fn Typed.repeats(self, other: Typed) -> Bool {
  @phrase == other.phrase
    or (@phrase is :usual | :lower_case and other.phrase is :usual | :lower_case)
}

fn spell(spaces: [Space]) -> Text { spaces.map(it => it.text).join("") }
