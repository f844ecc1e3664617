// What the tests build their reports from.

// What a cell may hold. Each # stands for a number, and each / for the table's separator.
pub table Cell  | text: Str            | is_one_word: Bool | has_leading_words: Bool | loses_names: Bool {
  number        | "#"                  | true              | false                   | false
  empty         | ""                   | false             | false                   | false
  dash          | "-"                  | true              | false                   | false
  stars         | "*****"              | true              | false                   | false
  word          | "kg"                 | true              | false                   | false
  two_words     | "New York"           | false             | false                   | false
  message       | "error: diverged"    | false             | false                   | false
  quoted        | `"Smith/ J"`         | false             | false                   | false
  with_quotes   | `"Smith/ ""J""/ Jr"` | false             | false                   | false
  date          | "#-#-#"              | false             | false                   | false
  timestamp     | "#-#-#T12:#:#"       | false             | false                   | false
  date_and_time | "#-#-# #:#"          | false             | false                   | false
  with_unit     | "# kg"               | false             | false                   | false
  prefixed      | "kg #"               | false             | true                    | false
  setting       | "tries=#"            | false             | true                    | false
  uncertain     | "# ± #"              | false             | false                   | true
  parenthesized | "# (#)"              | false             | false                   | true
}

// A cell that leaves its row the names above it, since no space parts two of its numbers.
pub type NamedCell = Cell where not it.loses_names

// How a table's lines are written.
pub table Style    | separator: Str | padding: Str | border: Str {
  commas           | ","            | ""           | ""
  tabs             | "\t"           | ""           | ""
  semicolons       | ";"            | " "          | ""
  tight_semicolons | ";"            | ""           | ""
  bars             | " | "          | ""           | ""
  boxed            | "|"            | " "          | "|"
  tight_boxed      | "|"            | ""           | "|"
  spaces           | " "            | ""           | ""
}

pub fn Style.line(self, cells: [Text]) -> Text {
  padded = cells.map(cell => "{@padding}{cell.replace("/", @separator)}{@padding}")
  "{@border}{padded.join(@separator)}{@border}\n"
}

pub type Width = Int where 2 <= it <= 6

pub table Note | text: Str {
  warning      | "warning: step was halved"
  three_wide   | "warning: step halved"
  no_colon     | "the step was halved"
  numbered     | "checkpoint 1 written"
  result       | "residual = 0.5"
  short_row    | "7 8"
}

pub type Holder = old_report | new_report | both

// Each # stands for a number. `cells` is 0 for a line that isn't a row, and `names` are the ones
// that a line could give to columns.
pub table Sample | text: Str               | cells: Int | names: Str {
  two_names      | "a b"                   | 0          | "a b"
  three_names    | "c d e"                 | 0          | "c d e"
  other_names    | "f g h"                 | 0          | "f g h"
  title          | "some more of the same" | 0          | "some more of the same"
  warning        | "warning: step halved"  | 0          | "warning step halved"
  colon_title    | "Stress tensor:"        | 0          | "Stress tensor"
  numbered       | "checkpoint # written"  | 0          | ""
  block          | "block #:"              | 0          | ""
  ruler          | "-----"                 | 0          | ""
  narrow_row     | "# #"                   | 2          | ""
  wide_row       | "# # #"                 | 3          | ""
  worded_row     | "# H #"                 | 3          | ""
  named_row      | "ann # #"               | 3          | ""
}

// A row has one number alone in a cell, at `position`, and `entries` in turn in the others.
pub data TextRow { entries: List<NamedCell>, position: u8, is_quoted: Bool, note_below: Note? }

pub fn TextRow.cells(self, width: Width) -> List<Text> {
  alone = Int(@position) % width
  List.filled_by(width, at => {
    entry = if @entries.is_empty() { Cell.word } else { @entries[at % @entries.size] }
    if at == alone {
      return if @is_quoted { "\"#\"" } else { "#" }
    }

    if at < alone and entry.has_leading_words { "" } else { "{entry.text}" }
  })
}

pub table Sign | text: Str {
  unsigned     | ""
  plus         | "+"
  minus        | "-"
}
