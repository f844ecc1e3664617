// What the tests build their tables from.

// What a cell may hold. Each # stands for a number, and each / for the table's separator.
pub table Cell  | text: Str            | is_one_word: Bool | has_leading_words: Bool | loses_names: Bool {
  number        | "#"                  | true              | false                   | false
  empty         | ""                   | false             | false                   | false
  dash          | "-"                  | true              | false                   | false
  stars         | "*****"              | true              | false                   | false
  word          | "kg"                 | true              | false                   | false
  two_words     | "New York"           | false             | false                   | false
  message       | "error: diverged"    | false             | false                   | false
  quoted        | `"Smith/ J"`         | false             | false                   | false
  with_quotes   | `"Smith/ ""J""/ Jr"` | false             | false                   | false
  date          | "#-#-#"              | false             | false                   | false
  timestamp     | "#-#-#T12:#:#"       | false             | false                   | false
  date_and_time | "#-#-# #:#"          | false             | false                   | false
  with_unit     | "# kg"               | false             | false                   | false
  prefixed      | "kg #"               | false             | true                    | false
  setting       | "tries=#"            | false             | true                    | false
  uncertain     | "# ± #"              | false             | false                   | true
  parenthesized | "# (#)"              | false             | false                   | true
}

// A cell that leaves its row the names above it, since no space parts two of its numbers.
pub type NamedCell = Cell where not it.loses_names

// How a table's lines are written.
pub table Style    | separator: Str | padding: Str | border: Str {
  commas           | ","            | ""           | ""
  tabs             | "\t"           | ""           | ""
  semicolons       | ";"            | " "          | ""
  tight_semicolons | ";"            | ""           | ""
  bars             | " | "          | ""           | ""
  boxed            | "|"            | " "          | "|"
  tight_boxed      | "|"            | ""           | "|"
  spaces           | " "            | ""           | ""
}

pub fn Style.line(self, cells: [Text]) -> Text {
  padded = cells.map(cell => "{@padding}{cell.replace("/", @separator)}{@padding}")
  "{@border}{padded.join(@separator)}{@border}\n"
}
