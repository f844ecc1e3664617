// Splits a table's lines into cells at a separator.
import ./lines { Line }

pub table Separator | byte: u8 {
  comma             | ','
  tab               | '\t'
  semicolon         | ';'
  bar               | '|'
}

// Returns the line's cells, including empty ones. A cell in quotes may have the separator in it.
pub fn split(line: Line, separator: Separator) -> List<[u8]> {
  from line

  text = line.padded

  // An odd quote is an inch or a ditto mark.
  has_quoted_cells = text.count(byte => byte == '"') % 2 == 0
  var found = List<[u8]>(), start = 0, is_quoted = false
  for at, byte in text {
    if byte == '"' and has_quoted_cells {
      is_quoted = not is_quoted and text[start..].trim_start().starts_with("\"")
    } else if byte == separator.byte and not is_quoted {
      found.push(text[start..at])
      start = at + 1
    }
  }

  found.push(text[start..])
  found
}

// Returns which of a row's cells each of its numbers is in. Returns none if a space parts two
// numbers in a cell, as in "1 (2,3) 4", since then these aren't the row's columns. But a time may
// follow a date.
pub fn of_numbers(row: Line, row_cells: [[u8]]) -> List<Int>? {
  found = locate_numbers(row, row_cells)
  for index in 1..found.size {
    is_spaced =
      found[index - 1] == found[index] and row.text_before(index).any(byte => byte.is_space())
    if is_spaced and row.text_before(index + 1) != ":" { return none }
  }

  found
}

// The same, whatever the cells hold.
pub fn locate_numbers(row: Line, row_cells: [[u8]]) -> List<Int> {
  var found = List<Int>(), cell = 0, cell_end = row_cells[0].size
  var at = indent(row)
  for index in 0..row.number_count() {
    at += row.text_before(index).size
    while at > cell_end {
      cell += 1
      cell_end += 1 + row_cells[cell].size
    }

    found.push(cell)
    at += row.number(index).size
  }

  found
}

// Returns what's before a row's first number in its cell, given the cells before that one.
pub fn lead_in(row: Line, earlier_cells: [[u8]]) -> [u8] {
  from row

  row.padded[earlier_cells.sum(cell => cell.size + 1)..indent(row) + row.text_before(0).size]
}

// Returns a cell without the spaces and the quotes around it.
pub fn contents(cell: [u8]) -> [u8] {
  text = cell.trim()
  if text is ['"', .., '"'] { text[1..text.size - 1].trim() } else { text }
}

fn indent(line: Line) -> Int { line.padded.size - line.padded.trim_start().size }
