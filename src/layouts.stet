// Finds which cells are filled in a table of tabs. Other separators show that in a line's wording,
// but there a tab is only a space.
import ./cells
import ./headings { Heading }
import ./lines { Line }
import ./tables { Tables }

// `column` counts the heading's real names as far as the cell, and then the empty ones after the
// last of those. So tabs that pad the heading don't change a named column.
pub data FilledCell { column: (Size, Size), number_count: Size }

// Rows that are laid out alike share one.
pub type Layout = Frozen<List<FilledCell>>

// A line with no layout goes with any other, so a layout can't be made a part of the wording.
pub fn agree(a: Layout?, b: Layout?) -> Bool { a is none or b is none or a == b }

// Returns the layout of each line that tabs split into as many cells as its heading. A row keeps
// its columns even if it has lost its names, so that heading needn't have opened a table.
pub fn of_lines(report: [Line], its_tables: Tables) -> List<Layout?> {
  claim result.size == report.size

  var found = List<Layout?>(), shared = Map<List<FilledCell>, Layout>()
  var by_width = Map<Size, Heading>(), table_start: Int? = none
  for at, line in report {
    row_cells = cells_of(line)
    if its_tables.heading_of(at) is some(start) and start != table_start {
      table_start = start

      // The new heading may only be a note, so the columns that this row fits outlast it.
      by_width.retain((cell_count, _) => cell_count == row_cells.size)
      add_heading(edit by_width, report[start])
    }

    var layout: Layout? = none
    if by_width.get(row_cells.size) is some(heading) {
      if filled_cells(heading, line, row_cells) is some(filled) {
        layout = shared.get_or_insert_by(filled, () => Frozen.of(filled))
      }
    } else {
      add_heading(edit by_width, line)
    }

    found.push(layout)
    if headings.ends_table(line) { by_width = Map() }
  }

  found
}

// Most lines have no tab, and so needn't be split.
fn cells_of(line: Line) -> List<[u8]> {
  if line.padded.has('\t') { cells.split(line, :tab) } else { [] }
}

fn add_heading(edit by_width: Map<Size, Heading>, take line: read Line) {
  if Heading.between_tabs(line) is some(heading) { by_width[cells_of(line).size] = heading }
}

// Returns none if the row's tabs are padding.
fn filled_cells(heading: Heading, row: Line, row_cells: [[u8]]) -> List<FilledCell>? {
  split = try heading.split_at(:tab)
  if split.may_be_for_looks {
    if row.number_count() == 0 { return none }
    if heading.naming(row) is some(naming) and naming.separator != :tab { return none }
  }

  numbered = cells.locate_numbers(row, row_cells)
  var filled = List<FilledCell>(), names = 0, gaps = 0, next = 0
  filled.reserve(row_cells.size)
  for at, cell in row_cells {
    if split.is_named(at) {
      names += 1
      gaps = 0
    } else {
      gaps += 1
    }

    first = next
    while numbered.get(next) == at { next += 1 }
    if cell.trim().is_empty() { continue }
    filled.push(FilledCell { column: (names, gaps), number_count: next - first })
  }

  filled
}
