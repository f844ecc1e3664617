// Keeps a report's lines together with what's found from them alone, before any are paired.
import ./layouts { Layout }
import ./lines { Line }
import ./tables { Tables }

pub type Outline {
  pub readonly lines: [Line],
  pub readonly tables: Tables,
  pub readonly layouts: List<Layout?>,
}
  claim @layouts.size == @lines.size

pub fn Outline.of(report: [Line]) -> Outline {
  claim result.lines == report

  its_tables = Tables.of(report)
  its_layouts = layouts.of_lines(report, its_tables)
  Outline { lines: report, tables: its_tables, layouts: its_layouts }
}
