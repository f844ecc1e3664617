// Works out what each line is recognized by, when two reports are lined up.
import ./alignment { Signature, no_layout }
import ./groups { Grouper }
import ./labels { Labeler }
import ./layouts { Layout }
import ./lines
import ./outlines { Outline }
import ./rules { Selector }

// One Signer has to sign both reports, so that a layout has the same id in each.
pub type Signer {
  identifiers: [Selector],
  uses_layouts: Bool,
  layout_ids: Map<Layout, Size> = Map(),
}

pub fn Signer.new(identifiers: [Selector], uses_layouts: Bool) -> Signer {
  Signer { identifiers, uses_layouts }
}

pub fn Signer.sign(edit self, report: Outline) -> List<Signature> {
  claim result.size == report.lines.size
    and every at, line in report.lines { result[at].wording == lines.wording_of_line(line) }

  var labeler = Labeler.new(), grouper = Grouper.new(), is_marked = List<Bool>()
  var found = List<Signature>()
  for at, line in report.lines {
    var marked = List<u8>()
    if not @identifiers.is_empty() {
      for index, id in grouper.ids_of(line, labeler.labels_of(line, report.tables.labels_of(at))) {
        if id == is_marked.size {
          is_marked.push(rules.is_marked(grouper.ids.key_at(id), @identifiers))
        }

        number = line.number(index)
        if is_marked[id] and lines.is_whole(number) { marked += concat([number, " "]) }
      }
    }

    layout_id = @id_of(report.layouts[at])
    found.push(Signature { wording: line.wording(), identifiers: marked, layout_id })
  }

  found
}

// Layouts are numbered from 1, in the order that they're first seen.
fn Signer.id_of(edit self, layout: Layout?) -> Size {
  if not @uses_layouts { return no_layout }
  @layout_ids.get_or_insert(layout else return no_layout, @layout_ids.size + 1)
}
