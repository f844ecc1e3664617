// Puts each number in the group for its label and its column.
import ./lines { Line }
import ./normal_form
import ./rules { Group }

// Numbers the groups in the order that they're first seen.
pub type Grouper {
  pub readonly ids: Map<Group, Size> = Map(),
  // The latest label of each size at each place on a line, with its group. So a long title isn't
  // cleaned and hashed again for each row below it.
  recent: Map<(Size, Int), ([u8], Size)> = Map(),
}
  claim every at, entry in @ids.entry_list() { entry.value == at }
  claim every (_, index), (label, id) in @recent { is_group_of(@ids.keys(), id, label, index) }

pub fn Grouper.new() -> Grouper { Grouper {} }

spec fn is_group_of(groups: [Group], id: Size, label: [u8], index: Int) -> Bool {
  id < groups.size and groups[id].column == index + 1 and groups[id].label == normal_form.of(label)
}

// Returns the group of each of a line's numbers.
pub fn Grouper.ids_of(edit self, line: Line, take line_labels: List<[u8]>) -> List<Size> {
  claim (old @ids).keys().is_prefix_of(@ids.keys())
  claim result.size == line.number_count()
    and every index, id in result { is_group_of(@ids.keys(), id, line_labels[index], index) }

  var found = List<Size>()
  for index in 0..line.number_count() {
    invariant found.size == index
      and every done, id in found { is_group_of(@ids.keys(), id, line_labels[done], done) }

    found.push(@id_of(line_labels[index], index))
  }

  found
}

fn Grouper.id_of(edit self, take label: [u8], index: Size) -> Size {
  claim (old @ids).keys().is_prefix_of(@ids.keys())
  claim is_group_of(@ids.keys(), result, label, index)

  if @recent.get((label.size, index)) is some((seen, id)) and seen == label { return id }
  id = @ids.get_or_insert(Group { label: normal_form.of(label), column: index + 1 }, @ids.size)
  @recent[(label.size, index)] = (label, id)
  id
}
