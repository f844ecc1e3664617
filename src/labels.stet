// Names each number after the words that a reader would know it by.
import ./headings { Heading }
import ./lines { Line }
import ./words

// Labels a report's lines, which it has to be given in order. It goes by the nearest line with
// words, whose `title` labels the rows that its `heading` doesn't name.
pub type Labeler { heading: Heading? = none, title: [u8] = words.unlabeled.bytes }

pub fn Labeler.new() -> Labeler { Labeler {} }

// Returns a label for each of the line's numbers. If an open table covers the line, `in_table` has
// its labels, which outrank the words nearby.
pub fn Labeler.labels_of(
  edit self,
  take line: read Line,
  take in_table: List<[u8]>? = none,
) -> List<[u8]> {
  if not words.has_words(line) {
    return in_table else @by_heading(line) else List.filled(line.number_count(), @title)
  }

  // Even in a table, a line with words may label the rows below it that the table doesn't cover.
  named = @by_heading(line)
  if headings.replaces_heading(line, is_named: named is not none) {
    @heading = Heading.of(line)
    @title = title_of(line)
  }

  in_table else named else own_labels(line, @title)
}

fn Labeler.by_heading(self, row: Line) -> List<[u8]>? {
  from self

  naming = try @heading?.naming(row)
  naming.labels
}

// A list's last phrase names one column, so it mustn't label a whole row.
fn title_of(line: Line) -> [u8] {
  if headings.is_list_of_names(line) { return words.unlabeled }
  words.first_label(line) else panic("a line with words has a label")
}

// A number with no words before it shares the previous number's label, or else the line's first.
fn own_labels(line: Line, first: [u8]) -> List<[u8]> {
  var labels = List<[u8]>(), label = first
  for index in 0..line.number_count() {
    label = words.label_in(line.text_before(index)) else label
    labels.push(label)
  }

  labels
}
