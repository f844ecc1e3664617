// Proves that a line's wording keeps all of its words, and nothing else.
part of lines

pub proof fn wording_is_the_words(a: Line, b: Line) {
  claim (wording_of_line(a) == wording_of_line(b)) == has_same_words(a, b)

  phrases_split_back(a)
  phrases_split_back(b)
  prove if phrases_of(a) == phrases_of(b) { has_same_words(a, b) } by {
    prove every index in 0..=a.number_count() {
      a.text_before(index).word_list() == b.text_before(index).word_list()
    } by {
      prove phrases_of(a)[index] == phrases_of(b)[index]
      words_split_back(a.text_before(index))
      words_split_back(b.text_before(index))
    }
  }

  prove if has_same_words(a, b) { phrases_of(a) == phrases_of(b) }
}

proof fn phrases_split_back(line: Line) {
  claim wording_of_line(line).parts(number_mark) == phrases_of(line)

  prove every index in 0..=line.number_count() { not phrases_of(line)[index].has(number_mark) } by {
    joining_adds_no_mark(line.text_before(index).word_list())
  }

  joined_parts_split_back(phrases_of(line), number_mark)
}

proof fn words_split_back(text: [u8]) {
  spec words = text.word_list()
  claim words.join(" ").parts(' ') == if words.size == 0 { [""] } else { words }
  claim words != [""]

  words_are_not_empty(text)
  if words.size > 0 { joined_parts_split_back(words, ' ') }
}

proof fn joined_parts_split_back(parts: [[u8]], separator: u8) {
  require parts.size > 0, every part in parts { not part.has(separator) }

  claim parts.join([separator]).parts(separator) == parts

  rest = parts[..parts.size - 1]
  parts_join(rest.join([separator]), separator, parts[parts.size - 1])
  if rest.size > 0 { joined_parts_split_back(rest, separator) }
}

proof fn joining_adds_no_mark(words: [[u8]]) {
  require every word in words { not word.has(number_mark) }

  claim not words.join(" ").has(number_mark)
}

proof fn words_are_not_empty(text: [u8]) {
  claim every word in text.word_list() { word.size > 0 }
}
