// Proves that a line's wording keeps all of its words, and nothing else.
part of lines

pub proof fn wording_is_the_words(a: Line, b: Line) {
  claim (wording_of_line(a) == wording_of_line(b)) == has_same_words(a, b)

  phrases_split_back(a)
  phrases_split_back(b)
  prove if phrases_of(a) == phrases_of(b) { has_same_words(a, b) } by {
    prove every index in 0..=a.number_count() {
      a.text_before(index).word_list() == b.text_before(index).word_list()
    } by {
      words_split_back(a.text_before(index))
      words_split_back(b.text_before(index))
    }
  }
}

proof fn phrases_split_back(line: Line) {
  claim wording_of_line(line).parts(number_mark) == phrases_of(line)
}

proof fn words_split_back(text: [u8]) {
  spec words = text.word_list()
  claim words.join(" ").parts(' ') == if words.size == 0 { [""] } else { words }
  claim words != [""]
}
