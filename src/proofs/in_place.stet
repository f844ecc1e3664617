// Facts about reports that are paired line for line.
part of reports

proof fn matching_is_mutual(
  before: [Line],
  after: [Line],
  paired: Pairing,
  identifiers: [Selector],
  given: [Rule],
  readings: Readings,
) {
  require paired.fits(before, after), paired.is_complete(before, after)

  claim paired.fits(after, before)
    and matches(before, after, paired, identifiers, given, readings)
      == matches(after, before, paired, identifiers, given, readings)

  prove every at, line in before {
    every index in 0..line.number_count() {
      number_passes(
        line,
        after[at],
        index,
        paired.group_at(at, index),
        identifiers,
        given,
        readings,
      )
        == number_passes(
          after[at],
          line,
          index,
          paired.group_at(at, index),
          identifiers,
          given,
          readings,
        )
    }
  }
}

proof fn a_changed_identifier_fails(
  before: [Line],
  after: [Line],
  paired: Pairing,
  identifiers: [Selector],
  given: [Rule],
  readings: Readings,
) {
  require paired.fits(before, after), paired.is_complete(before, after)

  claim if paired.has_changed_identifier(before, after, identifiers) {
    not matches(before, after, paired, identifiers, given, readings)
  }
}
