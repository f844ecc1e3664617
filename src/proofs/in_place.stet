// Facts about reports that are paired line for line.
part of reports

proof fn matching_is_mutual(
  before: [Line],
  after: [Line],
  paired: Pairing,
  settings: Settings,
  readings: Readings,
) {
  require paired.fits(before, after), paired.is_complete(before, after)

  claim paired.fits(after, before)
    and matches(before, after, paired, settings, readings)
      == matches(after, before, paired, settings, readings)

  prove every at, line in before {
    every index in 0..line.number_count() {
      number_passes(line, after[at], index, paired.group_at(at, index), settings, readings)
        == number_passes(after[at], line, index, paired.group_at(at, index), settings, readings)
    }
  }
}

proof fn a_changed_identifier_fails(
  before: [Line],
  after: [Line],
  paired: Pairing,
  settings: Settings,
  readings: Readings,
) {
  require paired.fits(before, after), paired.is_complete(before, after)

  claim if paired.has_changed_identifier(before, after, settings.identifiers) {
    not matches(before, after, paired, settings, readings)
  }
}
