// Judges one pair of numbers.
import ./distances { Distance }
import ./doubles { Double }
import ./lines
import ./tolerances { Tolerance }

pub data Number { text: [u8], double: Double }

pub type Difference =
  | equal
  | equal_with_other_digits  // They're whole numbers whose digits differ, but read as one double.
  | apart(Distance)
  | other_identifier
  | not_finite  // At least one is NaN, infinite or too large for a double.

// `is_marked` says whether a whole number in this place is an identifier.
pub fn difference(a: Number, b: Number, is_marked: Bool) -> Difference {
  claim never panics
  claim terminates

  if a.text == b.text { return :equal }
  if are_identifiers(a.text, b.text, is_marked) { return :other_identifier }

  match (a.double, b.double) {
    // The lower number always goes first, so that rounding can't depend on the files' order.
    (:finite(x), :finite(y)) if x.rank < y.rank => :apart(distances.between(a.text, x, b.text, y))
    (:finite(x), :finite(y)) if y.rank < x.rank => :apart(distances.between(b.text, y, a.text, x))
    (:finite(_), :finite(_)) | (:not_a_number, :not_a_number) => respelling(a, b)
    (:plus_infinity, :plus_infinity) | (:minus_infinity, :minus_infinity) => respelling(a, b)
    else => :not_finite
  }
}

pub fn are_identifiers(a: [u8], b: [u8], is_marked: Bool) -> Bool {
  is_marked and (lines.is_whole(a) or lines.is_whole(b))
}

// Judges two spellings of one double.
fn respelling(a: Number, b: Number) -> Difference {
  if lines.have_other_digits(a.text, b.text) { :equal_with_other_digits } else { :equal }
}

// `a` and `b` are the two numbers as they're printed.
pub fn Difference.passes(self, a: [u8], b: [u8], tolerance: Tolerance) -> Bool {
  claim never panics
  claim terminates

  match self {
    :equal | :equal_with_other_digits => true
    :apart(distance) => tolerance.allows(distance, a, b)
    :other_identifier | :not_finite => false
  }
}

pub proof fn a_number_matches_itself(a: Number, b: Number, is_marked: Bool, tolerance: Tolerance) {
  require a.text == b.text

  claim difference(a, b, is_marked).passes(a.text, b.text, tolerance)
}

pub proof fn order_does_not_matter(a: Number, b: Number, is_marked: Bool, tolerance: Tolerance) {
  claim difference(a, b, is_marked).passes(a.text, b.text, tolerance)
    == difference(b, a, is_marked).passes(b.text, a.text, tolerance)
}

pub proof fn loosening_fails_nothing(
  found: Difference,
  a: [u8],
  b: [u8],
  tight: Tolerance,
  loose: Tolerance,
) {
  require loose.is_as_loose_as(tight)

  claim if found.passes(a, b, tight) { found.passes(a, b, loose) }
}

pub proof fn identifiers_are_exact(a: Number, b: Number, tolerance: Tolerance) {
  require lines.spells_whole_number(a.text) or lines.spells_whole_number(b.text)

  claim difference(a, b, true).passes(a.text, b.text, tolerance) == (a.text == b.text)
}

// No `digits` limit lets a pair of whole numbers pass that would fail without it.
pub proof fn digits_excuse_no_count(a: Number, b: Number, is_marked: Bool, tolerance: Tolerance) {
  require lines.spells_whole_number(a.text), lines.spells_whole_number(b.text)

  claim difference(a, b, is_marked).passes(a.text, b.text, tolerance)
    == difference(a, b, is_marked).passes(a.text, b.text, Tolerance { ..tolerance, digits: 0.0 })
}

pub proof fn no_tolerance_hides_nan_or_infinity(
  a: Number,
  b: Number,
  is_marked: Bool,
  tolerance: Tolerance,
) {
  require a.text != b.text, a.double is :finite(_), b.double is not :finite(_)

  claim not difference(a, b, is_marked).passes(a.text, b.text, tolerance)
}

pub proof fn what_is_not_finite_matches_only_its_kind(
  a: Number,
  b: Number,
  is_marked: Bool,
  tolerance: Tolerance,
) {
  require a.text != b.text, a.double is not :finite(_)

  claim if difference(a, b, is_marked).passes(a.text, b.text, tolerance) {
    a.double == b.double and a.double is not :too_large
  }
}
