// Reads numbers with the C library's strtod and nextafter. doubles.c answers the port.
import ./lines

// How many neighbors away from zero a finite double is, with the double's sign.
pub type Rank = Int where -0x7ff0_0000_0000_0000 < it < 0x7ff0_0000_0000_0000

pub const smallest_double = 5e-324

pub data Finite { value: F64, rank: Rank }

pub type Double =
  | finite(Finite)
  | plus_infinity
  | minus_infinity
  | not_a_number
  | too_large  // It's written as a finite number, but no double can hold it.

pub port Doubles {
  // Reads the numbers in `text`, each of which is followed by one space.
  read_spaced(text: Str) readonly -> List<Double>
}

// Reads numbers that `lines` found, in one call to the library.
pub fn read_all(numbers: [[u8]]) -> List<Double> {
  var text = ""
  for number in numbers {
    // strtod doesn't know Fortran's exponents, which have a D or no letter at all.
    (mantissa, exponent) = if lines.is_hex(number) {
      (number, none)
    } else {
      lines.cut_exponent(number)
    }

    for byte in mantissa { text.push_char(Char(byte)) }
    if exponent is some(written) {
      text.push('e')
      for byte in written { text.push_char(Char(byte)) }
    }

    text.push(' ')
  }

  Doubles.read_spaced(text)
}

// A double for every text. Claims hold for any such table that the C code agrees with, so all that
// they assume of it is that it always reads a text the same way.
pub data Readings { listed: Map<List<u8>, Double>, unlisted: Double }

pub spec fn Readings.double_of(self, text: [u8]) -> Double { @listed.get(text) else @unlisted }

// Whether each number that has been read so far came back as the table says.
pub spec fn agrees_with(readings: Readings) -> Bool {
  every read_all(numbers) returned values {
    identical(values, numbers.map(number => readings.double_of(number)))
  }
}
