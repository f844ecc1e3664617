// Reads numbers with the C library's strtod and nextafter. doubles.c answers the port.

// How many neighbors away from zero a finite double is, with the double's sign.
pub type Rank = Int where -0x7ff0_0000_0000_0000 < it < 0x7ff0_0000_0000_0000

pub data Finite { value: F64, rank: Rank }

pub type Double =
  | finite(Finite)
  | plus_infinity
  | minus_infinity
  | not_a_number
  | too_large  // It's written as a finite number, but no double can hold it.

pub port Doubles {
  // Reads the numbers in `text`, each of which is followed by one space.
  read_spaced(text: Str) readonly -> List<Double>
}

// Reads numbers that `lines` found, in one call to the library.
pub fn read_all(numbers: [[u8]]) -> List<Double> {
  var text = ""
  for number in numbers {
    is_hex = number.has('x') or number.has('X')

    // strtod doesn't know Fortran's D exponent.
    for byte in number {
      text.push_char(if byte is 'd' | 'D' and not is_hex { 'e' } else { Char(byte) })
    }

    text.push(' ')
  }

  Doubles.read_spaced(text)
}
