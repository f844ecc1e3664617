import server/scenarios { run_command }
import ./commands { expect_differences, with_reports }
import ./pairs { differ }
import ./samples { Sign }

// Returns the text with each number that was found in angle brackets.
fn marked(report: [u8]) -> List<u8> {
  var out = List<u8>()
  for line in split(report) {
    for index in 0..line.number_count() {
      out.extend(concat([line.text_before(index), "<", line.number(index), ">"]))
    }

    out.extend(line.text_before(line.number_count()))
  }

  out
}

fn wording_of(text: Str) -> List<u8> { split(text)[0].wording() }

test "numbers are found in each form that programs print" {
  expect marked("1 -2.5 +.5 3. 1e-9 6.02E+23") == "<1> <-2.5> <+.5> <3.> <1e-9> <6.02E+23>"
  expect marked("1.5D+03 0x1.8p-3 0xFF") == "<1.5D+03> <0x1.8p-3> <0xFF>"
  expect marked("1.5d+03 0X1.8P-3") == "<1.5d+03> <0X1.8P-3>"
  expect marked("nan -NaN +Infinity inf") == "<nan> <-NaN> <+Infinity> <inf>"
}

test "a number may touch punctuation, a unit or the next column" {
  expect marked("x=-1,y=(2.5ms) ±0.1") == "x=<-1>,y=(<2.5>ms) ±<0.1>"
  expect marked("1.0E+00-2.0E-01") == "<1.0E+00><-2.0E-01>"
  expect marked("3eV 2e+ 0x 1d") == "<3>eV <2>e+ <0>x <1>d"
  expect marked("node-5 No.5 sum....5 sum...-.5") == "node-<5> No.<5> sum....<5> sum...<-.5>"
}

test "a sign and three digits are an exponent only in Fortran's form" {
  expect marked("0.25-100 -.25+999-1.50-300,") == "<0.25-100> <-.25+999><-1.50-300>,"
  (first, second, rest) = each(
    ("10.25", "-100", ""),
    ("0.2", "-100", ""),
    ("25", "-100", ""),
    ("0.25", "-99", ""),
    ("0.25", "-099", ""),
    ("0.25", "-1000", ""),
    ("1.50", "-100.0", ""),
    ("0.25", "-100.", ""),
    ("0.25", "-100", "ms"),
    ("0.25", "-100", "µs"),
    ("0.25e1", "-100", ""),
  )

  expect marked("{first}{second}{rest}") == "<{first}><{second}>{rest}"
}

test "a Fortran exponent with no E is part of its number" with scenarios {
  before = "x = 0.1234567-100\ny = 0.1000000E-99\nz = 1.50-100.0\n"
  after = "x = 0.1234567-101\ny = 0.9999999-100\nz = 1.50-100.1\n"
  stdout = """
    Numbers that differ, worst first:
    lines  rel  abs       number
    1:1    0.9  1.2e-101  x@1: 0.1234567-100 -> 0.1234567-101

    To pass, a group needs its tolerance with any one limit raised to:
    group  failures  tolerance  abs       rel  digits   ulps
    x@1    1         digits=1   1.2e-101  0.9  1.2e+07  15067420212795141

    DIFFER: 4 numbers compared, 2 tolerated, 1 failed, 0 lines unpaired

    """
  expect_differences(before, after, "--tol digits=1", stdout)
}

type Digit = Int where 0 <= it <= 9
type LongExponent = Int where 100 <= it <= 999

data Fortran { sign: Sign, unit: Digit?, fraction: u32, is_small: Bool, exponent: LongExponent }

fn Fortran.text(self, letter: Str) -> Text {
  unit = @unit.map(digit => "{digit}") else ""
  exponent_sign = if @is_small { "-" } else { "+" }
  "{@sign.text}{unit}.{Int(@fraction).zero_pad(2)}{letter}{exponent_sign}{@exponent}"
}

test "a number whose exponent has lost its E is found whole, and judged as if it had one" (
  a: Fortran,
  other: Fortran,
) {
  for b in [other, Fortran { ..a, fraction: other.fraction }] {
    text = "x = {a.text("")} {b.text("")}, done"
    line = split(text)[0]
    found = List.filled_by(line.number_count(), index => line.number(index).utf8_lossy())
    expect found == [a.text(""), b.text("")]
    expect differ(found[0], found[1]) == differ(a.text("E"), b.text("E"))
  }
}

test "names, versions and addresses are wording" {
  text = each("H2O", "x86_64", "v1.25", "12.2.0", "10.0.0.1", "info", "nano", "- + . -.")
  expect marked(text) == text
}

test "wording ignores numbers and padding, and nothing else" {
  expect wording_of("total  energy =  1.5 eV") == wording_of("total\tenergy =-10.25eV")
  expect wording_of("a b 1") != wording_of(each("ab 1", "A b 1", "a b 1 2", "a 1 b", "a b"))
}

test "blank lines are skipped but counted" {
  expect split("a\r\n \r\n\nb").map(line => line.line_number) == [1, 4]
  expect split("").is_empty()
}

test "a whole number has no fraction or exponent" {
  expect ["0", "-12", "007", "12.", "0xFE"].all(number => is_whole(number))
  expect not ["1.0", ".5", "1e3", "0x1p3", "nan"].any(number => is_whole(number))
}

test "no byte of a line is lost" (picks: List<u8>) {
  alphabet = "01.+-eDxpinfa_é".bytes
  text = picks.map(pick => alphabet[Int(pick) % alphabet.size])
  expect marked(text).filter(byte => byte is not '<' | '>') == text
}

type Zeros = Int where 1 <= it <= 3

// UTF-16 and UTF-32, in either byte order, put zeros before or after each of these characters.
test "no piece of a number in a wide encoding is taken for a number" (
  picks: List<u8>,
  zeros: Zeros,
  is_big_endian: Bool,
) {
  alphabet = "019.+-ex, \n".bytes
  padding = List.filled(zeros, u8(0))
  report = picks.flat_map(pick => {
    byte = [alphabet[Int(pick) % alphabet.size]]
    if is_big_endian { concat([padding, byte]) } else { concat([byte, padding]) }
  })

  expect split(report).all(line => line.number_count() == 0)
}

fn utf16(ascii: Str) -> List<u8> {
  var encoded: List<u8> = [0xff, 0xfe]
  for byte in ascii.bytes { encoded.extend([byte, 0]) }
  encoded
}

test "a tolerance doesn't apply to each digit of a UTF-16 number" with scenarios {
  (before, after) = ("energy = 100.5\r\n", "energy = 211.5\r\n")
  with_reports(utf16(before), utf16(after), () => {
    expect run_command("old new --tol digits=1").exit_code == 1
    expect run_command("old old").exit_code == 0
  })
}

test "a name that's padded with zero bytes doesn't hide the numbers on its line" {
  expect marked("mass\u{0}\u{0}1.5 7") == "mass\u{0}\u{0}<1.5> <7>"
}

test "a digit after a Greek letter is part of a name, unlike one after a symbol" with scenarios {
  before = "gap: ≈3.0 ±0.50\n能量1.50\nλ1 = 2.0\nstep,χ2,energy\n1,0.5,2.0\n"
  after = "gap: ≈3.1 ±0.51\n能量1.51\nλ2 = 2.0\nstep,χ2,energy\n1,0.6,2.5\n"
  stdout = """
    Lines only in the old report:
    3: λ1 = 2.0

    Lines only in the new report:
    3: λ2 = 2.0

    Numbers that differ, worst first:
    lines  rel  abs  number
    5:5    0.2  0.5  energy@3: 2.0 -> 2.5

    To pass, a group needs its tolerance with any one limit raised to:
    group     failures  tolerance  abs  rel  digits  ulps
    energy@3  1         rel=1e-9   0.5  0.2  5       1125899906842624

    DIFFER: 6 numbers compared, 4 tolerated, 1 failed, 2 lines unpaired

    """
  expect_differences(before, after, "--tol rel=0.5 --tol energy:rel=1e-9", stdout)
}

// Each Z stands for a letter that has no meaning in a number.
table Token | text: Str {
  letter    | "Z"
  ascii     | "e"
  digit     | "1"
  fraction  | "0.25"
  exponent  | "-100"
  point     | "."
  minus     | "-"
  plus      | "+"
  low_line  | "_"
  hex       | "0x"
  inf       | "inf"
  space     | " "
}

test "a Greek, Cyrillic or accented letter counts just as one from a to z does" (
  tokens: List<Token>,
) {
  text = tokens.map(token => "{token.text}").join("")
  for letter in [
    "λ",
    "Δ",
    "ᾈ",
    "µ",
    "𝜆",
    "ж",
    "Ї",
    "é",
    "Å",
    "ß",
    "ệ",
    "o\u{301}",
    "и\u{306}\u{301}",
  ] {
    expect marked(text.replace("Z", letter)) == marked(text).replace("Z", letter)
  }
}

test "a symbol, or Chinese or Japanese text, hides no number that a bracket wouldn't" (
  tokens: List<Token>,
) {
  // A letter of any script keeps a bare exponent from being one, so that's left out here.
  text = tokens.filter(token => token is not :exponent).map(token => "{token.text}").join("")
  for other in [
    "±",
    "≈",
    "×",
    "°",
    "º",
    "=\u{338}",
    "\u{feff}",
    "量",
    "の",
    "ー",
    "か\u{3099}",
    "Ｅ",
  ] {
    expect marked(text.replace("Z", other)) == marked(text.replace("Z", "(")).replace("(", other)
  }
}
