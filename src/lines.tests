// Returns the text with each number that was found in angle brackets.
fn marked(report: [u8]) -> List<u8> {
  var out = List<u8>()
  for line in split(report) {
    for index in 0..line.number_count() {
      out.extend(concat([line.text_before(index), "<", line.number(index), ">"]))
    }

    out.extend(line.text_before(line.number_count()))
  }

  out
}

fn wording_of(text: Str) -> List<u8> { split(text)[0].wording() }

test "numbers are found in each form that programs print" {
  expect marked("1 -2.5 +.5 3. 1e-9 6.02E+23") == "<1> <-2.5> <+.5> <3.> <1e-9> <6.02E+23>"
  expect marked("1.5D+03 0x1.8p-3 0xFF") == "<1.5D+03> <0x1.8p-3> <0xFF>"
  expect marked("1.5d+03 0X1.8P-3") == "<1.5d+03> <0X1.8P-3>"
  expect marked("nan -NaN +Infinity inf") == "<nan> <-NaN> <+Infinity> <inf>"
}

test "a number may touch punctuation, a unit or the next column" {
  expect marked("x=-1,y=(2.5ms) ±0.1") == "x=<-1>,y=(<2.5>ms) ±<0.1>"
  expect marked("1.0E+00-2.0E-01") == "<1.0E+00><-2.0E-01>"
  expect marked("3eV 2e+ 0x 1d") == "<3>eV <2>e+ <0>x <1>d"
  expect marked("node-5 No.5 sum....5 sum...-.5") == "node-<5> No.<5> sum....<5> sum...<-.5>"
}

test "a sign and three digits are an exponent only in Fortran's form" {
  expect marked("0.25-100 -.25+999-1.50-300,") == "<0.25-100> <-.25+999><-1.50-300>,"
  (first, second, rest) = each(
    ("10.25", "-100", ""),
    ("0.2", "-100", ""),
    ("25", "-100", ""),
    ("0.25", "-99", ""),
    ("0.25", "-099", ""),
    ("0.25", "-1000", ""),
    ("1.50", "-100.0", ""),
    ("0.25", "-100.", ""),
    ("0.25", "-100", "ms"),
    ("0.25", "-100", "µs"),
    ("0.25e1", "-100", ""),
  )

  expect marked("{first}{second}{rest}") == "<{first}><{second}>{rest}"
}

test "names, versions and addresses are wording" {
  text = each("H2O", "x86_64", "v1.25", "12.2.0", "10.0.0.1", "info", "nano", "- + . -.")
  expect marked(text) == text
}

test "wording ignores numbers and padding, and nothing else" {
  expect wording_of("total  energy =  1.5 eV") == wording_of("total\tenergy =-10.25eV")
  expect wording_of("a b 1") != wording_of(each("ab 1", "A b 1", "a b 1 2", "a 1 b", "a b"))
}

test "blank lines are skipped but counted" {
  expect split("a\r\n \r\n\nb").map(line => line.line_number) == [1, 4]
  expect split("").is_empty()
}

test "a whole number has no fraction or exponent" {
  expect ["0", "-12", "007", "12.", "0xFE"].all(number => is_whole(number))
  expect not ["1.0", ".5", "1e3", "0x1p3", "nan"].any(number => is_whole(number))
}

test "no byte of a line is lost" (picks: List<u8>) {
  alphabet = "01.+-eDxpinfa_é".bytes
  text = picks.map(pick => alphabet[Int(pick) % alphabet.size])
  expect marked(text).filter(byte => byte is not '<' | '>') == text
}

type Zeros = Int where 1 <= it <= 3

// UTF-16 and UTF-32, in either byte order, put zeros before or after each of these characters.
test "no piece of a number in a wide encoding is taken for a number" (
  picks: List<u8>,
  zeros: Zeros,
  is_big_endian: Bool,
) {
  alphabet = "019.+-ex, \n".bytes
  padding = List.filled(zeros, u8(0))
  report = picks.flat_map(pick => {
    byte = [alphabet[Int(pick) % alphabet.size]]
    if is_big_endian { concat([padding, byte]) } else { concat([byte, padding]) }
  })

  expect split(report).all(line => line.number_count() == 0)
}

test "a name that's padded with zero bytes doesn't hide the numbers on its line" {
  expect marked("mass\u{0}\u{0}1.5 7") == "mass\u{0}\u{0}<1.5> <7>"
}

// Each Z stands for a letter that has no meaning in a number.
table Token | text: Str {
  letter    | "Z"
  ascii     | "e"
  digit     | "1"
  fraction  | "0.25"
  exponent  | "-100"
  point     | "."
  minus     | "-"
  plus      | "+"
  low_line  | "_"
  hex       | "0x"
  inf       | "inf"
  space     | " "
}

test "a Greek, Cyrillic or accented letter counts just as one from a to z does" (
  tokens: List<Token>,
) {
  text = tokens.map(token => "{token.text}").join("")
  for letter in [
    "λ",
    "Δ",
    "ᾈ",
    "µ",
    "𝜆",
    "ж",
    "Ї",
    "é",
    "Å",
    "ß",
    "ệ",
    "o\u{301}",
    "и\u{306}\u{301}",
  ] {
    expect marked(text.replace("Z", letter)) == marked(text).replace("Z", letter)
  }
}

test "a symbol, or Chinese or Japanese text, hides no number that a bracket wouldn't" (
  tokens: List<Token>,
) {
  // A letter of any script keeps a bare exponent from being one, so that's left out here.
  text = tokens.filter(token => token is not :exponent).map(token => "{token.text}").join("")
  for other in [
    "±",
    "≈",
    "×",
    "°",
    "º",
    "=\u{338}",
    "\u{feff}",
    "量",
    "の",
    "ー",
    "か\u{3099}",
    "Ｅ",
  ] {
    expect marked(text.replace("Z", other)) == marked(text.replace("Z", "(")).replace("(", other)
  }
}
