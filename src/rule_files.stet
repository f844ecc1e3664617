// Reads options from a file, which has one to a line.
import system
import ./lines
import ./settings { BadOption, Settings, Written }

pub data BadLine { line_number: Int, message: Text }

const line_hint = "expected tol, id, ignore, skip or skip-block, and then a value"

pub fn parse(contents: [u8]) -> Written {
  var written = Written {}
  for index, line in contents.lines() {
    // Bytes that aren't UTF-8 are escaped as they are on the command line.
    text = system.decode_file_name(lines.without_byte_order_mark(line).trim())
    if text.is_empty() or text.starts_with("#") { continue }
    option = parse_line(text) catch e {
      fail BadLine { line_number: index + 1, message: e.message }
    }

    written.extend(option)
  }

  written
}

fn parse_line(text: Str) -> Written {
  (name, some(rest)) = text.cut_in(ascii_set(" \t")) else fail BadOption { message: line_hint }
  values: List<Text> = [rest.trim()]
  option = match name {
    "tol" => Written { tolerances: values }
    "id" => Written { identifiers: values }
    "ignore" => Written { ignores: values }
    "skip" => Written { skips: values }
    "skip-block" => Written { blocks: values }
    else => fail BadOption { message: line_hint }
  }

  // A bad value has to be found here, while its line is known.
  _ = Settings.parse(option)
  option
}
