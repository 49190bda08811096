// Splits a shapes file or a skip list into lines.

// Passes on each line with its number, counting from 1. Blank lines at the end are left out.
pub fn each_line<E>(file: [u8], handle: fn(Int, [u8]) fails E) {
  var number = 0
  for chunk in (file.strip_prefix("\u{feff}") else file).trim_end().split('\n') {
    // A carriage return ends a line too, and with a line feed after it, the two are one ending.
    for line in (chunk.strip_suffix("\r") else chunk).split('\r') {
      number += 1
      handle(number, line)
    }
  }
}
