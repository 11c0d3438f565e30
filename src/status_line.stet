// Parses a line of /proc/PID/status that holds a size, such as "VmRSS:\t    1756 kB".
must not panic

import ./sizes { Kilobytes }

pub table Malformed | message: LogLine {
  no_name           | "it has no field name"
  bad_number        | "it has no valid number"
  missing_unit      | "it has no unit"
  unknown_unit      | "its unit isn't kB"
}

// The kernel's form is a name, a colon, padding, a decimal number and " kB".
spec fn written_size(line: [u8]) -> Int? {
  colon = try line.find(':')
  if colon == 0 { return none }
  number = try line[colon + 1..].trim_start().strip_suffix(" kB")
  number.parse_digits(10)
}

// Returns the size on a line, which is given without its line ending.
pub fn kilobytes(line: [u8]) -> Kilobytes {
  // A unit is never guessed.
  claim if succeeds { line.ends_with(" kB") }

  // Exactly the lines in the kernel's form are accepted, and the size is the one that's written.
  claim succeeds == (written_size(line) is not none)
  claim if succeeds { written_size(line) == result }

  (name, some(rest)) = line.cut(':') else fail Malformed.no_name
  if name.is_empty() { fail Malformed.no_name }

  (digits, unit) = rest.trim_start().cut(' ')
  number = digits.parse_digits(10) else fail Malformed.bad_number
  size = Kilobytes.of(number) else fail Malformed.bad_number
  if (unit else fail Malformed.missing_unit) != "kB" { fail Malformed.unknown_unit }
  size
}
