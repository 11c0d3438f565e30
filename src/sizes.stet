// Sizes of memory, as the kernel reports them and as people write them.

// Units of 1,024 bytes, which /proc calls kB.
pub type Kilobytes = Int where it >= 0

// A job's grant, or the machine's budget.
pub type Allowance = Int where it >= 1

table Unit | kilobytes: Allowance | letter: Str {
  tera     | 1 << 30              | "T"
  giga     | 1 << 20              | "G"
  mega     | 1 << 10              | "M"
  kilo     | 1                    | "K"
}

// Reads a size such as 512M. A bare number is refused, since it could be meant in any unit.
pub fn parse(text: Str) -> Allowance? {
  for unit in Unit.all {
    digits = text.upper_ascii().strip_suffix(unit.letter) else continue
    count = try Int.of(try digits.to_u64())
    return Allowance.of(try count.checked_mul(unit.kilobytes))
  }

  none
}

// Writes a size exactly, in the largest unit that divides it.
pub fn format(size: Kilobytes) -> Text {
  unit = Unit.all.first_where(each => size > 0 and size % each.kilobytes == 0) else Unit.kilo
  "{size / unit.kilobytes}{unit.letter}"
}

// Writes a measured size to a tenth of its unit. It rounds up, so that a peak never looks as if it
// fitted the grant that it exceeded.
pub fn format_peak(size: Kilobytes) -> Text {
  if size < Unit.mega.kilobytes { return format(size) }

  unit = Unit.all.first_where(each => size >= each.kilobytes) else panic("it's at least 1M")
  tenths = size / unit.kilobytes * 10 + (size % unit.kilobytes * 10).ceil_div(unit.kilobytes)
  "{tenths / 10}.{tenths % 10}{unit.letter}"
}
