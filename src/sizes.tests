test "a size is a whole number and a unit" {
  expect parse("1K") == 1 and parse("512M") == 524_288
  expect parse("2g") == 2_097_152 and parse("1T") == 1_073_741_824
}

test "anything else is refused" {
  expect parse(each("", "G", "512", "0M", "-1M", "+1M", "1.5G", "1 G", "1GB", "1X")) is none
  expect parse(each("9223372036854775808K", "9223372036854775807M")) is none
}

test "a size is written in the largest unit that divides it" {
  expect format(0) == "0K" and format(1025) == "1025K"
  expect format(1536 * 1024) == "1536M" and format(1 << 21) == "2G"
}

test "a size reads back as it was written" (size: Allowance) { expect parse(format(size)) == size }

test "a peak is rounded up to a tenth" {
  expect format_peak(1023) == "1023K" and format_peak(1024) == "1.0M"
  expect format_peak((4 << 20) + 1) == "4.1G" and format_peak((4 << 20) - 1) == "4.0G"
  expect format_peak(Int.max_value()) == "8589934592.0T"
}
