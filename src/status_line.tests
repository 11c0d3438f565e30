test "a line gives its size in kilobytes" {
  expect kilobytes("VmRSS:\t    1756 kB") == 1756
  expect kilobytes("VmSwap:\t       0 kB") == 0
  expect kilobytes("VmRSS:\t1073741824 kB") == 1_073_741_824
}

test "any size that the kernel writes is read back" (size: Kilobytes) {
  expect kilobytes("VmRSS:\t{"{size}".pad_start(8)} kB") == size
}

test "a missing unit is rejected" { expect kilobytes("VmRSS:\t    1756") fails :missing_unit }

test "a malformed unit is rejected" {
  unit = each("", "k", "B", "kb", "KB", "KiB", "MB", "mB", "kBytes", "kB ", " kB", "kB kB", "1 kB")
  expect kilobytes("VmRSS:\t    1756 {unit}") fails :unknown_unit
}

test "a malformed number is rejected" {
  number = each("", "-1", "+1", "1.5", "1,756", "0x10", "12kB", "9223372036854775808")
  expect kilobytes("VmRSS:\t{number} kB") fails :bad_number
}

test "a line needs a name" {
  expect kilobytes(each("", "1756 kB", ":\t1756 kB")) fails :no_name
}
