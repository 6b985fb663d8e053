fn is_within(from: Str, to: Str, text: Str) -> Bool { Range { from, to }.has(text) }

test is_within {
  "0", "110", "0"                         => true
  "0", "110", "-0.0"                      => true
  "0", "110", " +07 "                     => true
  "0", "110", "110.0"                     => true
  "0", "110", "110.0000000000000000001"   => false
  "0", "110", "-0.0000000000000000001"    => false
  "0", "110", "1000000000000000000000001" => false
  "0", "110", "1e2"                       => false
  "0", "110", "7a"                        => false
  "0", "110", "5-"                        => false
  "0", "110", "1,5"                       => false
  "0", "110", ""                          => false
  "-2.5", "-.25", "-2.50"                 => true
  "-2.5", "-.25", "-0.3"                  => true
  "-2.5", "-.25", "-0.2"                  => false
  "-2.5", "-.25", "-10"                   => false
}

// Writes a number of hundredths, with zeros at both ends that don't change it.
fn in_hundredths(count: Int, zeros: Int) -> Text {
  (sign, padding) = (if count < 0 { "-" } else { "" }, "0".repeat(zeros))
  "{sign}{padding}{count.abs() / 100}.{(count.abs() % 100).zero_pad(2)}{padding}"
}

test "a range orders numbers as arithmetic does" (from: i16, to: i16, other: i16) {
  range = Range { from: in_hundredths(from, 0), to: in_hundredths(to, 1) }
  expect range.is_valid() == (from <= to)
  for number in [Int(from) - 1, from, to, Int(to) + 1, other] {
    expect range.has(in_hundredths(number, 2)) == (from <= number <= to)
  }
}
