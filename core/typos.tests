test typo_between {
  "34", "43"        => :transposed
  "Smith", "Simth"  => :transposed
  "Smith", "Smyth"  => :one_character
  "Smith", "Smit"   => :one_character
  "Ann", "Annn"     => :one_character
  "Zoë", "Zoé"      => :one_character
  "Smith", "Smith"  => none
  "Smith", "Smythe" => none
  "123", "321"      => none
  "3", "7"          => none
  "3", ""           => none
}

test "it doesn't matter which value comes first" (a: u8, b: u8) {
  expect typo_between("{a}", "{b}") == typo_between("{b}", "{a}")
}
