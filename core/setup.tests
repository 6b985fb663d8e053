import ./entries { Entries }
import ./numbers { Range }
import ./samples { copies, form, typed }

test "a form or a set of copies that can't be compared is refused" {
  two = copies(["1", "1"])
  expect Entries.new([], two, 2) fails :no_fields
  expect Entries.new(form("id,age,id"), two, 2) fails :repeated_field_name("id")
  expect Entries.new(form("id"), two, 1) fails :required_below_two(1)
  expect Entries.new(form("id"), two, 3) fails :too_few_typists(2, 3)
  expect Entries.new(form("id"), [], 2) fails :too_few_typists(0, 2)
  expect Entries.new(form("id"), two + [typed("ann", "2")], 2) fails :repeated_copy_name("ann")

  sex = Field { name: "sex", synonyms: [["m", "male"], ["m", "missing"]] }
  expect Entries.new([sex], two, 2) fails :ambiguous_synonym("sex", "m")
}

test "a range that runs backwards, or doesn't end in numbers, is refused" {
  (from, to) = each(("5", "1"), ("-1", "-5"), ("0.51", "0.5"), ("", "5"), ("0", "1e2"))
  age = Field { name: "age", range: Range { from, to } }
  expect Entries.new([age], copies(["1", "1"]), 2) fails :invalid_range("age")
}

test "a blank mark is refused" {
  name = Field { name: "name", marks: ["?", each("", " ", "\t\u{a0}")] }
  expect Entries.new([name], copies(["1", "1"]), 2) fails :blank_mark("name")
}
