type RowNumber = Int where 0 <= it < 5
type Step = join(RowNumber, RowNumber) | split_off(RowNumber, RowNumber)

test "it agrees with a label on each row" (steps: List<Step>) {
  var grouping = Grouping.new(5), labels = [0, 1, 2, 3, 4]
  for at, step in steps {
    match step {
      :join(row, into) => {
        grouping.join(row, into)
        (from, to) = (labels[row], labels[into])
        for edit label in labels {
          if label == from { label = to }
        }
      }
      :split_off(first, second) => {
        grouping.split_off([first, second])
        labels[first] = 5 + at
        labels[second] = 5 + at
      }
    }

    for row in 0..5 {
      expect grouping.with_row(row).sorted()
        == [0, 1, 2, 3, 4].filter(r => labels[r] == labels[row])
    }
  }
}
