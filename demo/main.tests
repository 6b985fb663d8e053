import system { FakeLog, FakeStdout }

test "the demo recovers the page and says who slipped" {
  var stdout = FakeStdout.new()
  code = with Console = edit stdout, Log = FakeLog.new() { main() }
  expect code == 0
  expect stdout.out.utf8_lossy().ends_with("""
    Final records
      101, Ames, Ada, 34, nurse, Leeds
      102, Bell, Thomas, 51, cook, York
      103, Cole, Mary, 27, weaver, Bath
      104, Dunn, John, 68, farmer, Hull
      105, O'Neil, Rose, 9, scholar, Derby
      106, Frost, Edith, 45, clerk, Ely

    Mistakes
      ann: 1 doubled_row, 1 late_run, 1 transposed
      bo: 1 skipped_row, 1 mistyped_key

    """)
}
