// Recovers 100,000 records of each kind of paper from two and from three typists' copies, and
// checks that their order makes no difference.

import transcriptions
import ../tests/office { Office, Paper, reports_are_equal }

fn main() -> u8 {
  for kind in Paper.all {
    for typists in 2..=3 {
      office = Office.new(1, kind, 100_000, typists)
      start = Clock.monotonic()
      var comparison = transcriptions.compare(office.fields, office.copies)
      elapsed = Clock.monotonic() - start
      reversed = transcriptions.compare(office.fields, office.copies.reversed())
      if not reports_are_equal(comparison, reversed) {
        Log.line("the order of the copies made a difference")
        return 1
      }

      questions = office.referee(edit comparison)
      Console.print("{kind}, {typists} typists: compared in {elapsed}, with {questions} questions")
      if not office.is_paper(comparison) or questions > office.slips.size {
        Log.line("the paper wasn't recovered with at most one question for each slip")
        return 1
      }
    }
  }

  0
}
