// Recovers 100,000 records of each kind of paper from two and from three typists' copies.

import transcriptions
import ../tests/office { Office, Paper }

fn main() -> u8 {
  for kind in Paper.all {
    for typists in 2..=3 {
      office = Office.new(1, kind, 100_000, typists)
      start = Clock.monotonic()
      var comparison = transcriptions.compare(office.fields, office.copies)
      elapsed = Clock.monotonic() - start
      questions = office.referee(edit comparison)
      Console.print("{kind}, {typists} typists: compared in {elapsed}, with {questions} questions")
      if not office.is_paper(comparison) or questions > office.slips.size {
        Log.line("the paper wasn't recovered with at most one question for each slip")
        return 1
      }
    }
  }

  0
}
