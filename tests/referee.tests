// Checks rulings and reopenings on arbitrary copies, against the plain model.

import random
import ./jobs { Job }
import ./model { Model, any_ruling }

test "rulings and reopenings do what a plain model does" (job: Job, seed: u16) {
  var comparison = job.compare(job.copies()), rng = random.new(seed)
  ids = job.ids()
  var model = Model.of(comparison, ids), questions = comparison.questions()
  for _ in 0..40 {
    question = rng.choice(questions) else break
    if rng.chance(0.2) {
      id = ids[rng.below(ids.size)]
      comparison.reopen(id)
      model.reopen(id)
    } else {
      ruling = any_ruling(job, question, edit rng)
      _ = model.apply_to_both(edit comparison, job, question, ruling)
    }

    expect model.matches(comparison)
    for new in comparison.questions() { questions.push_unique(new) }
  }
}
