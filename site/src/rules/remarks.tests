import ./demos { JobDemo }

// All that he says during a job's demonstration.
fn commentary(job: Job) -> List<Remark> {
  var demo = JobDemo(job), heard = List<Remark>()
  while not demo.is_over() {
    if demo.game.talk.current(:asking(job)) is some(remark) and heard.last() != remark {
      heard.push(remark)
    }

    demo.step()
  }

  heard
}

expect commentary(:itch) == [:asking(:itch), :scratched, :thanking(:itch)]
expect commentary(:lamp) == [:asking(:lamp), :lifted(:lamp), :thanking(:lamp)]

// The hand slides over the itch on its way to his shoulder.
expect commentary(:hug) == [:asking(:hug), :leaned_on, :dropped(:hat), :scratched, :thanking(:hug)]

test "every line fits in his bubble" (remark: Remark) {
  expect words(remark).0.size <= 24 and words(remark).1.size <= 24
}
