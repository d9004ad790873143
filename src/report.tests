import ./failures { Failures }
import ./simulation { Entry }

test "pauses that ended are timed, and those that didn't are named" {
  cluster = layout.parse("x: a b\ny: b a")
  outcome = Outcome {
    limit: 1,
    leaders: [0, 1],
    failures: Failures(),
    still_paused: [1],
    answers: [:acknowledged, :refused, :acknowledged],
    log: [9ms, 1ms, 2ms, 30ms].map(pause => Entry { at: 1s, event: :resumed(0, 0, pause) })
      + [Entry { at: 2s, event: :crashed(:controller) }],
  }

  expect statistics(cluster, outcome).lines()[2..] == [
    "Crashes       1",
    "Pauses        4, median 5.5 ms, longest 30.0 ms",
    "Still paused  y",
    "Writes        2 acknowledged, 1 refused, 0 unanswered",
  ]
}
