import ./chains { Handover }
import ./failures { Failures }
import ./simulation { Entry }
import ./controller

test "pauses that ended are timed, and those that didn't are named" {
  cluster = layout.parse("x: a b\ny: b a")
  outcome = Outcome {
    limits: :uniform(1),
    leaders: [0, 1],
    failures: Failures(),
    still_paused: [1],
    answers: [:acknowledged, :refused, :acknowledged],
    log: [9ms, 1ms, 2ms, 30ms].map(pause => Entry { at: 1s, event: :resumed(0, 0, pause) })
      + [Entry { at: 2s, event: :crashed(:controller) }],
  }

  expect statistics(cluster, outcome).lines()[2..] == [
    "Crashes       1",
    "Pauses        4, median 5.5 ms, longest 30.0 ms",
    "Still paused  y",
    "Writes        2 acknowledged, 1 refused, 0 unanswered",
  ]
}

const a_to_b = Handover { partition: 0, from: 0, to: 1 }
const b_to_c = Handover { partition: 1, from: 1, to: 2 }

fn outcome_of(events: [controller.Event], take failures: Failures) -> Outcome {
  log = events.map(event => Entry { at: 1s, event: :controller(event) })
  Outcome { limits: :uniform(1), leaders: [0, 2], failures, still_paused: [], answers: [], log }
}

test "a chain that stops partway is interrupted, though its first handover worked" {
  events: List<controller.Event> = [
    :planned([b_to_c, a_to_b]),
    :completed(b_to_c, 2),
    :failed(a_to_b, :lag),
    :planned([a_to_b]),
    :completed(a_to_b, 3),
  ]

  expect chains(outcome_of(events, Failures())) == "1 direct, 0 longer, 1 interrupted"
}

test "a link is described by its last failure" {
  var failures = Failures()
  for obstacle in [Obstacle.silent_successor, :lag] { failures.add(a_to_b, obstacle, 0s) }
  cluster = layout.parse("x: a b\ny: b c")
  expect describe_link(cluster, outcome_of([], failures), Link { from: 0, to: 1 })
    == "a -> b: the successor lagged"
}
