const cluster = layout.parse("x: a b\ny: b c")
const a_to_b = Handover { partition: 0, from: 0, to: 1 }
const b_to_c = Handover { partition: 1, from: 1, to: 2 }

test "each kind of event has its line" {
  events: List<Event> = [
    :controller(:planned([b_to_c, a_to_b])),
    :controller(:began(b_to_c)),
    :controller(:completed(b_to_c, 2)),
    :resumed(1, 2, 4500us),
    :controller(:failed(a_to_b, :lag)),
    :crashed(:controller),
    :restarted(:broker(1)),
  ]

  expect events.map(event => line(cluster, Entry { at: 500ms, event })) == [
    "  500.0 ms  plan: a -> b -> c",
    "  500.0 ms  y: b -> c begins",
    "  500.0 ms  y: b -> c is complete, in term 2",
    "  500.0 ms  y: c takes writes, after a pause of 4.5 ms",
    "  500.0 ms  x: a -> b fails: the successor lagged",
    "  500.0 ms  the controller crashes",
    "  500.0 ms  b is back",
  ]
}
