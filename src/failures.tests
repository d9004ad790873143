const first = Handover { partition: 0, from: 0, to: 1 }
const same_link = Handover { partition: 1, from: 0, to: 1 }
const other_link = Handover { partition: 1, from: 0, to: 2 }

test "a link rests after a failure, and then prefers another partition" {
  var failures = Failures()
  failures.add(first, :lag, 1s)
  expect failures.cost(same_link, 1099ms) is none and failures.cost(other_link, 1s) == 0
  expect failures.cost(first, 1100ms) == 1 and failures.cost(same_link, 1100ms) == 0
}

test "the rests double, and the sixth failure in a row is the last" {
  var failures = Failures()
  for rest in [100ms, 200ms, 400ms, 800ms, 1600ms] {
    failures.add(first, :lag, 0s)
    expect failures.next_retry(0s) == rest and failures.next_retry(rest) is none
  }

  failures.add(first, :lag, 0s)
  expect failures.next_retry(0s) is none and failures.cost(same_link, 1h) is none
}

test "a success starts the count again" {
  var failures = Failures()
  for _ in 0..5 { failures.add(first, :lag, 0s) }
  failures.note_success(same_link)
  failures.add(first, :lag, 0s)
  expect failures.next_retry(0s) == 100ms
}

test "the failure that ends a link's attempts is kept until its partition gets through" {
  var failures = Failures()
  for _ in 0..5 { failures.add(same_link, :lag, 0s) }
  failures.add(first, :silent_leader, 0s)
  expect failures.final_obstacle(0, 1) == :silent_leader and failures.final_obstacle(1, 1) is none

  failures.note_success(Handover { partition: 0, from: 2, to: 1 })
  expect failures.final_obstacle(0, 1) is none
}
