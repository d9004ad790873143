// The summary of a run.
import unicode
import ./failures { Link }
import ./layout { BrokerId, Layout, PartitionId }
import ./outages { Outages }
import ./replica { Obstacle }
import ./simulation { Outcome }
import ./stuck { Stuck }
import ./unmet { Unmet }

// A longer list ends with a count of the rest.
const max_listed = 6

pub table describe(obstacle: Obstacle) -> Str {
  :lag              => "the successor lagged"
  :silent_successor => "the successor didn't answer"
  :silent_leader    => "the leader didn't answer"
  :leader_restarted => "the leader crashed"
}

// To a tenth of a millisecond.
pub fn in_ms(time: Duration) -> Text { "{(F64(time.micros()) / 1000.0).to_fixed(1)} ms" }

pub fn summary(
  layout: Layout,
  outcome: Outcome,
  unrelieved: [Stuck],
  unmet: [Unmet],
  unavailable: Outages,
  if_stopped: Outages,  // With the drained brokers down too.
) -> Text {
  claim if outcome.limits.drained().size > 0 {
    result.ends_with(stop_verdict(layout, outcome.limits.drained(), if_stopped))
  }

  brokers = layout.brokers.size.with_noun("broker", "brokers")
  partitions = layout.partitions.size.with_noun("partition", "partitions")
  limit = if outcome.limits is :uniform(most) { ", leader limit {most}" } else { "" }
  var sections: List<Text> = [
    "{brokers}, {partitions}{limit}\n",
    leader_counts(layout, outcome),
    statistics(layout, outcome),
    limits_section(layout, outcome, unrelieved),
  ]

  if not unmet.is_empty() { sections.push(not_as_preferred(layout, outcome, unmet)) }
  if not unavailable.is_empty() {
    sections.push("Unavailable:\n" + outage_lines(layout, unavailable, "has", "have"))
  }

  drained = outcome.limits.drained()
  if not drained.is_empty() { sections.push(stop_verdict(layout, drained, if_stopped)) }
  sections.join("\n")
}

fn leader_counts(layout: Layout, outcome: Outcome) -> Text {
  copies = layout.copy_counts()
  before = layout.tally(layout.first_leaders())
  after = layout.tally(outcome.leaders)
  var rows: List<List<Text>> = [["broker", "copies", "led before", "leads now"]]
  for id, name in layout.brokers {
    rows.push([name, "{copies[id]}", "{before[id]}", "{after[id]}"])
  }

  if outcome.limits is :by_broker(quotas) {
    rows[0].push("limit")
    for id, quota in quotas { rows[id + 1].push("{quota.limit}") }
  }

  unicode.format_table(rows, [:left, :right, :right, :right, :right])
}

fn statistics(layout: Layout, outcome: Outcome) -> Text {
  var rows: List<List<Text>> = [["Chains", chains(outcome)], ["Handovers", handovers(outcome)]]
  obstacles = outcome.obstacles()
  for obstacle in Obstacle.all {
    count = obstacles.count(other => other == obstacle)
    if count > 0 { rows.push(["", "{count} because {describe(obstacle)}"]) }
  }

  crashes = outcome.log.count(entry => entry.event is :crashed(_))
  if crashes > 0 { rows.push(["Crashes", "{crashes}"]) }

  rows.push(["Pauses", pauses(outcome)])
  if not outcome.still_paused.is_empty() {
    rows.push(["Still paused", partition_names(layout, outcome.still_paused)])
  }

  rows.push(["Writes", writes(outcome)])
  unicode.format_table(rows, [])
}

fn chains(outcome: Outcome) -> Text {
  var finished = List<Int>(), started = 0, length = 0, done = 0
  for entry in outcome.log {
    if entry.event is :controller(:planned(chain)) {
      started += 1
      length = chain.size
      done = 0
    } else if entry.event is :controller(:completed(_, _)) {
      done += 1
      if done == length { finished.push(length) }
    }
  }

  longer = finished.filter(size => size > 1)
  longest = longer.max().map(size => " (up to {size} handovers)") else ""
  interrupted = started - finished.size
  "{finished.size - longer.size} direct, {longer.size} longer{longest}, {interrupted} interrupted"
}

fn handovers(outcome: Outcome) -> Text {
  completed = outcome.log.count(entry => entry.event is :controller(:completed(_, _)))
  "{completed} completed, {outcome.obstacles().size} failed"
}

fn pauses(outcome: Outcome) -> Text {
  times = outcome.pauses().sorted()
  longest = times.last() else return "0"
  median = (times[(times.size - 1) / 2] + times[times.size / 2]) / 2
  "{times.size}, median {in_ms(median)}, longest {in_ms(longest)}"
}

fn writes(outcome: Outcome) -> Text {
  counts = simulation.Answer.all.map(kind => {
    "{outcome.answers.count(answer => answer == kind)} {kind.name}"
  })

  counts.join(", ")
}

fn limits_section(layout: Layout, outcome: Outcome, unrelieved: [Stuck]) -> Text {
  if unrelieved.is_empty() { return "Every broker is within the limit.\n" }
  counts = layout.tally(outcome.leaders)
  var text = "Can't be relieved:\n"
  for entry in unrelieved {
    why = match entry.reason {
      :no_room(group) => {
        names = broker_names(layout, group)
        confined = group.sum(id => counts[id]).with_noun("partition has", "partitions have")
        "{confined} copies only on {names}, with room for {group.sum(id => outcome.limits.of(id))}"
      }
      :given_up(links) => {
        lines = shortened(links.map(link => describe_link(layout, outcome, link)))
        "every chain needs a handover that kept failing\n    {lines.join("\n    ")}"
      }
    }

    text.add("  {layout.brokers[entry.broker]} leads {counts[entry.broker]}: {why}\n")
  }

  text
}

fn describe_link(layout: Layout, outcome: Outcome, link: Link) -> Text {
  obstacle = outcome.failures.last_obstacle(link)
  "{layout.brokers[link.from]} -> {layout.brokers[link.to]}: {describe(obstacle)}"
}

fn not_as_preferred(layout: Layout, outcome: Outcome, unmet: [Unmet]) -> Text {
  var text = "Not as preferred:\n"
  for entry in unmet {
    name = layout.partitions[entry.partition].name
    leader = layout.brokers[outcome.leaders[entry.partition]]
    preferred = layout.brokers[entry.preferred]
    why: Text = match entry.reason {
      :no_copy => "{preferred} has no copy of it"
      :kept_failing(obstacle) => describe(obstacle)
      :drained => "{preferred} is drained"
      :no_room => "{preferred} has no room within its limit of {outcome.limits.of(entry.preferred)}"
    }

    text.add("  {name} is led by {leader}, not {preferred}: {why}\n")
  }

  text
}

pub fn stop_verdict(layout: Layout, drained: [BrokerId], if_stopped: Outages) -> Text {
  claim result.starts_with("Safe to stop: ") == if_stopped.is_empty()
  claim result.starts_with("Not safe to stop: ") == not if_stopped.is_empty()

  names = broker_names(layout, drained)
  if if_stopped.is_empty() { return "Safe to stop: {names}\n" }
  "Not safe to stop: {names}\n" + outage_lines(layout, if_stopped, "would have", "would have")
}

// `has` is the verb for one partition, and `have` for several.
fn outage_lines(layout: Layout, found: Outages, has: Str, have: Str) -> Text {
  var text = ""
  for (partitions, cause) in [
    (found.leader_down[..], "a leader that's down"),
    (found.no_majority[..], "too few copies up for a majority"),
  ] {
    if partitions.is_empty() { continue }
    subject = partitions.size.with_noun("partition {has}", "partitions {have}")
    text.add("  {subject} {cause}: {partition_names(layout, partitions)}\n")
  }

  text
}

fn broker_names(layout: Layout, brokers: [BrokerId]) -> Text {
  shortened(brokers.map(id => layout.brokers[id])).join(", ")
}

fn partition_names(layout: Layout, partitions: [PartitionId]) -> Text {
  shortened(partitions.map(id => layout.partitions[id].name)).join(", ")
}

fn shortened(take items: List<Text>) -> List<Text> {
  if items.size <= max_listed { return items }
  items[..max_listed] + ["and {items.size - max_listed} more"]
}
