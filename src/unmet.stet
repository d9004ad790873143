// Explains why a preference isn't met when the controller is done.
import ./chains { Handover }
import ./failures { Failures, Link }
import ./layout { BrokerId, Layout, PartitionId }
import ./limits { Limits }
import ./preferences { Preferences }
import ./replica { Obstacle }

pub type Reason = no_copy | kept_failing(Obstacle) | drained | no_room
pub data Unmet { partition: PartitionId, preferred: BrokerId, reason: Reason }

spec fn Unmet.is_true(
  self,
  layout: Layout,
  leaders: [BrokerId],
  limits: Limits,
  failures: Failures,
) -> Bool {
  leaders.get(@partition) is some(leader) and match @reason {
    :no_copy =>
      layout.partitions.get(@partition) is some(listed) and not listed.replicas.has(@preferred)
    :kept_failing(obstacle) => failures.final_obstacle(@partition, @preferred) == obstacle
      or (failures.streaks.get(Link { from: leader, to: @preferred }) is some(streak)
        and streak.is_final()
        and streak.last_obstacle == obstacle)
    :drained => limits.quota(@preferred).is_drained
    :no_room => leaders.count_of(@preferred) >= limits.of(@preferred)
  }
}

// `found` has just the unmet preferences, once each and in the layout's order.
pub spec fn are_listed(preferences: Preferences, leaders: [BrokerId], found: [Unmet]) -> Bool {
  found.map(unmet => unmet.partition) == range_list(0, leaders.size)
      .filter(partition => preferences.is_unmet(partition, leaders[partition]))
    and every unmet in found { preferences.brokers.get(unmet.partition) == unmet.preferred }
}

pub fn find(
  preferences: Preferences,
  layout: Layout,
  leaders: [BrokerId],
  limits: Limits,
  failures: Failures,
) -> List<Unmet> {
  proved require preferences.are_settled(layout, leaders, limits, failures)
  claim are_listed(preferences, leaders, result)
    and result.is_empty() == preferences.are_met(leaders)
  claim every unmet in result { unmet.is_true(layout, leaders, limits, failures) }

  counts = layout.tally(leaders)
  var found = List<Unmet>()
  for partition, leader in leaders {
    invariant every unmet in found { unmet.is_true(layout, leaders, limits, failures) }

    preferred = preferences.brokers.get(partition) else continue
    if preferred == leader { continue }
    reason: Reason = if not layout.partitions[partition].replicas.has(preferred) {
      :no_copy
    } else if failures.final_obstacle(partition, preferred) is some(obstacle) {
      :kept_failing(obstacle)
    } else if limits.quota(preferred).is_drained {
      :drained
    } else if counts[preferred] >= limits.of(preferred) {
      :no_room
    } else {
      :kept_failing(failures.last_obstacle(Link { from: leader, to: preferred }))
    }

    prove not preferences.call_for(layout, leaders, limits, failures, Handover {
      partition,
      from: leader,
      to: preferred,
    })

    prove Unmet { partition, preferred, reason }.is_true(layout, leaders, limits, failures)
    found.push(Unmet { partition, preferred, reason })
  }

  found
}
