// What the nodes send each other. Any packet may be lost, late or overtaken.
import ./layout { BrokerId, PartitionId }
import ./replica { Append, Order, Status, WriteId }

pub type Node = controller | broker(BrokerId) | client

pub type Message =
  | write(WriteId)         // From a client to a leader.
  | acknowledged(WriteId)  // Its answer.
  | refused(WriteId)       // The answer of a broker that's paused, or doesn't lead.
  | append(Append)         // From a leader to a follower.
  | holds(Size)            // Its answer: the size of the follower's log.
  | order(Order)           // From the controller to a leader.
  | status(Status)         // Its answer, which is sent again when a handover ends.

pub data Packet { from: Node, to: Node, partition: PartitionId, message: Message }
