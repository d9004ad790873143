// The controller and the brokers together. Each method is one step of one node, and a run changes
// them in no other way.
import ./broker { Broker, Timer }
import ./controller { Controller }
import ./layout { BrokerId, Layout }
import ./packets { Packet }

pub type Cluster { pub readonly controller: Controller, pub readonly brokers: List<Broker> }

pub fn Cluster.new(layout: read Layout, limit: Size) -> Cluster {
  Cluster { controller: Controller(layout, limit), brokers: broker.start_all(layout) }
}

pub fn Cluster.deliver_to_broker(edit self, id: BrokerId, packet: Packet) -> List<broker.Action> {
  @brokers[id].receive(packet)
}

pub fn Cluster.wake_broker(edit self, id: BrokerId, timer: Timer) -> List<broker.Action> {
  @brokers[id].wake(timer)
}

pub fn Cluster.restart_broker(edit self, id: BrokerId) -> List<broker.Action> {
  @brokers[id].restart()
}

pub fn Cluster.deliver_to_controller(
  edit self,
  packet: Packet,
  now: Duration,
) -> List<controller.Action> {
  @controller.receive(packet, now)
}

pub fn Cluster.tick_controller(edit self, now: Duration) -> List<controller.Action> {
  @controller.tick(now)
}

pub fn Cluster.restart_controller(edit self, now: Duration) { @controller.restart(now) }
