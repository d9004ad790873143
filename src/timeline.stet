// A run's events, a line for each.
import ./chains { Handover }
import ./layout { Layout }
import ./packets { Node }
import ./report { describe, in_ms }
import ./simulation { Entry, Event }

pub fn line(layout: Layout, entry: Entry) -> Text {
  "{in_ms(entry.at).pad_start(10)}  {event_text(layout, entry.event)}"
}

fn event_text(layout: Layout, event: Event) -> Text {
  match event {
    :controller(:planned(chain)) => "plan: {chain_text(layout, chain)}"
    :controller(:began(handover)) => "{handover_text(layout, handover)} begins"
    :controller(:completed(handover, term)) => {
      "{handover_text(layout, handover)} is complete, in term {term}"
    }
    :controller(:failed(handover, obstacle)) => {
      "{handover_text(layout, handover)} fails: {describe(obstacle)}"
    }
    :resumed(partition, broker, pause) => {
      name = layout.partitions[partition].name
      "{name}: {layout.brokers[broker]} takes writes, after a pause of {in_ms(pause)}"
    }
    :crashed(node) => "{node_name(layout, node)} crashes"
    :restarted(node) => "{node_name(layout, node)} is back"
  }
}

// From the broker that's relieved to the one that receives, though it runs the other way.
fn chain_text(layout: Layout, chain: [Handover]) -> Text {
  brokers = chain.reversed().map(handover => handover.from) + [chain[0].to]
  brokers.map(id => layout.brokers[id]).join(" -> ")
}

fn handover_text(layout: Layout, handover: Handover) -> Text {
  name = layout.partitions[handover.partition].name
  "{name}: {layout.brokers[handover.from]} -> {layout.brokers[handover.to]}"
}

fn node_name(layout: Layout, node: Node) -> Text {
  match node {
    :controller => "the controller"
    :broker(id) => layout.brokers[id]
    :client => "a client"
  }
}
