// Turns a script's `link` lines into the links of each node.
import random
import ./ids { Peer }
import ./script { Script, Wiring }

// One end of a link. The latency is the same in both directions.
pub data Link { is_dialed: Bool, latency: Duration }

pub data Layout {
  links: List<Map<Peer, Link>>,  // each node's, by the peer at the other end
  idle_lines: List<Int>,         // the `link` lines that made no link, in order
}

// Two nodes have at most one link, and it's the first that the script gives them.
pub fn wire(script: Script, edit rng: random.Rng) -> Layout {
  var links = List.filled(script.nodes.size, Map<Peer, Link>()), idle_lines = List<Int>()
  for wiring in script.wirings {
    var is_idle = true
    for dialer in wiring.dialers {
      for target in new_targets(wiring, dialer, links[Int(dialer)], edit rng) {
        latency = rng.between(wiring.latency.0.micros(), wiring.latency.1.micros()) * 1us
        links[Int(dialer)][target] = Link { is_dialed: true, latency }
        links[Int(target)][dialer] = Link { is_dialed: false, latency }
        is_idle = false
      }
    }

    if is_idle { idle_lines.push(wiring.line) }
  }

  Layout { links, idle_lines }
}

fn new_targets(
  wiring: Wiring,
  dialer: Peer,
  linked: Map<Peer, Link>,
  edit rng: random.Rng,
) -> List<Peer> {
  wanted = min(wiring.pick else wiring.targets.size, wiring.targets.size)

  // Drawing spares for the dialer and its links saves a pass over every target for every dialer.
  drawn = if wiring.pick is none {
    copy wiring.targets
  } else {
    rng.sample(wiring.targets, wanted + linked.size + 1)
  }

  var targets = drawn.filter(target => target != dialer and not linked.has(target))
  targets.truncate(wanted)
  targets
}
