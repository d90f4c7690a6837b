// Turns a script's `link` lines into the links of each node.
import random
import ./ids { Peer }
import ./script { Script, Wiring }

// One end of a link. The latency is the same in both directions.
pub data Link { is_dialed: Bool, latency: Duration }

// Returns each node's links, by the peer at the other end. Two nodes have at most one link, and
// it's the first that the script gives them. `warn` is given each `link` line that makes none.
pub fn wire(script: Script, edit rng: random.Rng, warn: fn(Int)) -> List<Map<Peer, Link>> {
  var links = List.filled(script.nodes.size, Map<Peer, Link>())
  for wiring in script.wirings {
    var is_idle = true
    for dialer in wiring.dialers {
      for target in new_targets(wiring, dialer, links[Int(dialer)], edit rng) {
        latency = rng.between(wiring.latency.0.micros(), wiring.latency.1.micros()) * 1us
        links[Int(dialer)][target] = Link { is_dialed: true, latency }
        links[Int(target)][dialer] = Link { is_dialed: false, latency }
        is_idle = false
      }
    }

    if is_idle { warn(wiring.line) }
  }

  links
}

fn new_targets(
  wiring: Wiring,
  dialer: Peer,
  linked: Map<Peer, Link>,
  edit rng: random.Rng,
) -> List<Peer> {
  wanted = min(wiring.pick else wiring.targets.size, wiring.targets.size)

  // Drawing spares for the dialer and its links saves a pass over every target for every dialer.
  drawn = if wiring.pick is none {
    copy wiring.targets
  } else {
    rng.sample(wiring.targets, wanted + linked.size + 1)
  }

  var targets = drawn.filter(target => target != dialer and not linked.has(target))
  targets.truncate(wanted)
  targets
}
