// The terms that the network's claims use. None of this runs. `earlier` and `later` are the hosts
// before and after a change.
part of network

spec fn are_online(hosts: [Host], a: Peer, b: Peer) -> Bool {
  hosts.get(Int(a)) is some(one)
    and one.is_online
    and hosts.get(Int(b)) is some(other)
    and other.is_online
}

spec fn is_trusted(hosts: [Host], judge: Peer, peer: Peer) -> Bool {
  hosts.get(Int(judge)) is some(host)
    and host.node.neighbors.get(peer) is some(known)
    and exact_score(known.reputation) >= 0
}

spec fn is_noted(journal: [Entry], at: Duration, dismisser: Peer, dismissal: Dismissal) -> Bool {
  any entry in journal {
    entry.at == at and entry.node == dismisser and entry.decision == :dismissed(dismissal)
  }
}

// Each node has the same scores for the neighbors that it knew, no shorter waits and no new duties.
// It keeps each duty whose copy or request has left, though a forgiver need only keep the overdue
// ones.
spec fn keeps_records(earlier: [Host], later: [Host], now: Duration, forgivers: [Peer]) -> Bool {
  later.size == earlier.size and every number, host in earlier {
    later[number].node.tuning == host.node.tuning and every peer, before in host.node.neighbors {
      later[number].node.neighbors.get(peer) is some(after)
        and after.reputation == before.reputation
        and keeps_waits(before, after)
        and every id, deadline in after.duties { before.duties.get(id) == deadline }
        and every id, deadline in before.duties {
          if deadline < now
              or (has_left(deadline, now, host.node.tuning) and not forgivers.has(Peer(number))) {
            after.duties.get(id) == deadline
          }
        }
    }
  }
}

proof fn still_keeps_records(
  start: [Host],
  middle: [Host],
  end: [Host],
  now: Duration,
  forgivers: [Peer],
) {
  require keeps_records(start, middle, now, forgivers), keeps_records(middle, end, now, forgivers)
  claim keeps_records(start, end, now, forgivers)
}

spec fn has_forgiven_all(hosts: [Host], judge: Peer, now: Duration) -> Bool {
  hosts.get(Int(judge)) is some(host)
    and every _, known in host.node.neighbors { owes_only_overdue(known, now) }
}

spec fn has_forgiven(hosts: [Host], judge: Peer, peer: Peer, now: Duration) -> Bool {
  hosts.get(Int(judge)) is some(host)
    and host.node.neighbors.get(peer) is some(known)
    and owes_only_overdue(known, now)
}

spec fn is_known_down(hosts: [Host], a: Peer, b: Peer) -> Bool {
  has_lost_link(hosts, a, b) and has_lost_link(hosts, b, a)
}

// The judge has the peer's link as down, and has the peer in no mesh.
spec fn has_lost_link(hosts: [Host], judge: Peer, peer: Peer) -> Bool {
  hosts.get(Int(judge)) is some(host)
    and host.node.neighbors.get(peer) is some(known)
    and known.connection is none
    and known.partner_since.is_empty()
}

spec fn changes_only_link(earlier: [Host], later: [Host], a: Peer, b: Peer) -> Bool {
  later.size == earlier.size and every number, host in earlier {
    later[number].is_online == host.is_online and every peer, before in host.node.neighbors {
      later[number].node.neighbors.get(peer) is some(after)
        and (is_same_link(a, b, Peer(number), peer) or identical(after, before))
    }
  }
}
