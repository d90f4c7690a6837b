// The terms that the network's claims use. None of this runs. `earlier` and `later` are the hosts
// before and after a change.
part of network

spec fn are_online(hosts: [Host], a: Peer, b: Peer) -> Bool {
  hosts.get(Int(a)) is some(one)
    and one.is_online
    and hosts.get(Int(b)) is some(other)
    and other.is_online
}

spec fn is_trusted(hosts: [Host], judge: Peer, peer: Peer) -> Bool {
  hosts.get(Int(judge)) is some(host)
    and host.node.neighbors.get(peer) is some(known)
    and exact_score(known.reputation) >= 0
}

spec fn is_noted(journal: [Entry], at: Duration, dismisser: Peer, dismissal: Dismissal) -> Bool {
  any entry in journal {
    entry.at == at and entry.node == dismisser and entry.decision == :dismissed(dismissal)
  }
}

// Each node has the same scores and waits for the neighbors that it knew, and no new duties for
// them. It has all of those that are overdue, and unless it's among the leavers, all of those for
// copies that have left.
spec fn remembers_all(earlier: [Host], later: [Host], now: Duration, leavers: [Peer]) -> Bool {
  later.size == earlier.size and every number, host in earlier {
    later[number].node.tuning == host.node.tuning and every peer, before in host.node.neighbors {
      later[number].node.neighbors.get(peer) is some(after)
        and after.reputation == before.reputation
        and keeps_waits(before, after)
        and every id, deadline in after.duties { before.duties.get(id) == deadline }
        and every id, deadline in before.duties {
          if has_left(deadline, now, host.node.tuning)
              and (deadline < now or not leavers.has(Peer(number))) {
            after.duties.get(id) == deadline
          }
        }
    }
  }
}

// Each node has the same scores and waits for the neighbors that it knew, and all overdue duties.
spec fn keeps_records(earlier: [Host], later: [Host], now: Duration) -> Bool {
  later.size == earlier.size and every number, host in earlier {
    every peer, before in host.node.neighbors {
      later[number].node.neighbors.get(peer) is some(after)
        and after.reputation == before.reputation
        and keeps_waits(before, after)
        and every id, deadline in before.duties {
          deadline >= now or after.duties.get(id) == deadline
        }
    }
  }
}

proof fn still_remembers(start: [Host], middle: [Host], end: [Host], now: Duration) {
  require remembers_all(start, middle, now, []), remembers_all(middle, end, now, [])
  claim remembers_all(start, end, now, [])
}

spec fn has_forgiven_all(hosts: [Host], judge: Peer, now: Duration) -> Bool {
  hosts.get(Int(judge)) is some(host)
    and every _, known in host.node.neighbors { owes_only_overdue(known, now) }
}

// The judge has no link to the peer, has it in no mesh, and is owed only overdue duties by it.
spec fn has_parted(hosts: [Host], judge: Peer, peer: Peer, now: Duration) -> Bool {
  hosts.get(Int(judge)) is some(host)
    and host.node.neighbors.get(peer) is some(known)
    and known.connection is none
    and known.partner_since.is_empty()
    and owes_only_overdue(known, now)
}

spec fn changes_only_link(earlier: [Host], later: [Host], a: Peer, b: Peer) -> Bool {
  later.size == earlier.size and every number, host in earlier {
    later[number].is_online == host.is_online and every peer, before in host.node.neighbors {
      later[number].node.neighbors.get(peer) is some(after)
        and (is_same_link(a, b, Peer(number), peer) or identical(after, before))
    }
  }
}
