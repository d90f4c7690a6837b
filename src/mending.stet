// What each step of a heartbeat does to a mesh, and the lemmas that add those steps up to the
// promises in mesh.stet. None of this runs.
import ./ids { Peer, Topic }
import ./mesh {
  Neighbors, adds_no_spare, is_available, is_in_mesh, is_left_out, is_mended, keeps_own,
  leaves_no_gap, lets_none_off, lists_leavers, outranks, own_count, partner_count, prefers_best,
}
import ./neighbor { admits_fairly, keeps_account, keeps_waits }
import ./node { Dismissal }
import ./tuning { Tuning }

// The same neighbors have the same records, apart from fair admissions, removals, longer waits and
// judging that has ended.
pub spec fn changes_only_meshes(earlier: Neighbors, later: Neighbors) -> Bool {
  every peer, _ in later { earlier.has(peer) } and every peer, before in earlier {
    later.get(peer) is some(after)
      and identical(after.connection, before.connection)
      and keeps_account(before, after)
      and after.first_deliveries == before.first_deliveries
      and keeps_waits(before, after)
      and admits_fairly(before, after)
      and every topic, until in after.judged_until { before.judged_until.get(topic) == until }
  }
}

// The same neighbors have the same place in the topic's mesh, and the same wait for it.
pub spec fn keeps_mesh(earlier: Neighbors, later: Neighbors, topic: Topic) -> Bool {
  partner_count(later, topic) == partner_count(earlier, topic)
    and own_count(later, topic) == own_count(earlier, topic)
    and every peer, before in earlier {
      later.get(peer) is some(after)
        and identical(after.connection, before.connection)
        and after.is_partner(topic) == before.is_partner(topic)
        and after.waits_until.get(topic) == before.waits_until.get(topic)
    }
}

pub spec fn keeps_judging(earlier: Neighbors, later: Neighbors, topic: Topic) -> Bool {
  every peer, before in earlier {
    later.get(peer) is some(after)
      and after.judged_until.get(topic) == before.judged_until.get(topic)
  }
}

pub spec fn keeps_other_meshes(earlier: Neighbors, later: Neighbors, topic: Topic) -> Bool {
  every other: Topic {
    other == topic or (keeps_mesh(earlier, later, other) and keeps_judging(earlier, later, other))
  }
}

// The neighbor is out of the topic's mesh, and no longer counts there.
pub spec fn leaves_mesh(earlier: Neighbors, later: Neighbors, peer: Peer, topic: Topic) -> Bool {
  not is_in_mesh(later, peer, topic)
    and earlier.get(peer) is some(before)
    and partner_count(later, topic) == partner_count(earlier, topic) - Int(before.is_partner(topic))
    and own_count(later, topic)
      == own_count(earlier, topic) - Int(before.is_partner(topic) and before.is_dialed())
}

// The three steps of mending. First, the partners and former partners with negative scores go.
pub spec fn is_culled(earlier: Neighbors, later: Neighbors, topic: Topic) -> Bool {
  every peer, before in earlier {
    later.get(peer) is some(after)
      and if before.is_judged(topic) and before.reputation.is_negative() {
        not after.is_judged(topic)
      } else {
        identical(after, before)
      }
  }
}

// Then some of the available neighbors join.
pub spec fn is_filled(
  earlier: Neighbors,
  later: Neighbors,
  topic: Topic,
  now: Duration,
  tuning: Tuning,
) -> Bool {
  keeps_own(earlier, later, topic, now, tuning)
    and prefers_best(earlier, later, topic, now, tuning)
    and leaves_no_gap(earlier, later, topic, now, tuning)
    and adds_no_spare(earlier, later, topic, tuning)
    and every peer, before in earlier {
      later.get(peer) is some(after)
        and (identical(after, before)
          or (is_available(before, topic, now)
            and not before.reputation.is_negative()
            and after.is_partner(topic)))
    }
}

// Last, a mesh that's too large is cut back.
pub spec fn is_trimmed(earlier: Neighbors, later: Neighbors, topic: Topic, tuning: Tuning) -> Bool {
  size = partner_count(earlier, topic)
  own = own_count(earlier, topic)
  if size <= tuning.mesh_max { return identical(later, earlier) }

  min(size, tuning.mesh_size)
      <= partner_count(later, topic)
      <= min(size, max(tuning.mesh_size, tuning.mesh_own))
    and min(own, tuning.mesh_own) <= own_count(later, topic) <= own
    and every peer, after in later {
      earlier.get(peer) is some(before)
        and (before.is_partner(topic) or not after.is_partner(topic))
    }
    and every loser, lost in later {
      if earlier[loser].is_partner(topic) and not lost.is_partner(topic) {
        partner_count(later, topic) >= tuning.mesh_size
          and (own_count(later, topic) >= tuning.mesh_own or not lost.is_dialed())
          and every _, won in later {
            if won.is_partner(topic) { outranks(won, lost, own_count(later, topic), tuning) }
          }
      }
    }
}

pub proof fn mended_in_steps(
  start: Neighbors,
  culled: Neighbors,
  filled: Neighbors,
  end: Neighbors,
  topic: Topic,
  now: Duration,
  tuning: Tuning,
) {
  require changes_only_meshes(start, culled), is_culled(start, culled, topic)
  require changes_only_meshes(culled, filled), is_filled(culled, filled, topic, now, tuning)
  require changes_only_meshes(filled, end), is_trimmed(filled, end, topic, tuning)
  claim is_mended(start, end, topic, now, tuning)

  prove every peer, after in end {
    start.has(peer)
      and culled.has(peer)
      and filled.has(peer)
      and after.reputation == filled[peer].reputation
      and after.is_dialed() == filled[peer].is_dialed()
  }

  // Whoever is left out was either trimmed or not invited.
  prove every peer, after in end {
    if is_left_out(start[peer], after, topic, now) and not filled[peer].is_partner(topic) {
      is_left_out(culled[peer], filled[peer], topic, now)
        and not start[peer].is_partner(topic)
        and not culled[peer].is_partner(topic)
    }
  }

  prove every peer, after in end {
    if after.is_partner(topic) {
      filled[peer].is_partner(topic)
        and culled[peer].is_partner(topic) == start[peer].is_partner(topic)
    }
  }

  prove keeps_own(start, end, topic, now, tuning)
  prove every _, won in end {
    every loser, lost in end {
      if won.is_partner(topic) and filled[loser].is_partner(topic) and not lost.is_partner(topic) {
        outranks(won, lost, own_count(end, topic), tuning)
      }
    }
  }

  prove every winner, won in end {
    every loser, lost in end {
      if won.is_partner(topic)
          and not start[winner].is_partner(topic)
          and is_left_out(start[loser], lost, topic, now)
          and not filled[loser].is_partner(topic) {
        outranks(filled[winner], filled[loser], own_count(filled, topic), tuning)
      }
    }
  }

  prove prefers_best(start, end, topic, now, tuning)
  prove leaves_no_gap(start, end, topic, now, tuning)
  prove adds_no_spare(start, end, topic, tuning)
}

// Whoever is still judged after the first step has a good score, and stays judged unless it's
// trimmed.
pub proof fn judged_in_steps(
  start: Neighbors,
  culled: Neighbors,
  filled: Neighbors,
  end: Neighbors,
  culprits: [Dismissal],
  spares: [Dismissal],
  topic: Topic,
  now: Duration,
) {
  require changes_only_meshes(start, culled), is_culled(start, culled, topic)
  require lets_none_off(culprits, start, culled, topic, now)
  require changes_only_meshes(culled, filled), changes_only_meshes(filled, end)
  require every peer, before in culled {
    identical(filled[peer], before)
      or (filled[peer].is_partner(topic) and not before.reputation.is_negative())
  }

  require keeps_judging(culled, filled, topic)
  require every peer, before in filled {
    (before.is_partner(topic) and not end[peer].is_partner(topic)) or identical(end[peer], before)
  }

  require lists_leavers(spares, filled, end, topic)
  claim every _, one in end { not (one.is_judged(topic) and one.reputation.is_negative()) }
  claim lets_none_off(culprits + spares, start, end, topic, now)

  prove every peer, after in end {
    start.has(peer)
      and culled.has(peer)
      and filled.has(peer)
      and after.reputation == culled[peer].reputation
  }
}

// A mesh counts as mended from any start that had the same mesh, and stays mended while others
// change.
pub proof fn mended_from(
  start: Neighbors,
  earlier: Neighbors,
  later: Neighbors,
  topic: Topic,
  now: Duration,
  tuning: Tuning,
) {
  require is_mended(earlier, later, topic, now, tuning), keeps_mesh(start, earlier, topic)
  claim is_mended(start, later, topic, now, tuning)
}

pub proof fn stays_mended(
  earlier: Neighbors,
  later: Neighbors,
  end: Neighbors,
  topic: Topic,
  now: Duration,
  tuning: Tuning,
) {
  require is_mended(earlier, later, topic, now, tuning),
    keeps_mesh(later, end, topic),
    changes_only_meshes(later, end)
  claim is_mended(earlier, end, topic, now, tuning)
}
