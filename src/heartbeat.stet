// What a node does at each heartbeat. mesh.stet defines the terms of its claims.
part of node

import ./roster_terms

// Brings the scores up to date, and then mends each topic's mesh.
pub fn Node.heartbeat(edit self, now: Duration) -> Upkeep {
  // Nobody is invited with a negative score, or during a waiting period.
  claim every invitation in result.invitations {
    @neighbors.get(invitation.peer) is some(invited) and not invited.reputation.is_negative()
  }

  claim every invitation in result.invitations {
    (old @neighbors).get(invitation.peer) is some(invited)
      and has_waited(invited, invitation.topic, now)
  }

  // Every record ages by just one heartbeat, whether its neighbor is here or away.
  claim every peer, before in old @neighbors {
    @neighbors.get(peer) is some(after) and ages_once(before, after, now, @tuning)
  }

  // Each mesh keeps its places for dialed neighbors, gets the best scores and no negative one, and
  // has the right size.
  claim every topic in @topics { is_mended(old @neighbors, @neighbors, topic, now, @tuning) }

  // Nobody joins a mesh without an invitation, and each of those gives the neighbor's real score.
  claim every topic in @topics {
    lists_joiners(result.invitations, old @neighbors, @neighbors, topic)
  }

  claim every one in result.invitations {
    one.score.units == exact_score(@neighbors[one.peer].reputation)
  }

  // A topic that the node doesn't subscribe to is left alone.
  claim every topic: Topic {
    @topics.has(topic) or keeps_mesh(old @neighbors, @neighbors, topic)
  }

  // No partner is dropped without a dismissal, and every dismissal tells the truth.
  claim every topic in @topics {
    lists_leavers(result.dismissals, old @neighbors, @neighbors, topic)
  }

  claim every one in result.dismissals { is_truthful(one, @neighbors, now, @tuning) }
  claim every one in result.dismissals {
    if one.reason == :surplus {
      was_overcrowded(result.dismissals, @neighbors, one.topic, @tuning)
    }
  }

  // A former partner with a negative score is dismissed too, so leaving gains it nothing.
  claim every topic in @topics { has_no_verdict_due(@neighbors, topic, now) }
  claim every topic in @topics {
    lets_none_off(result.dismissals, old @neighbors, @neighbors, topic, now)
  }

  claim every one in result.dismissals { was_judged(one, old @neighbors) }

  for _, edit neighbor in @neighbors { neighbor.age(now, @tuning) }

  spec aged = @neighbors
  prove every peer, before in old @neighbors {
    aged.get(peer) is some(after)
      and identical(after.waits_until, before.waits_until)
      and identical(after.partner_since, before.partner_since)
      and identical(after.connection, before.connection)
      and ages_judging(before, after, now)
  }

  var upkeep = Upkeep {}
  topics = @topics.keys()
  for index, topic in topics {
    invariant changes_only_meshes(aged, @neighbors)
    invariant every invitation in upkeep.invitations { was_fair(invitation, aged, now) }
    invariant every i in index..topics.size { keeps_mesh(old @neighbors, @neighbors, topics[i]) }
    invariant every i in 0..index {
      is_mended(old @neighbors, @neighbors, topics[i], now, @tuning)
    }

    invariant every i in 0..index {
      lists_leavers(upkeep.dismissals, old @neighbors, @neighbors, topics[i])
    }

    invariant every one in upkeep.dismissals {
      every i in index..topics.size { one.topic != topics[i] }
    }

    invariant every one in upkeep.dismissals { is_truthful(one, @neighbors, now, @tuning) }
    invariant every one in upkeep.dismissals {
      if one.reason == :surplus {
        was_overcrowded(upkeep.dismissals, @neighbors, one.topic, @tuning)
      }
    }

    invariant every i in 0..index {
      lists_joiners(upkeep.invitations, old @neighbors, @neighbors, topics[i])
    }

    invariant every other: Topic {
      @topics.has(other) or keeps_mesh(old @neighbors, @neighbors, other)
    }

    invariant every i in index..topics.size { keeps_judging(aged, @neighbors, topics[i]) }
    invariant every i in 0..index { has_no_verdict_due(@neighbors, topics[i], now) }
    invariant every i in 0..index {
      lets_none_off(upkeep.dismissals, aged, @neighbors, topics[i], now)
    }

    invariant every one in upkeep.dismissals { was_judged(one, old @neighbors) }

    spec before = @neighbors
    changes = @mend(topic, now)
    proof mending.mended_from(old @neighbors, before, @neighbors, topic, now, @tuning)
    prove every i in 0..index {
      is_mended(old @neighbors, @neighbors, topics[i], now, @tuning)
    } by {
      mending.stays_mended(old @neighbors, before, @neighbors, topics[i], now, @tuning)
    }

    upkeep.invitations.extend(changes.invitations)
    upkeep.dismissals.extend(changes.dismissals)
  }

  upkeep
}

fn Node.mend(edit self, topic: Topic, now: Duration) -> Upkeep {
  proved require @topics.has(topic)
  claim changes_only_meshes(old @neighbors, @neighbors)
  claim keeps_other_meshes(old @neighbors, @neighbors, topic)
  claim every invitation in result.invitations { was_fair(invitation, old @neighbors, now) }
  claim is_mended(old @neighbors, @neighbors, topic, now, @tuning)
  claim lists_joiners(result.invitations, old @neighbors, @neighbors, topic)
  claim lists_leavers(result.dismissals, old @neighbors, @neighbors, topic)
  claim every one in result.dismissals {
    one.topic == topic and is_truthful(one, @neighbors, now, @tuning)
  }

  claim every one in result.dismissals {
    if one.reason == :surplus {
      was_overcrowded(result.dismissals, @neighbors, topic, @tuning)
    }
  }

  claim every _, one in @neighbors { not (one.is_judged(topic) and one.reputation.is_negative()) }
  claim lets_none_off(result.dismissals, old @neighbors, @neighbors, topic, now)
  claim every one in result.dismissals { was_judged(one, old @neighbors) }

  culprits = @dismiss_negative(topic, now)
  spec culled = @neighbors
  invitations = @fill(topic, now)
  spec filled = @neighbors
  prove changes_only_meshes(old @neighbors, @neighbors)
  spares = @trim(topic, now)
  prove changes_only_meshes(old @neighbors, @neighbors)
  proof mending.mended_in_steps(old @neighbors, culled, filled, @neighbors, topic, now, @tuning)
  prove culprits.count(one => one.topic == topic and one.reason == :surplus) == 0
  proof mending.judged_in_steps(
    old @neighbors,
    culled,
    filled,
    @neighbors,
    culprits,
    spares,
    topic,
    now,
  )
  Upkeep { invitations, dismissals: culprits + spares }
}

fn Node.dismiss_negative(edit self, topic: Topic, now: Duration) -> List<Dismissal> {
  proved require @topics.has(topic)
  claim changes_only_meshes(old @neighbors, @neighbors)
  claim keeps_other_meshes(old @neighbors, @neighbors, topic)
  claim is_culled(old @neighbors, @neighbors, topic)
  claim lists_leavers(result, old @neighbors, @neighbors, topic)
  claim every one in result {
    one.topic == topic and one.reason != :surplus and is_truthful(one, @neighbors, now, @tuning)
  }

  claim lets_none_off(result, old @neighbors, @neighbors, topic, now)
  claim every one in result { was_judged(one, old @neighbors) }

  var dismissals = List<Dismissal>()
  culprits = @culprits(topic)
  for index, culprit in culprits {
    invariant changes_only_meshes(old @neighbors, @neighbors)
    invariant every peer, before in old @neighbors {
      (before.is_judged(topic) and before.reputation.is_negative())
        or identical(@neighbors[peer], before)
    }

    // Those that have been dismissed are judged no longer, and the rest still are.
    invariant every i in 0..index { not @neighbors[culprits[i]].is_judged(topic) }
    invariant every i in index..culprits.size { @neighbors[culprits[i]].is_judged(topic) }

    reason = misconduct(@neighbors[culprit].reputation) else panic("a culprit's score is negative")
    dismissals.push(@dismiss(culprit, topic, reason, now))
  }

  dismissals
}

// Returns the partners with negative scores, and such former partners as are still judged.
fn Node.culprits(self, topic: Topic) -> List<Peer> {
  proved require @topics.has(topic)
  claim every peer in result {
    @neighbors.get(peer) is some(known)
      and known.is_judged(topic)
      and known.reputation.is_negative()
  }

  claim every peer, known in @neighbors {
    if known.is_judged(topic) and known.reputation.is_negative() { result.has(peer) }
  }

  claim result.all_distinct(peer => peer)

  @pick_subscribers(topic, (peer, neighbor) => {
    is_culprit = neighbor.reputation.is_negative() and neighbor.is_judged(topic)
    if is_culprit { peer } else { none }
  })
}

// Names the larger penalty behind a negative score.
fn misconduct(reputation: Reputation) -> Reason? {
  claim (result is not none) == reputation.is_negative()
  claim is_true_reason(result else :surplus, reputation)

  // Nobody is accused of something that it didn't do.
  claim if result == :invalid_messages { reputation.invalid > 0 }
  claim if result == :missed_duties { reputation.missed > 0 }

  if not reputation.is_negative() { return none }
  if reputation.invalid >= reputation.missed { :invalid_messages } else { :missed_duties }
}

// An invited neighbor is a partner at once, and stays one unless it refuses.
fn Node.fill(edit self, topic: Topic, now: Duration) -> List<Invitation> {
  proved require @topics.has(topic)
  claim changes_only_meshes(old @neighbors, @neighbors)
  claim keeps_other_meshes(old @neighbors, @neighbors, topic)
  claim every invitation in result { was_fair(invitation, old @neighbors, now) }
  claim is_filled(old @neighbors, @neighbors, topic, now, @tuning)
  claim lists_joiners(result, old @neighbors, @neighbors, topic)
  claim keeps_judging(old @neighbors, @neighbors, topic)

  candidates = @candidates(topic, now)
  if candidates.is_empty() { return [] }

  partners = @partners_as_candidates(topic)
  places = max(@tuning.mesh_size - partners.size, 0)
  reserved = max(@tuning.mesh_own - count_dialed(partners), 0)
  selection = select(candidates, places, reserved, edit @rng)

  var invitations = List<Invitation>()
  for index, chosen in selection.chosen {
    invariant changes_only_meshes(old @neighbors, @neighbors)
    invariant keeps_other_meshes(old @neighbors, @neighbors, topic)
    invariant every invitation in invitations { was_fair(invitation, old @neighbors, now) }
    invariant every peer, before in old @neighbors {
      @neighbors[peer].is_partner(topic)
        == (before.is_partner(topic) or any i in 0..index { selection.chosen[i].peer == peer })
    }

    invariant every i in index..selection.chosen.size {
      identical(@neighbors[selection.chosen[i].peer], (old @neighbors)[selection.chosen[i].peer])
    }

    invariant own_count(@neighbors, topic)
      == own_count(old @neighbors, topic) + selection.chosen[..index].count(one => one.is_dialed)

    invariant partner_count(@neighbors, topic) == partner_count(old @neighbors, topic) + index
    invariant lists_joiners(invitations, old @neighbors, @neighbors, topic)
    invariant every peer, before in old @neighbors {
      identical(@neighbors[peer], before)
        or (is_available(before, topic, now)
          and not before.reputation.is_negative()
          and @neighbors[peer].is_partner(topic))
    }

    @admit(chosen.peer, topic, now)
    invitations.push(Invitation { peer: chosen.peer, topic, score: chosen.score })
  }

  prove every winner in selection.chosen {
    every loser in selection.passed_over {
      winner.score >= loser.score
        or (winner.is_dialed
          and not loser.is_dialed
          and own_count(@neighbors, topic) <= @tuning.mesh_own)
    }
  }

  prove every peer, after in @neighbors {
    if is_left_out((old @neighbors)[peer], after, topic, now) {
      any one in selection.passed_over { one.peer == peer and describes(one, after) }
    }
  }

  prove every peer, after in @neighbors {
    if after.is_partner(topic) and not (old @neighbors)[peer].is_partner(topic) {
      any one in selection.chosen { one.peer == peer and describes(one, after) }
    }
  }

  invitations
}

fn Node.admit(edit self, peer: Peer, topic: Topic, now: Duration) {
  proved require @neighbors.get(peer) is some(known)
    and is_in_good_standing(known, topic, now)
    and not known.is_partner(topic)
    and known.shares(topic)
  claim changes_only_meshes(old @neighbors, @neighbors)
  claim keeps_other_meshes(old @neighbors, @neighbors, topic)
  claim @neighbors[peer].is_partner(topic)
  claim changes_only_record(old @neighbors, @neighbors, peer)

  claim partner_count(@neighbors, topic) == partner_count(old @neighbors, topic) + 1
  claim own_count(@neighbors, topic)
    == own_count(old @neighbors, topic) + Int((old @neighbors)[peer].is_dialed())

  @neighbors[peer].admit(topic, now)
  @meshes.add(topic, position_of(@neighbors, peer))
}

// Returns the neighbors that could be invited.
fn Node.candidates(self, topic: Topic, now: Duration) -> List<Candidate> {
  proved require @topics.has(topic)
  claim every one in result {
    @neighbors.get(one.peer) is some(known)
      and is_available(known, topic, now)
      and not known.reputation.is_negative()
      and describes(one, known)
  }

  claim every peer, known in @neighbors {
    if is_available(known, topic, now) and not known.reputation.is_negative() {
      any one in result { one.peer == peer }
    }
  }

  claim result.all_distinct(one => one.peer)

  @pick_subscribers(topic, (peer, neighbor) => {
    is_eligible = not neighbor.is_partner(topic) and neighbor.refusal(topic, now) is none
    if is_eligible { as_candidate(peer, neighbor) } else { none }
  })
}

fn Node.trim(edit self, topic: Topic, now: Duration) -> List<Dismissal> {
  proved require has_no_negative_partner(@neighbors, topic)
  claim changes_only_meshes(old @neighbors, @neighbors)
  claim keeps_other_meshes(old @neighbors, @neighbors, topic)
  claim is_trimmed(old @neighbors, @neighbors, topic, @tuning)
  claim lists_leavers(result, old @neighbors, @neighbors, topic)
  claim every one in result {
    one.topic == topic and one.reason == :surplus and is_truthful(one, @neighbors, now, @tuning)
  }

  claim result.is_empty() or partner_count(@neighbors, topic) + result.size > @tuning.mesh_max
  claim every peer, before in old @neighbors {
    (before.is_partner(topic) and not @neighbors[peer].is_partner(topic))
      or identical(@neighbors[peer], before)
  }

  if @count_partners(topic) <= @tuning.mesh_max { return [] }

  partners = @partners_as_candidates(topic)
  spec crowd = partners
  selection = select(partners, @tuning.mesh_size, @tuning.mesh_own, edit @rng)
  var dismissals = List<Dismissal>()
  for index, spare in selection.passed_over {
    invariant changes_only_meshes(old @neighbors, @neighbors)
    invariant every one in dismissals {
      one.topic == topic and one.reason == :surplus and is_truthful(one, @neighbors, now, @tuning)
    }

    invariant every peer, before in old @neighbors {
      @neighbors[peer].is_partner(topic)
        == (before.is_partner(topic)
          and not any i in 0..index { selection.passed_over[i].peer == peer })
    }

    invariant own_count(@neighbors, topic)
      == own_count(old @neighbors, topic)
        - selection.passed_over[..index].count(one => one.is_dialed)

    invariant partner_count(@neighbors, topic) == partner_count(old @neighbors, topic) - index

    prove @neighbors[spare.peer].is_partner(topic)
      and @neighbors[spare.peer].is_dialed() == spare.is_dialed
    dismissals.push(@dismiss(spare.peer, topic, :surplus, now))
  }

  prove every peer, after in @neighbors {
    if (old @neighbors)[peer].is_partner(topic) and not after.is_partner(topic) {
      any one in selection.passed_over { one.peer == peer and describes(one, after) }
    }
  }

  proof partners_were_chosen(old @neighbors, @neighbors, topic, crowd, selection)

  dismissals
}

// Unlike a refusal or a rejection, a dismissal also ends the judging of a former partner.
fn Node.dismiss(edit self, peer: Peer, topic: Topic, reason: Reason, now: Duration) -> Dismissal {
  proved require @neighbors.get(peer) is some(known)
    and known.is_judged(topic)
    and is_true_reason(reason, known.reputation)
  claim changes_only_meshes(old @neighbors, @neighbors)
  claim keeps_other_meshes(old @neighbors, @neighbors, topic)
  claim result.peer == peer and result.topic == topic and result.reason == reason
  claim is_truthful(result, @neighbors, now, @tuning)
  claim changes_only_record(old @neighbors, @neighbors, peer)
  claim leaves_mesh(old @neighbors, @neighbors, peer, topic)

  @keep_out(peer, topic, now)
  @stop_judging(peer, topic)

  neighbor = @neighbors[peer]
  waits_until = neighbor.waits_until[topic]
  Dismissal { peer, topic, reason, reputation: neighbor.reputation, waits_until }
}

fn Node.stop_judging(edit self, peer: Peer, topic: Topic) {
  claim not @neighbors[peer].judged_until.has(topic)
  claim changes_only_record(old @neighbors, @neighbors, peer)
  claim changes_only_meshes(old @neighbors, @neighbors)
  claim keeps_mesh(old @neighbors, @neighbors, topic)
  claim keeps_other_meshes(old @neighbors, @neighbors, topic)

  @neighbors[peer].stop_judging(topic)
}

spec fn was_fair(invitation: Invitation, neighbors: Neighbors, now: Duration) -> Bool {
  neighbors.get(invitation.peer) is some(invited)
    and is_in_good_standing(invited, invitation.topic, now)
    and invitation.score.units == exact_score(invited.reputation)
}

// Whoever is still a partner after those who were passed over have gone was chosen.
proof fn partners_were_chosen(
  earlier: Neighbors,
  later: Neighbors,
  topic: Topic,
  crowd: [Candidate],
  selection: Selection,
) {
  require changes_only_meshes(earlier, later)
  require every one in crowd {
    earlier.get(one.peer) is some(known) and describes(one, known)
  }

  require every peer, known in earlier {
    if known.is_partner(topic) {
      any one in crowd { one.peer == peer }
    }
  }

  require every one in crowd { selection.chosen.has(one) or selection.passed_over.has(one) }
  require every peer, before in earlier {
    later[peer].is_partner(topic)
      == (before.is_partner(topic)
        and not any i in 0..selection.passed_over.size { selection.passed_over[i].peer == peer })
  }

  claim every peer, after in later {
    if after.is_partner(topic) {
      any one in selection.chosen { one.peer == peer and describes(one, after) }
    }
  }
}
