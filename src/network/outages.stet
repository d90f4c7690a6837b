// How links go down and come up. A node disconnects and reconnects, and a link is cut and restored.
// Either can take a link down, and it's only up while neither does.
part of network

fn Network.is_up(self, a: Peer, b: Peer) -> Bool {
  // The claims about a cut call this, so they would share any slip in it.
  claim result == (are_online(@hosts, a, b) and not @cuts.has(a, b))

  @host(a).is_online and @host(b).is_online and not @cuts.has(a, b)
}

// A link that's down has no session. It has a new one each time that it comes up, so a packet is
// lost even if the link is soon back.
fn Network.session(self, a: Peer, b: Peer) -> Int? {
  if not @is_up(a, b) { return none }
  @host(a).disconnections + @host(b).disconnections + @cuts.count(a, b)
}

// The node goes offline. It forgives its neighbors, but they don't forgive it.
fn Network.disconnect(edit self, peer: Peer) {
  claim keeps_records(old @hosts, @hosts, @now, [peer])
  claim has_forgiven_all(@hosts, peer, @now)
  claim every other: Peer {
    if has_forgiven_all(old @hosts, other, @now) { has_forgiven_all(@hosts, other, @now) }
  }

  edit host = @host(peer)
  host.is_online = false
  host.disconnections += 1
  host.held.clear()
  for other in host.links.keys() {
    invariant keeps_records(old @hosts, @hosts, @now, [])

    spec before = @hosts
    @take_down(peer, other)
    proof still_keeps_records(old @hosts, before, @hosts, @now, [])
  }

  spec down = @hosts
  @host(peer).node.forgive_all(@now)
  proof still_keeps_records(old @hosts, down, @hosts, @now, [peer])
}

fn Network.reconnect(edit self, peer: Peer) {
  claim keeps_records(old @hosts, @hosts, @now, [])

  @host(peer).is_online = true
  for other in @host(peer).links.keys() {
    invariant keeps_records(old @hosts, @hosts, @now, [])

    @bring_up(peer, other)
  }
}

fn Network.cut_links(edit self, peer: Peer, far_ends: Set<Peer>) {
  claim keeps_records(old @hosts, @hosts, @now, [peer] + far_ends.keys())

  for other in @host(peer).linked_among(far_ends) {
    invariant keeps_records(old @hosts, @hosts, @now, [peer] + far_ends.keys())

    spec before = @hosts
    @cut(peer, other)
    proof still_keeps_records(old @hosts, before, @hosts, @now, [peer] + far_ends.keys())
  }
}

// Neither end is to blame for what a cut loses, so each forgives the other. If the link is down
// already, nothing is lost, and what an end owed when it disconnected still stands.
fn Network.cut(edit self, a: Peer, b: Peer) {
  claim @cuts.has(a, b) and @cuts.has(b, a)
  claim keeps_records(old @hosts, @hosts, @now, [a, b])
  claim if (old self).is_up(a, b) {
    is_known_down(@hosts, a, b)
      and has_forgiven(@hosts, a, b, @now)
      and has_forgiven(@hosts, b, a, @now)
  } else {
    identical(@hosts, old @hosts)
  }

  // Every node keeps its other links, and all that it knows of the neighbors there.
  claim changes_only_link(old @hosts, @hosts, a, b)

  if @is_up(a, b) {
    @take_down(a, b)
    spec down = @hosts
    @forgive(a, b)
    spec halfway = @hosts
    @forgive(b, a)
    proof still_keeps_records(old @hosts, down, halfway, @now, [a, b])
    proof still_keeps_records(old @hosts, halfway, @hosts, @now, [a, b])
  }

  @cuts.add(a, b)
}

fn Network.forgive(edit self, judge: Peer, peer: Peer) {
  claim has_forgiven(@hosts, judge, peer, @now)
  claim keeps_records(old @hosts, @hosts, @now, [judge])
  claim changes_only_link(old @hosts, @hosts, judge, peer)

  // It undoes nothing that a cut has done so far.
  claim if is_known_down(old @hosts, judge, peer) { is_known_down(@hosts, judge, peer) }
  claim if has_forgiven(old @hosts, peer, judge, @now) { has_forgiven(@hosts, peer, judge, @now) }

  @host(judge).node.forgive(peer, @now)
}

fn Network.restore_links(edit self, peer: Peer, far_ends: Set<Peer>) {
  claim keeps_records(old @hosts, @hosts, @now, [])

  for other in @host(peer).linked_among(far_ends) {
    invariant keeps_records(old @hosts, @hosts, @now, [])

    @cuts.remove(peer, other)
    @bring_up(peer, other)
  }
}

// Goes through the smaller of the two, so that neither a hub nor a long list makes a step slow.
fn Host.linked_among(self, peers: Set<Peer>) -> List<Peer> {
  claim every peer: Peer { result.has(peer) == (peers.has(peer) and @links.has(peer)) }

  if peers.size < @links.size { return peers.keys().filter(peer => @links.has(peer)) }
  @links.keys().filter(peer => peers.has(peer))
}

// Tells both ends that their link is down.
fn Network.take_down(edit self, a: Peer, b: Peer) {
  claim keeps_records(old @hosts, @hosts, @now, [])
  claim is_known_down(@hosts, a, b)
  claim changes_only_link(old @hosts, @hosts, a, b)

  @host(a).node.lose_link(b, @now)
  spec halfway = @hosts
  prove keeps_records(old @hosts, halfway, @now, [])
  @host(b).node.lose_link(a, @now)
  proof still_keeps_records(old @hosts, halfway, @hosts, @now, [])
}

// Tells both ends that their link is up, if it is and they don't know that already.
fn Network.bring_up(edit self, a: Peer, b: Peer) {
  claim keeps_records(old @hosts, @hosts, @now, [])

  if @is_up(a, b) and @host(a).node.neighbors[b].connection is none {
    @introduce(a, b)
    @introduce(b, a)
  }
}

// Tells one end of a link that it's up.
fn Network.introduce(edit self, peer: Peer, other: Peer) {
  is_dialed = @host(peer).links[other].is_dialed
  connection = Connection { is_dialed, topics: @host(other).node.topics }
  @host(peer).node.gain_link(other, connection)
}
