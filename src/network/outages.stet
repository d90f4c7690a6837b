// How links go down and come up. A node disconnects and reconnects, and a link is cut and restored.
// Either can take a link down, and it's only up while neither does.
part of network

fn Network.is_up(self, a: Peer, b: Peer) -> Bool {
  // The claims about a cut call this, so they would share any slip in it.
  claim result == (are_online(@hosts, a, b) and not @cuts.has(a, b))

  @host(a).is_online and @host(b).is_online and not @cuts.has(a, b)
}

// A link that's down has no session. It has a new one each time that it comes up, so a packet is
// lost even if the link is soon back.
fn Network.session(self, a: Peer, b: Peer) -> Int? {
  if not @is_up(a, b) { return none }
  @host(a).disconnections + @host(b).disconnections + @cuts.count(a, b)
}

fn Network.disconnect(edit self, peer: Peer) {
  claim remembers_all(old @hosts, @hosts, @now, [peer])
  claim has_forgiven_all(@hosts, peer, @now)
  claim every other: Peer {
    if has_forgiven_all(old @hosts, other, @now) { has_forgiven_all(@hosts, other, @now) }
  }

  edit host = @host(peer)
  host.is_online = false
  host.disconnections += 1
  host.held.clear()
  for other in host.links.keys() {
    invariant remembers_all(old @hosts, @hosts, @now, [])

    spec before = @hosts
    @take_down(peer, other)
    proof still_remembers(old @hosts, before, @hosts, @now)
  }

  @host(peer).node.forgive_all(@now)
}

fn Network.reconnect(edit self, peer: Peer) {
  claim remembers_all(old @hosts, @hosts, @now, [])

  @host(peer).is_online = true
  for other in @host(peer).links.keys() {
    invariant remembers_all(old @hosts, @hosts, @now, [])

    @bring_up(peer, other)
  }
}

fn Network.cut_links(edit self, peer: Peer, far_ends: Set<Peer>) {
  claim keeps_records(old @hosts, @hosts, @now)

  for other in @host(peer).linked_among(far_ends) {
    invariant keeps_records(old @hosts, @hosts, @now)

    @cut(peer, other)
  }
}

// Neither end is to blame for what a cut loses, so each forgives the other. If the link is down
// already, nothing is lost, and what an end owed when it disconnected still stands.
fn Network.cut(edit self, a: Peer, b: Peer) {
  claim @cuts.has(a, b) and @cuts.has(b, a)
  claim keeps_records(old @hosts, @hosts, @now)
  claim if (old self).is_up(a, b) {
    has_parted(@hosts, a, b, @now) and has_parted(@hosts, b, a, @now)
  } else {
    identical(@hosts, old @hosts)
  }

  // Every node keeps its other links, and all that it knows of the neighbors there.
  claim changes_only_link(old @hosts, @hosts, a, b)

  if @is_up(a, b) {
    @cut_end(a, b)
    @cut_end(b, a)
  }

  @cuts.add(a, b)
}

fn Network.cut_end(edit self, peer: Peer, other: Peer) {
  claim keeps_records(old @hosts, @hosts, @now)
  claim has_parted(@hosts, peer, other, @now)
  claim changes_only_link(old @hosts, @hosts, peer, other)
  claim if has_parted(old @hosts, other, peer, @now) { has_parted(@hosts, other, peer, @now) }

  edit node = @host(peer).node
  node.lose_link(other, @now)
  node.forgive(other, @now)
}

fn Network.restore_links(edit self, peer: Peer, far_ends: Set<Peer>) {
  claim remembers_all(old @hosts, @hosts, @now, [])

  for other in @host(peer).linked_among(far_ends) {
    invariant remembers_all(old @hosts, @hosts, @now, [])

    @cuts.remove(peer, other)
    @bring_up(peer, other)
  }
}

// Goes through the smaller of the two, so that neither a hub nor a long list makes a step slow.
fn Host.linked_among(self, peers: Set<Peer>) -> List<Peer> {
  claim every peer: Peer { result.has(peer) == (peers.has(peer) and @links.has(peer)) }

  if peers.size < @links.size { return peers.keys().filter(peer => @links.has(peer)) }
  @links.keys().filter(peer => peers.has(peer))
}

fn Network.take_down(edit self, peer: Peer, other: Peer) {
  claim remembers_all(old @hosts, @hosts, @now, [])

  @host(peer).node.lose_link(other, @now)
  spec halfway = @hosts
  prove remembers_all(old @hosts, halfway, @now, [])
  @host(other).node.lose_link(peer, @now)
  proof still_remembers(old @hosts, halfway, @hosts, @now)
}

// Tells both ends that their link is up, if it is and they don't know that already.
fn Network.bring_up(edit self, a: Peer, b: Peer) {
  claim remembers_all(old @hosts, @hosts, @now, [])

  if @is_up(a, b) and @host(a).node.neighbors[b].connection is none {
    @introduce(a, b)
    @introduce(b, a)
  }
}

// Tells one end of a link that it's up.
fn Network.introduce(edit self, peer: Peer, other: Peer) {
  is_dialed = @host(peer).links[other].is_dialed
  connection = Connection { is_dialed, topics: @host(other).node.topics }
  @host(peer).node.gain_link(other, connection)
}
