// How a packet gets onto its link. A slow node holds it for a while first.
part of network

// A packet that's been sent. It takes its place among the events then, whenever it leaves.
type Outgoing { to: Peer, session: Int, packet: Packet, order: Int, leaves_at: Duration }

// Returns when a packet that's sent now leaves. Nothing that the node holds leaves later.
fn Host.departure(self, now: Duration) -> Duration {
  if @behavior is :slow(delay) { now + delay } else { now }
}

fn Network.send(edit self, from: Peer, to: Peer, packet: Packet) {
  // No offer or request is made to a neighbor whose score is negative.
  proved require if packet is :offer(_) | :request(_) { is_trusted(@hosts, from, to) }

  session = @session(from, to) else panic("nothing is sent on a link that's down")
  leaves_at = @host(from).departure(@now)
  outgoing = Outgoing { to, session, packet, order: @queue.next_order(), leaves_at }
  if leaves_at == @now {
    @transmit(from, outgoing)
    return
  }

  // Packets that leave together share one departure.
  if @host(from).held.last()?.leaves_at != leaves_at {
    @queue.schedule(leaves_at, :departure(from))
  }

  @host(from).held.push_back(outgoing)
}

// The node has just sent a good copy or a request.
fn Network.open_duty(edit self, from: Peer, to: Peer, id: MessageId) {
  edit sender = @host(from)
  sender.node.record_sent(to, id, sender.departure(@now))
}

fn Network.release(edit self, peer: Peer) {
  while @host(peer).held.first() is some(first) and first.leaves_at <= @now {
    @transmit(peer, @host(peer).held.remove(0))
  }
}

fn Network.transmit(edit self, from: Peer, outgoing: Outgoing) {
  at = outgoing.leaves_at + @host(from).links[outgoing.to].latency
  event = Event.arrival(from, outgoing.to, outgoing.session, outgoing.packet)
  @queue.push(Scheduled { at, order: outgoing.order, event })
}

// What the node holds leaves no later than a packet that it sent now would.
fn Network.behave(edit self, peer: Peer, behavior: Behavior) {
  edit host = @host(peer)
  host.behavior = behavior
  latest = host.departure(@now)
  for position in reverse 0..host.held.size {
    edit outgoing = host.held[position]
    if outgoing.leaves_at <= latest { break }
    outgoing.leaves_at = latest
    match outgoing.packet {
      :message(message, _) => host.node.record_hastened(outgoing.to, message.id, latest)
      :request(id) => host.node.record_hastened(outgoing.to, id, latest)
      :receipt(_) | :invitation(_) | :rejection(_) | :offer(_) => {}
    }
  }

  if not host.held.is_empty() { @queue.schedule(latest, :departure(peer)) }
}
