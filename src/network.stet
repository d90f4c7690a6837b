// Runs a script: it carries packets between the nodes, and gives each its heartbeats.
import random
import ./cuts { Cuts, is_same_link }
import ./events { Event, EventQueue, Packet, Scheduled }
import ./history { Decision, Entry, History, Listener, Publication, Role, Snapshot }
import ./ids { MessageId, Peer, Topic }
import ./links { Link }
import ./mesh { is_owed_only_overdue }
import ./neighbor { Connection, keeps_waits }
import ./node { Dismissal, Message, Node, has_left }
import ./reputation { exact_score }
import ./script { Behavior, Script, Step }

// A packet that's been sent. It takes its place among the events then, whenever it leaves.
type Outgoing { to: Peer, session: Int, packet: Packet, order: Int, leaves_at: Duration }

// Every node follows the same rules. Its scripted behavior decides what becomes of what it sends.
type Host {
  node: Node,
  links: Map<Peer, Link>,
  behavior: Behavior = :honest,
  held: Deque<Outgoing> = Deque(),  // in the order of sending, which is also the order of leaving
  is_online: Bool = true,
  disconnections: Int = 0,
}

// Goes through the smaller of the two, so that neither a hub nor a long list makes a step slow.
fn Host.linked_among(self, peers: Set<Peer>) -> List<Peer> {
  claim every peer: Peer { result.has(peer) == (peers.has(peer) and @links.has(peer)) }

  if peers.size < @links.size { return peers.keys().filter(peer => @links.has(peer)) }
  @links.keys().filter(peer => peers.has(peer))
}

fn Host.role(self) -> Role {
  if not @is_online { return :offline }
  match @behavior {
    :honest => :honest
    :lazy(_) => :lazy
    :slow(_) => :slow
    :faulty(_) => :faulty
  }
}

// Returns when a packet that's sent now leaves. Nothing that the node holds leaves later.
fn Host.departure(self, now: Duration) -> Duration {
  if @behavior is :slow(delay) { now + delay } else { now }
}

type Network {
  script: Script,
  hosts: List<Host>,
  idle_lines: List<Int>,
  rng: random.Rng,
  queue: EventQueue,
  cuts: Cuts = Cuts(),
  now: Duration = 0s,
  history: History = History {},
}
  // Nothing that's been noted for the report is changed or lost.
  claim every method except [host] { (old @history.journal).is_prefix_of(@history.journal) }

  // Only a step cuts or restores a link, and take_step says which steps do.
  claim every method except [host, advance, take_step, cut_links, cut, restore_links] {
    identical(@cuts, old @cuts)
  }

// Steps and heartbeats stop at the end of the run, but packets still arrive and are answered.
// Before it starts, `warn` is given each `link` line that made no link.
pub fn run(script: Script, seed: Int, warn: fn(Int)) -> History {
  // A heartbeat anywhere else could dismiss a partner without that being noted.
  claim never uses Node.heartbeat except [Network.beat]

  var network = Network(script, seed)
  for line in network.idle_lines { warn(line) }
  while network.advance() {}
  take network.history
}

fn Network.new(script: Script, seed: Int) -> Network {
  var rng = random.new(seed), hosts = List<Host>()
  layout = links.wire(script, edit rng)
  for number, topics in take script.subscriptions() {
    node = Node(script.tuning, topics, random.stream(seed, number + 1))
    hosts.push(Host { node, links: layout.links[number] })
  }

  var network = Network {
    script,
    hosts,
    idle_lines: layout.idle_lines,
    rng,
    queue: EventQueue(script.steps.size),
  }

  for index, step in script.steps { network.queue.schedule(step.at, :step(index)) }
  for number in 0..script.nodes.size {
    peer = Peer(number)
    for other in network.host(peer).links.keys() { network.introduce(peer, other) }

    // The heartbeats are spread out, or every node would send its first invitations blindly at
    // once.
    micros = script.tuning.heartbeat.micros().mul_div(number, script.nodes.size, :floor) else never
    first_beat = micros * 1us
    if first_beat <= script.length { network.queue.schedule(first_beat, :heartbeat(peer)) }
  }

  network
}

fn Network.host(self, peer: Peer) -> edit Host { @hosts[Int(peer)] }

// Tells one end of a link that it's up.
fn Network.introduce(edit self, peer: Peer, other: Peer) {
  is_dialed = @host(peer).links[other].is_dialed
  connection = Connection { is_dialed, topics: @host(other).node.topics }
  @host(peer).node.connect(other, connection)
}

fn Network.schedule_again(edit self, event: Event, interval: Duration, until: Duration) {
  if interval <= min(until, @script.length) - @now { @queue.schedule(@now + interval, event) }
}

// Handles the next event. Returns false if there's none left.
fn Network.advance(edit self) -> Bool {
  next = @queue.pop() else return false
  @now = next.at
  match next.event {
    :step(index) => @take_step(index, @script.steps[index])
    :departure(peer) => @release(peer)
    :arrival(from, to, session, packet) => if session == @session(from, to) {
      @receive(from, to, packet)
    }
    :heartbeat(peer) => @beat(peer)
  }

  true
}

fn Network.take_step(edit self, index: Int, step: Step) {
  // Only these two steps cut or restore a link.
  claim step.action is :cut(_) | :restore(_) or identical(@cuts, old @cuts)

  // None of these steps erases a penalty or shortens a wait, at either end of a link, and no node
  // escapes a duty by its own leaving.
  claim if step.action is :cut(_) { keeps_records(old @hosts, @hosts, @now) }
  claim if step.action is :disconnect { remembers_all(old @hosts, @hosts, @now, step.nodes) }
  claim if step.action is :reconnect | :restore(_) { remembers_all(old @hosts, @hosts, @now, []) }

  // A node that disconnects is left with no duty that a partner could still have done in time.
  claim if step.action is :disconnect {
    every peer in step.nodes { has_forgiven(@hosts, peer, @now) }
  }

  for peer in step.nodes {
    invariant if step.action is :cut(_) { keeps_records(old @hosts, @hosts, @now) }
    invariant if step.action is :reconnect | :restore(_) {
      remembers_all(old @hosts, @hosts, @now, [])
    }

    invariant if step.action is :disconnect { remembers_all(old @hosts, @hosts, @now, step.nodes) }

    match step.action {
      :publish(topic, _) => @publish(peer, topic)
      :behave(behavior) => @behave(peer, behavior)
      :disconnect => @disconnect(peer)
      :reconnect => @reconnect(peer)
      :cut(far_ends) => @cut_links(peer, far_ends)
      :restore(far_ends) => @restore_links(peer, far_ends)
      :show => @show(peer)
    }
  }

  if step.action is :publish(_, some(repeat)) {
    @schedule_again(:step(index), repeat.interval, repeat.until else @script.length)
  }
}

// What the node holds leaves no later than a packet that it sent now would.
fn Network.behave(edit self, peer: Peer, behavior: Behavior) {
  edit host = @host(peer)
  host.behavior = behavior
  latest = host.departure(@now)
  for position in reverse 0..host.held.size {
    edit outgoing = host.held[position]
    if outgoing.leaves_at <= latest { break }
    outgoing.leaves_at = latest
    match outgoing.packet {
      :message(message, _) => host.node.record_hastened(outgoing.to, message.id, latest)
      :request(id) => host.node.record_hastened(outgoing.to, id, latest)
      :receipt(_) | :invitation(_) | :rejection(_) | :offer(_) => {}
    }
  }

  if not host.held.is_empty() { @queue.schedule(latest, :departure(peer)) }
}

// Each node has the same scores and waits for the neighbors that it knew, and no new duties for
// them. It has all of those that are overdue, and unless it's among the leavers, all of those for
// copies that have left.
spec fn remembers_all(earlier: [Host], later: [Host], now: Duration, leavers: [Peer]) -> Bool {
  later.size == earlier.size and every number, host in earlier {
    later[number].node.tuning == host.node.tuning and every peer, before in host.node.neighbors {
      later[number].node.neighbors.get(peer) is some(after)
        and after.reputation == before.reputation
        and keeps_waits(before, after)
        and every id, deadline in after.duties { before.duties.get(id) == deadline }
        and every id, deadline in before.duties {
          if has_left(deadline, now, host.node.tuning)
              and (deadline < now or not leavers.has(Peer(number))) {
            after.duties.get(id) == deadline
          }
        }
    }
  }
}

// Each node has the same scores and waits for the neighbors that it knew, and all overdue duties.
spec fn keeps_records(earlier: [Host], later: [Host], now: Duration) -> Bool {
  later.size == earlier.size and every number, host in earlier {
    every peer, before in host.node.neighbors {
      later[number].node.neighbors.get(peer) is some(after)
        and after.reputation == before.reputation
        and keeps_waits(before, after)
        and every id, deadline in before.duties {
          deadline >= now or after.duties.get(id) == deadline
        }
    }
  }
}

spec fn has_forgiven(hosts: [Host], peer: Peer, now: Duration) -> Bool {
  0 <= Int(peer) < hosts.size and is_owed_only_overdue(hosts[Int(peer)].node.neighbors, now)
}

proof fn still_remembers(start: [Host], middle: [Host], end: [Host], now: Duration) {
  require remembers_all(start, middle, now, []), remembers_all(middle, end, now, [])
  claim remembers_all(start, end, now, [])
}

fn Network.disconnect(edit self, peer: Peer) {
  claim remembers_all(old @hosts, @hosts, @now, [peer])
  claim has_forgiven(@hosts, peer, @now)
  claim every other: Peer {
    if has_forgiven(old @hosts, other, @now) { has_forgiven(@hosts, other, @now) }
  }

  edit host = @host(peer)
  host.is_online = false
  host.disconnections += 1
  host.held.clear()
  for other in host.links.keys() {
    invariant remembers_all(old @hosts, @hosts, @now, [])

    spec before = @hosts
    @take_down(peer, other)
    proof still_remembers(old @hosts, before, @hosts, @now)
  }

  @host(peer).node.forgive_duties(@now)
}

fn Network.take_down(edit self, peer: Peer, other: Peer) {
  claim remembers_all(old @hosts, @hosts, @now, [])

  @host(peer).node.disconnect(other, @now)
  spec halfway = @hosts
  prove remembers_all(old @hosts, halfway, @now, [])
  @host(other).node.disconnect(peer, @now)
  proof still_remembers(old @hosts, halfway, @hosts, @now)
}

fn Network.reconnect(edit self, peer: Peer) {
  claim remembers_all(old @hosts, @hosts, @now, [])

  @host(peer).is_online = true
  for other in @host(peer).links.keys() {
    invariant remembers_all(old @hosts, @hosts, @now, [])

    @bring_up(peer, other)
  }
}

// Tells both ends that their link is up, if it is and they don't know that already.
fn Network.bring_up(edit self, a: Peer, b: Peer) {
  claim remembers_all(old @hosts, @hosts, @now, [])

  if @is_up(a, b) and @host(a).node.neighbors[b].connection is none {
    @introduce(a, b)
    @introduce(b, a)
  }
}

fn Network.cut_links(edit self, peer: Peer, far_ends: Set<Peer>) {
  claim keeps_records(old @hosts, @hosts, @now)

  for other in @host(peer).linked_among(far_ends) {
    invariant keeps_records(old @hosts, @hosts, @now)

    @cut(peer, other)
  }
}

// Neither end is to blame for what a cut loses, so each forgives the other. If the link is down
// already, nothing is lost, and what an end owed when it disconnected still stands.
fn Network.cut(edit self, a: Peer, b: Peer) {
  claim @cuts.has(a, b) and @cuts.has(b, a)
  claim keeps_records(old @hosts, @hosts, @now)
  claim if (old self).is_up(a, b) {
    has_parted(@hosts, a, b, @now) and has_parted(@hosts, b, a, @now)
  } else {
    identical(@hosts, old @hosts)
  }

  // Every node keeps its other links, and all that it knows of the neighbors there.
  claim changes_only_link(old @hosts, @hosts, a, b)

  if @is_up(a, b) {
    @cut_end(a, b)
    @cut_end(b, a)
  }

  @cuts.add(a, b)
}

fn Network.cut_end(edit self, peer: Peer, other: Peer) {
  claim keeps_records(old @hosts, @hosts, @now)
  claim has_parted(@hosts, peer, other, @now)
  claim changes_only_link(old @hosts, @hosts, peer, other)
  claim if has_parted(old @hosts, other, peer, @now) { has_parted(@hosts, other, peer, @now) }

  edit node = @host(peer).node
  node.disconnect(other, @now)
  node.forgive_neighbor(other, @now)
}

spec fn changes_only_link(earlier: [Host], later: [Host], a: Peer, b: Peer) -> Bool {
  later.size == earlier.size and every number, host in earlier {
    later[number].is_online == host.is_online and every peer, before in host.node.neighbors {
      later[number].node.neighbors.get(peer) is some(after)
        and (is_same_link(a, b, Peer(number), peer) or identical(after, before))
    }
  }
}

// The judge has no link to the peer, has it in no mesh, and is owed only overdue duties by it.
spec fn has_parted(hosts: [Host], judge: Peer, peer: Peer, now: Duration) -> Bool {
  hosts.get(Int(judge)) is some(host)
    and host.node.neighbors.get(peer) is some(known)
    and known.connection is none
    and known.partner_since.is_empty()
    and every _, deadline in known.duties { deadline < now }
}

fn Network.restore_links(edit self, peer: Peer, far_ends: Set<Peer>) {
  claim remembers_all(old @hosts, @hosts, @now, [])

  for other in @host(peer).linked_among(far_ends) {
    invariant remembers_all(old @hosts, @hosts, @now, [])

    @cuts.remove(peer, other)
    @bring_up(peer, other)
  }
}

fn Network.is_up(self, a: Peer, b: Peer) -> Bool {
  // The claims about a cut call this, so they would share any slip in it.
  claim result == (are_online(@hosts, a, b) and not @cuts.has(a, b))

  @host(a).is_online and @host(b).is_online and not @cuts.has(a, b)
}

// A link that's down has no session. It has a new one each time that it comes up, so a packet is
// lost even if the link is soon back.
fn Network.session(self, a: Peer, b: Peer) -> Int? {
  if not @is_up(a, b) { return none }
  @host(a).disconnections + @host(b).disconnections + @cuts.count(a, b)
}

fn Network.show(edit self, peer: Peer) {
  snapshot = Snapshot { at: @now, node: peer, neighbors: @host(peer).node.neighbors }
  @history.snapshots.push(snapshot)
}

fn Network.publish(edit self, publisher: Peer, topic: Topic) {
  var audience = Map<Peer, Listener>()
  for peer in @script.subscribers(topic) {
    if peer != publisher { audience[peer] = Listener { role: @host(peer).role() } }
  }

  id = MessageId(@history.publications.size)
  @history.publications.push(Publication { at: @now, topic, audience })
  partners = @host(publisher).node.publish(id, topic, @now)
  for partner in partners {
    @send_copy(publisher, partner, Message { id, topic, is_valid: true })
  }
}

fn Network.beat(edit self, peer: Peer) {
  // Each of the node's dismissals is noted for the report.
  claim every Node.heartbeat(_, _) returned upkeep {
    every one in upkeep.dismissals { is_noted(@history.journal, @now, peer, one) }
  }

  upkeep = @host(peer).node.heartbeat(@now)
  for invitation in upkeep.invitations {
    @note(peer, :invited(invitation))
    @send(peer, invitation.peer, :invitation(invitation.topic))
  }

  for at, dismissal in upkeep.dismissals {
    invariant every one in upkeep.dismissals[..at] { is_noted(@history.journal, @now, peer, one) }

    @note(peer, :dismissed(dismissal))
    if @is_up(peer, dismissal.peer) { @send(peer, dismissal.peer, :rejection(dismissal.topic)) }
  }

  @send_offers(peer)
  @schedule_again(:heartbeat(peer), @script.tuning.heartbeat, @script.length)
}

fn Network.send_offers(edit self, peer: Peer) {
  offers = @host(peer).node.offers(@now)
  for offer in offers {
    ids = Frozen.of(offer.ids)
    @history.offers += offer.recipients.size
    for recipient in offer.recipients { @send(peer, recipient, :offer(ids)) }
  }
}

spec fn is_noted(journal: [Entry], at: Duration, dismisser: Peer, dismissal: Dismissal) -> Bool {
  any entry in journal {
    entry.at == at and entry.node == dismisser and entry.decision == :dismissed(dismissal)
  }
}

fn Network.receive(edit self, from: Peer, to: Peer, packet: Packet) {
  // No packet of any kind comes across a link that's cut, or that has an end offline.
  proved require not @cuts.has(from, to) and are_online(@hosts, from, to)

  // Rubbish is neither delivered nor passed on.
  claim if packet is :message(message, _) and not message.is_valid {
    identical(@history, old @history) and identical(@queue, old @queue)
  }

  match packet {
    :message(message, is_answer) => @receive_message(from, to, message, is_answer)
    :offer(ids) => @receive_offer(from, to, ids.value)
    :request(id) => @receive_request(from, to, id)
    :receipt(id) => @host(to).node.receive_receipt(from, id, @now)
    :rejection(topic) => @host(to).node.receive_rejection(from, topic, @now)
    :invitation(topic) => match @host(to).node.receive_invitation(from, topic, @now) {
      :accepted => @send(to, from, :invitation(topic))
      :already_partners => {}
      :refused(refusal) => {
        @note(to, :refused(from, topic, refusal))
        @send(to, from, :rejection(topic))
      }
    }
  }
}

spec fn are_online(hosts: [Host], a: Peer, b: Peer) -> Bool {
  hosts.get(Int(a)) is some(one)
    and one.is_online
    and hosts.get(Int(b)) is some(other)
    and other.is_online
}

fn Network.receive_message(edit self, from: Peer, to: Peer, message: Message, is_answer: Bool) {
  match @host(to).node.receive_message(from, message, @now) {
    :rubbish | :duplicate(false) => {}
    :duplicate(true) => @send_receipt(to, from, message.id)
    :first(partners) => {
      edit publication = @history.publications[Int(message.id)]
      edit listener = publication.audience[to]
      listener.delay = @now - publication.at
      listener.was_fetched = is_answer
      @send_receipt(to, from, message.id)
      for partner in partners {
        if not @shirks(to) { @send_copy(to, partner, message) }
      }
    }
  }
}

fn Network.receive_offer(edit self, from: Peer, to: Peer, offered: [MessageId]) {
  wanted = @host(to).node.requests(from, offered)
  @history.requests += wanted.size
  for id in wanted {
    @send(to, from, :request(id))
    @open_duty(to, from, id)
  }
}

fn Network.receive_request(edit self, from: Peer, to: Peer, id: MessageId) {
  is_publisher = not @history.publications[Int(id)].audience.has(to)
  if is_publisher or not @shirks(to) {
    @send_copy(to, from, @host(to).node.answer(id), is_answer: true)
  }
}

fn Network.shirks(edit self, peer: Peer) -> Bool {
  @host(peer).behavior is :lazy(percent) and @rng.below(100) < percent
}

fn Network.send_receipt(edit self, from: Peer, to: Peer, id: MessageId) {
  if not @shirks(from) { @send(from, to, :receipt(id)) }
}

fn Network.send_copy(edit self, from: Peer, to: Peer, message: Message, is_answer: Bool = false) {
  if @host(from).behavior is :faulty(percent) and @rng.below(100) < percent {
    @send(from, to, :message(Message { ..message, is_valid: false }, is_answer))
    return
  }

  @send(from, to, :message(message, is_answer))
  @open_duty(from, to, message.id)
}

// The node has just sent a good copy or a request.
fn Network.open_duty(edit self, from: Peer, to: Peer, id: MessageId) {
  edit sender = @host(from)
  sender.node.record_sent(to, id, sender.departure(@now))
}

fn Network.send(edit self, from: Peer, to: Peer, packet: Packet) {
  // No offer or request is made to a neighbor whose score is negative.
  proved require if packet is :offer(_) | :request(_) { is_trusted(@hosts, from, to) }

  session = @session(from, to) else panic("nothing is sent on a link that's down")
  leaves_at = @host(from).departure(@now)
  outgoing = Outgoing { to, session, packet, order: @queue.next_order(), leaves_at }
  if leaves_at == @now {
    @transmit(from, outgoing)
    return
  }

  // Packets that leave together share one departure.
  if @host(from).held.last()?.leaves_at != leaves_at {
    @queue.schedule(leaves_at, :departure(from))
  }

  @host(from).held.push_back(outgoing)
}

spec fn is_trusted(hosts: [Host], judge: Peer, peer: Peer) -> Bool {
  hosts.get(Int(judge)) is some(host)
    and host.node.neighbors.get(peer) is some(known)
    and exact_score(known.reputation) >= 0
}

fn Network.release(edit self, peer: Peer) {
  while @host(peer).held.first() is some(first) and first.leaves_at <= @now {
    @transmit(peer, @host(peer).held.remove(0))
  }
}

fn Network.transmit(edit self, from: Peer, outgoing: Outgoing) {
  at = outgoing.leaves_at + @host(from).links[outgoing.to].latency
  event = Event.arrival(from, outgoing.to, outgoing.session, outgoing.packet)
  @queue.push(Scheduled { at, order: outgoing.order, event })
}

fn Network.note(edit self, node: Peer, decision: Decision) {
  @history.journal.push(Entry { at: @now, node, decision })
}
