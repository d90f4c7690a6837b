// Runs a script: it carries packets between the nodes, and gives each its heartbeats. This file
// hands each event to the part that deals with it.
part network/fetching, network/messages, network/outages, network/sending, network/terms

import random
import ./cuts { Cuts, is_same_link }
import ./events { Event, EventQueue, Packet, Scheduled }
import ./history { Decision, Entry, History, Listener, Publication, Role, Snapshot }
import ./ids { MessageId, Peer, Topic }
import ./links { Link }
import ./neighbor { Connection, keeps_waits, owes_only_overdue }
import ./node { Dismissal, Message, Node, has_left }
import ./reputation { exact_score }
import ./script { Behavior, Script, Step }

// Every node follows the same rules. Its scripted behavior decides what becomes of what it sends.
type Host {
  node: Node,
  links: Map<Peer, Link>,
  behavior: Behavior = :honest,
  held: Deque<Outgoing> = Deque(),  // in the order of sending, which is also the order of leaving
  is_online: Bool = true,
  disconnections: Int = 0,
}

fn Host.role(self) -> Role {
  if not @is_online { return :offline }
  match @behavior {
    :honest => :honest
    :lazy(_) => :lazy
    :slow(_) => :slow
    :faulty(_) => :faulty
  }
}

type Network {
  script: Script,
  hosts: List<Host>,
  rng: random.Rng,
  queue: EventQueue,
  cuts: Cuts = Cuts(),
  now: Duration = 0s,
  history: History = History {},
}
  // Nothing that's been noted for the report is changed or lost.
  claim every method except [host] { (old @history.journal).is_prefix_of(@history.journal) }

  // Only a step cuts or restores a link, and take_step says which steps do.
  claim every method except [host, advance, take_step, cut_links, cut, restore_links] {
    identical(@cuts, old @cuts)
  }

// Steps and heartbeats stop at the end of the run, but packets still arrive and are answered.
// Before it starts, `warn` is given each `link` line that made no link.
pub fn run(script: Script, seed: Int, warn: fn(Int)) -> History {
  // A heartbeat anywhere else could dismiss a partner without that being noted.
  claim never uses Node.heartbeat except [Network.beat]

  var network = Network(script, seed, warn)
  while network.advance() {}
  take network.history
}

fn Network.new(script: Script, seed: Int, warn: fn(Int)) -> Network {
  var rng = random.new(seed), hosts = List<Host>()
  links_by_node = links.wire(script, edit rng, warn)
  for number, topics in take script.subscriptions() {
    node = Node(script.tuning, topics, random.stream(seed, number + 1))
    hosts.push(Host { node, links: links_by_node[number] })
  }

  var network = Network { script, hosts, rng, queue: EventQueue(script.steps.size) }
  for index, step in script.steps { network.queue.schedule(step.at, :step(index)) }
  for number in 0..script.nodes.size {
    peer = Peer(number)
    for other in network.host(peer).links.keys() { network.introduce(peer, other) }

    // The heartbeats are spread out, or every node would send its first invitations blindly at
    // once.
    micros = script.tuning.heartbeat.micros().mul_div(number, script.nodes.size, :floor) else never
    first_beat = micros * 1us
    if first_beat <= script.length { network.queue.schedule(first_beat, :heartbeat(peer)) }
  }

  network
}

fn Network.host(self, peer: Peer) -> edit Host { @hosts[Int(peer)] }

// Handles the next event. Returns false if there's none left.
fn Network.advance(edit self) -> Bool {
  next = @queue.pop() else return false
  @now = next.at
  match next.event {
    :step(index) => @take_step(index, @script.steps[index])
    :departure(peer) => @release(peer)
    :arrival(from, to, session, packet) => if session == @session(from, to) {
      @receive(from, to, packet)
    }
    :heartbeat(peer) => @beat(peer)
  }

  true
}

fn Network.take_step(edit self, index: Int, step: Step) {
  // Only these two steps cut or restore a link.
  claim step.action is :cut(_) | :restore(_) or identical(@cuts, old @cuts)

  // None of these steps erases a penalty or shortens a wait, at either end of a link, and no node
  // escapes a duty by its own leaving. Only a cut's ends and the nodes that disconnect may forgive.
  claim if step.action is :cut(far_ends) {
    keeps_records(old @hosts, @hosts, @now, step.nodes + far_ends.keys())
  }

  claim if step.action is :disconnect { keeps_records(old @hosts, @hosts, @now, step.nodes) }
  claim if step.action is :reconnect | :restore(_) { keeps_records(old @hosts, @hosts, @now, []) }

  // A node that disconnects is left with no duty that a partner could still have done in time.
  claim if step.action is :disconnect {
    every peer in step.nodes { has_forgiven_all(@hosts, peer, @now) }
  }

  for peer in step.nodes {
    invariant if step.action is :cut(far_ends) {
      keeps_records(old @hosts, @hosts, @now, step.nodes + far_ends.keys())
    }

    invariant if step.action is :reconnect | :restore(_) {
      keeps_records(old @hosts, @hosts, @now, [])
    }

    invariant if step.action is :disconnect { keeps_records(old @hosts, @hosts, @now, step.nodes) }

    match step.action {
      :publish(topic, _) => @publish(peer, topic)
      :behave(behavior) => @behave(peer, behavior)
      :disconnect => @disconnect(peer)
      :reconnect => @reconnect(peer)
      :cut(far_ends) => @cut_links(peer, far_ends)
      :restore(far_ends) => @restore_links(peer, far_ends)
      :show => @show(peer)
    }
  }

  if step.action is :publish(_, some(repeat)) {
    @schedule_again(:step(index), repeat.interval, repeat.until else @script.length)
  }
}

fn Network.beat(edit self, peer: Peer) {
  // Each of the node's dismissals is noted for the report.
  claim every Node.heartbeat(_, _) returned upkeep {
    every one in upkeep.dismissals { is_noted(@history.journal, @now, peer, one) }
  }

  upkeep = @host(peer).node.heartbeat(@now)
  for invitation in upkeep.invitations {
    @note(peer, :invited(invitation))
    @send(peer, invitation.peer, :invitation(invitation.topic))
  }

  for index, dismissal in upkeep.dismissals {
    invariant every one in upkeep.dismissals[..index] {
      is_noted(@history.journal, @now, peer, one)
    }

    @note(peer, :dismissed(dismissal))
    prove every one in upkeep.dismissals[..index + 1] {
      is_noted(@history.journal, @now, peer, one)
    }

    if @is_up(peer, dismissal.peer) { @send(peer, dismissal.peer, :rejection(dismissal.topic)) }
  }

  @send_offers(peer)
  @schedule_again(:heartbeat(peer), @script.tuning.heartbeat, @script.length)
}

fn Network.receive(edit self, from: Peer, to: Peer, packet: Packet) {
  // No packet of any kind comes across a link that's cut, or that has an end offline.
  proved require not @cuts.has(from, to) and are_online(@hosts, from, to)

  // Rubbish is neither delivered nor passed on.
  claim if packet is :message(message, _) and not message.is_valid {
    identical(@history, old @history) and identical(@queue, old @queue)
  }

  match packet {
    :message(message, is_answer) => @receive_message(from, to, message, is_answer)
    :offer(ids) => @receive_offer(from, to, ids.value)
    :request(id) => @receive_request(from, to, id)
    :receipt(id) => @host(to).node.receive_receipt(from, id, @now)
    :rejection(topic) => @host(to).node.receive_rejection(from, topic, @now)
    :invitation(topic) => match @host(to).node.receive_invitation(from, topic, @now) {
      :accepted => @send(to, from, :invitation(topic))
      :already_partners => {}
      :refused(refusal) => {
        @note(to, :refused(from, topic, refusal))
        @send(to, from, :rejection(topic))
      }
    }
  }
}

fn Network.show(edit self, peer: Peer) {
  snapshot = Snapshot { at: @now, node: peer, neighbors: @host(peer).node.neighbors }
  @history.snapshots.push(snapshot)
}

fn Network.note(edit self, node: Peer, decision: Decision) {
  @history.journal.push(Entry { at: @now, node, decision })
}

fn Network.schedule_again(edit self, event: Event, interval: Duration, until: Duration) {
  if interval <= min(until, @script.length) - @now { @queue.schedule(@now + interval, event) }
}
