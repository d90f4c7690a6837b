// How a message is published and passed on, and what lazy and faulty nodes do to it.
part of network

fn Network.publish(edit self, publisher: Peer, topic: Topic) {
  var audience = Map<Peer, Listener>()
  for peer in @script.subscribers(topic) {
    if peer != publisher { audience[peer] = Listener { role: @host(peer).role() } }
  }

  id = MessageId(@history.publications.size)
  @history.publications.push(Publication { at: @now, topic, publisher, audience })
  partners = @host(publisher).node.publish(id, topic, @now)
  for partner in partners {
    @send_copy(publisher, partner, Message { id, topic, is_valid: true })
  }
}

fn Network.receive_message(edit self, from: Peer, to: Peer, message: Message, is_answer: Bool) {
  match @host(to).node.receive_message(from, message, @now) {
    :rubbish | :duplicate(false) => {}
    :duplicate(true) => @send_receipt(to, from, message.id)
    :first(partners) => {
      edit publication = @history.publications[Int(message.id)]
      edit listener = publication.audience[to]
      listener.delay = @now - publication.at
      listener.was_fetched = is_answer
      @send_receipt(to, from, message.id)
      for partner in partners {
        if not @shirks(to) { @send_copy(to, partner, message) }
      }
    }
  }
}

fn Network.send_copy(edit self, from: Peer, to: Peer, message: Message, is_answer: Bool = false) {
  if @host(from).behavior is :faulty(percent) and @rng.below(100) < percent {
    @send(from, to, :message(Message { ..message, is_valid: false }, is_answer))
    return
  }

  @send(from, to, :message(message, is_answer))
  @open_duty(from, to, message.id)
}

fn Network.send_receipt(edit self, from: Peer, to: Peer, id: MessageId) {
  if not @shirks(from) { @send(from, to, :receipt(id)) }
}

fn Network.shirks(edit self, peer: Peer) -> Bool {
  @host(peer).behavior is :lazy(percent) and @rng.below(100) < percent
}
