// How gossip's offers, requests and answers are exchanged.
part of network

fn Network.send_offers(edit self, peer: Peer) {
  offers = @host(peer).node.offers(@now)
  for offer in offers {
    ids = Frozen.of(offer.ids)
    @history.offers += offer.recipients.size
    for recipient in offer.recipients { @send(peer, recipient, :offer(ids)) }
  }
}

fn Network.receive_offer(edit self, from: Peer, to: Peer, offered: [MessageId]) {
  wanted = @host(to).node.requests(from, offered)
  @history.requests += wanted.size
  for id in wanted {
    @send(to, from, :request(id))
    @open_duty(to, from, id)
  }
}

// A lazy node drops no copy of its own messages, and an answer is a copy like any other.
fn Network.receive_request(edit self, from: Peer, to: Peer, id: MessageId) {
  is_publisher = @history.publications[Int(id)].publisher == to
  if is_publisher or not @shirks(to) {
    @send_copy(to, from, @host(to).node.answer(id), is_answer: true)
  }
}
