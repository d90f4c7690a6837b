// What can happen in a run, and the queue that puts it in order.
import ./ids { MessageId, Peer, Topic }
import ./node { Message }

pub type Packet =
  | message(message: Message, is_answer: Bool)
  | receipt(MessageId)
  | invitation(Topic)
  | rejection(Topic)  // a dismissal, or the refusal of an invitation
  | offer(Frozen<List<MessageId>>)
  | request(MessageId)

pub type Event =
  | step(index: Int)
  | departure(Peer)  // Some of what it holds may be due to leave.
  | arrival(from: Peer, to: Peer, session: Int, packet: Packet)
  | heartbeat(Peer)

// Among the events at one time, the lowest `order` goes first.
pub data Scheduled { at: Duration, order: Int, event: Event }

pub type EventQueue { pub readonly pending: Heap<Scheduled> = Heap(), pub readonly last_order: Int }

// The first places in the order are kept for the script's steps.
pub fn EventQueue.new(step_count: Int) -> EventQueue { EventQueue { last_order: step_count } }

// At any one time, the script's steps come first, in the order of their lines. The other events
// follow in the order that they were scheduled, so packets on a link never pass each other. A
// departure only queues arrivals, so it goes ahead of them all.
pub fn EventQueue.schedule(edit self, at: Duration, event: Event) {
  order = match event {
    :departure(_) => -1
    :step(index) => index
    else => @next_order()
  }

  @push(Scheduled { at, order, event })
}

// Takes a place in the order, for an event that may only be pushed later.
pub fn EventQueue.next_order(edit self) -> Int {
  @last_order += 1
  @last_order
}

pub fn EventQueue.push(edit self, take scheduled: Scheduled) {
  @pending.push(scheduled, is_earlier)
}

pub fn EventQueue.pop(edit self) -> Scheduled? { @pending.pop(is_earlier) }

fn is_earlier(a: Scheduled, b: Scheduled) -> Bool { (a.at, a.order) < (b.at, b.order) }
