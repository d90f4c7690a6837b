# Notes

## Open questions
- **Which partners did a node "choose itself"?** Here they're the neighbors that it dialed, and not
  the ones that dialed it. Counting whoever it invited would let a crowd that dials in fill its mesh.
- **What is a duty?** Here, a partner that's sent a message has to show in time that it's passing the
  message on: it sends its own copy back, or a receipt if no copy is due. Without receipts, an honest
  node far from the publisher would look just like a lazy one. A peer that forged receipts would
  escape this penalty, though it would earn no credit. No scripted peer forges them.
- **Is a score for each topic?** Here a neighbor has one score, so rubbish on one topic costs it every
  mesh. Waiting periods are for each topic.

## Rules that must always hold
1. A neighbor with a negative score is never invited into a mesh, and can't invite itself in.
2. Reconnecting doesn't erase a penalty. Only time makes one fade.
3. Nothing shortens a waiting period, and nobody rejoins a mesh during one.
4. Only one neighbor earns first-delivery credit for a message.
5. Rubbish is never delivered or passed on, and doesn't keep the real message out.
6. A node that trims its mesh keeps some partners that it chose itself.
7. Every dismissal is shown with its true reason, and a peer that does its share isn't blamed, so
   long as its link stays up and the round trip fits in the deadline.

## Other rules
- Messages travel only along meshes. One that's missed isn't fetched later, and a node whose neighbors'
  meshes are all full may get nothing, even if everyone is honest.
- Coverage counts every subscriber but the publisher, under the role that it had when the message was
  published. A message from an offline or faulty publisher counts too.
- Meshes start empty. First heartbeats are spread evenly over one heartbeat, in the order that the nodes
  were declared, so a message that's published before they're over may not get far.
- Steps at the same time run in the order of their lines, and before any packet or heartbeat at that time.
- When the run ends, steps and heartbeats stop, but packets on their way still arrive. A step after the
  end is a mistake in the script.
- A node has one behavior at a time. A lazy node still sends its own messages, and only subscribers publish.
- A node's packets leave in order, so one that was slow is delayed by what it's still holding, even once
  it's honest. Disconnecting it drops those packets, and ends that delay.
- Two nodes have at most one link, which is the first that the script gives them.
- Disconnecting ends partnerships, with no dismissal and no wait, and loses the packets on those links.
  Duties for copies that have left still stand, so either side may be charged for a copy or an answer
  that was lost on the way. Nothing is owed for a copy that was due to leave at that moment or later.
- Refusing an invitation during a wait starts the wait again, so it may end later than a dismissal's line says.
- Any score below zero is negative, even -0.01. Fading rounds down, so unless `fade` is 0% every penalty
  ends. At the defaults, one invalid message keeps a neighbor out for about 100 seconds.
- A valid message is accepted, and earns credit, whatever its sender's score.
- If the two penalties are equal, the reason given is invalid messages. Equal scores are ranked by lot.
- A node remembers every neighbor and every message for the whole run.
- `fade` is at most 99%, and a setting in points is at most 1,000,000. The clock stops at about 36,000 years.
