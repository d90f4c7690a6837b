# Notes

## Open questions
None.

## Rules that must always hold
These hold with gossip on or off.

1. A neighbor with a negative score is never invited into a mesh, and can't invite itself in.
2. Reconnecting doesn't erase a penalty. Only time makes one fade.
3. Nothing shortens a waiting period, and nobody rejoins a mesh during one.
4. Only one neighbor earns first-delivery credit for a message.
5. Rubbish is never delivered or passed on, and doesn't keep the real message out.
6. A node that trims its mesh keeps some partners that it chose itself.
7. Every dismissal is shown with its true reason.
8. A peer that does its share and never disconnects is never penalized, whoever else disconnects, so
   long as the round trip fits in the deadline.
9. By disconnecting, a partner escapes no duty for a copy that has left, and no dismissal or wait that
   its conduct until then had earned.
10. Packets on a link arrive in the order that they were sent, however their sender's behavior changes.
11. A node never makes an offer or a request to a neighbor whose score is negative.
12. If all nodes are honest and stay online, round trips fit in the deadline, and `gossip` is longer than
    `heartbeat`, then a message reaches every subscriber that's linked to its publisher through
    subscribers, whatever the meshes, if the run is long enough. A link only counts for that if it's
    uncut from the time of publishing on.
13. No packet of any kind crosses a link while it's cut.
14. A link is up only while it isn't cut and both of its ends are online.
15. A `link` line gets a warning exactly when it makes no link.

## Other rules
- A node doesn't swap a partner merely for being silent, since it can't tell that from a quiet topic.
- A full mesh refuses a neighbor that it didn't dial, even one that has no other partner.
- The partners that a node "chose itself" are the neighbors that it dialed, and not whoever it invited.
- A duty is met by a copy or a receipt. A forged receipt would meet it too, but no scripted peer forges one.
- A receipt that comes in time meets a request's duty too. So a partner that dropped or spoiled its answer
  isn't charged a missed duty if it's then passed the message, and its receipt comes by the request's deadline.
- A neighbor has one score across topics, so rubbish on one costs it every mesh. Waits are for each topic.
- With gossip off, messages travel only along meshes, and one that's missed isn't fetched later.
- An overdue duty is open until a heartbeat charges it, so its neighbor isn't asked for that message meanwhile.
- A score counts when an offer or a request is made. One that a slow node holds still leaves if the
  neighbor's score has turned negative meanwhile.
- A message goes to a node's partners in the order that their links were made, whichever joined first.
- Offers go out topic by topic, in the order that the topics were declared and the links were made.
- A copy that's passed on from a fetched one doesn't count as `fetched`. An answer that's late does.
- Coverage counts every subscriber but the publisher, under the role that it had when the message was
  published. A message from an offline or faulty publisher counts too.
- Meshes start empty. First heartbeats are spread evenly over one heartbeat, in the order that the nodes
  were declared, so a message that's published before they're over may not get far.
- Steps at the same time run in the order of their lines, and before any packet or heartbeat at that time.
- When the run ends, steps and heartbeats stop, but packets that are held or on their way still arrive,
  and count toward coverage. Requests and answers go on. A step after the end is a mistake in the script.
- A node has one behavior at a time. A lazy node still sends its own messages, and only subscribers publish.
- Disconnecting a slow node drops the packets that it holds, and disconnecting their receiver does too.
- Packets and heartbeats at the same time go in the order that they were sent or scheduled, even if a
  packet left sooner than planned.
- Disconnecting ends partnerships, and loses the packets on those links. The node that disconnects may be
  charged, and dismissed, for a copy, a request or an answer that was lost on the way. Nothing is owed for
  a copy or a request that was due to leave at that moment or later.
- A cut forgives what isn't overdue even though that can let a lazy peer off, since a node can't tell a lost
  answer from a dropped one.
- Cutting a link that's down already, because an end is offline, forgives nothing. What the offline end
  owed when it disconnected still stands, by rule 9.
- Rejoining, a refusal or a rejection doesn't end the judging of a former partner, but any dismissal of it
  on that topic does, even for overcrowding. The judging doesn't last longer if the other end disconnects
  too. Its dismissal is listed just where a partner's would be.
- Refusing an invitation during a wait starts the wait again, so it may end later than a dismissal's line says.
- Any score below zero is negative, even -0.01. Fading rounds down, so unless `fade` is 0% every penalty
  ends. At the defaults, one invalid message keeps a neighbor out for about 100 seconds, and one missed
  duty for about a minute.
- A heartbeat fades scores before it dismisses, so an `invalid-penalty` that fades to nothing in one
  heartbeat, such as 0.5 at 99%, may get nobody dismissed.
- A valid message is accepted, and earns credit, whatever its sender's score.
- If the two penalties are equal, the reason given is invalid messages. Equal scores are ranked by lot.
- A node remembers every neighbor and every message for the whole run. Only memory limits a script's size.
- `fade` is at most 99%, and a setting in points is at most 1,000,000. The clock stops at about 36,000 years.
