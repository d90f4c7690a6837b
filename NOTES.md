# Notes

## Rules that must always hold
These hold with gossip on or off.

1. A neighbor with a negative score is never invited into a mesh, and can't invite itself in.
2. Reconnecting doesn't erase a penalty. Only time makes one fade.
3. Nothing shortens a waiting period, and nobody rejoins a mesh during one.
4. Only one neighbor earns first-delivery credit for a message.
5. Rubbish is never delivered or passed on, and doesn't keep the real message out.
6. A node that trims its mesh keeps some partners that it chose itself. Those are the neighbors that it
   dialed, and not whoever it invited.
7. Every dismissal is shown with its true reason.
8. A peer that does its share and never disconnects is never penalized, whoever else disconnects, so
   long as the round trip fits in the deadline.
9. By disconnecting, a partner escapes no duty for a copy that has left, and no dismissal or wait that
   its conduct until then had earned.
10. Packets on a link arrive in the order that they were sent, however their sender's behavior changes.
11. A node never makes an offer or a request to a neighbor whose score is negative.
12. If all nodes are honest and stay online, round trips fit in the deadline, and `gossip` is longer than
    `heartbeat`, then a message reaches every subscriber that's linked to its publisher through
    subscribers, whatever the meshes, if the run is long enough. A link only counts for that if it's
    uncut from the time of publishing on.
13. A link is up only while it isn't cut and both of its ends are online, and no packet of any kind
    crosses it while it's down.
14. A `link` line gets a warning exactly when it makes no link.

## Other rules

### The run
- At any one time, steps come first, in the order of their lines. Packets and heartbeats follow in the
  order that they were sent or scheduled, even if a packet left sooner than planned. A node sends a message
  or an offer in the order that the links were made, whichever partner joined first, and makes its offers
  topic by topic, in the order that the topics were declared.
- First heartbeats are spread evenly over one heartbeat, in the order that the nodes were declared, so a
  message that's published before they're over may not get far.
- When the run ends, steps and heartbeats stop, but packets that are held or on their way still arrive,
  and count toward coverage. Requests and answers go on. A step after the end is a mistake in the script.
- A node has one behavior at a time, and only publishes on topics that it subscribes to.
- A node remembers every neighbor and every message for the whole run.
- `fade` is at most 99%, and a setting in points is at most 1,000,000. The clock stops at about 36,000 years.

### Scores and dismissals
- Any score below zero is negative, even -0.01. Fading rounds down, so unless `fade` is 0% every penalty
  ends. At the defaults, one invalid message keeps a neighbor out for about 100 seconds, and one missed
  duty for about a minute.
- A heartbeat fades scores before it dismisses, so an `invalid-penalty` that fades to nothing in one
  heartbeat, such as 0.5 at 99%, may get nobody dismissed.
- A valid message is accepted, and earns credit, whatever its sender's score.
- A score counts when an offer or a request is made. One that a slow node holds still leaves if the
  neighbor's score has turned negative meanwhile.
- If the two penalties are equal, the reason given is invalid messages. Equal scores are ranked by lot.
- Refusing an invitation during a wait starts the wait again, so it may end later than a dismissal's line says.

### Duties
- A forged receipt would meet a duty, but no scripted peer forges one.
- A partner that dropped or spoiled its answer to a request isn't charged a missed duty if it's then passed
  the message, and its receipt comes by the request's deadline.
- An overdue duty is open until a heartbeat charges it, so its neighbor isn't asked for that message meanwhile.

### Links that go down
- Disconnecting ends a node's partnerships, and loses the packets that are on its links or held for them at
  either end. The node may be charged, and dismissed, for a copy, a request or an answer that was lost on
  the way. Nothing is owed for a copy or a request that was due to leave at that moment or later.
- A cut's forgiving can let a lazy peer off, since a node can't tell a lost answer from a dropped one. But
  cutting a link that's down already forgives nothing, so what an offline end owed still stands, by rule 9.
- A refusal or a rejection doesn't end the judging of a former partner, but a dismissal for overcrowding
  does. The judging doesn't last longer if the other end disconnects too. A former partner's dismissal is
  listed just where a partner's would be.
