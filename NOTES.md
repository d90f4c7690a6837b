# Notes

## Open questions
- **Which partners did a node "choose itself"?** Here they're the neighbors that it dialed, and not
  the ones that dialed it. Counting whoever it invited would let a crowd that dials in fill its mesh.
- **What is a duty?** Here, a partner that's sent a message has to show in time that it's passing the
  message on: it sends its own copy back, or a receipt if no copy is due. Without receipts, an honest
  node far from the publisher would look just like a lazy one. A peer that forged receipts would
  escape this penalty, though it would earn no credit. No scripted peer forges them.
- **Is a score for each topic?** Here a neighbor has one score, so rubbish on one topic costs it every
  mesh. Waiting periods are for each topic.

## Rules that must always hold
1. A neighbor with a negative score is never invited into a mesh, and can't invite itself in.
2. Reconnecting doesn't erase a penalty. Only time makes one fade.
3. Nothing shortens a waiting period, and nobody rejoins a mesh during one.
4. Only one neighbor earns first-delivery credit for a message.
5. Rubbish is never delivered or passed on, and doesn't keep the real message out.
6. A node that trims its mesh keeps some partners that it chose itself.
7. Every dismissal is shown with its true reason, and a peer that does its share isn't blamed.
