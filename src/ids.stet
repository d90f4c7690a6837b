// Nodes, topics and messages are each numbered from 0. The types keep the three from being mixed
// up.

pub type Peer = distinct Int
pub type Topic = distinct Int
pub type MessageId = distinct Int
