// Lists some of a node's neighbors for each topic, so that work on one topic needn't go through the
// others. A neighbor goes by its position among the node's records, which never changes.
import ./ids { Topic }

pub type Roster { by_topic: Map<Topic, List<Int>> = Map() }
  claim every _, positions in @by_topic { is_ascending(positions) }

pub spec fn is_ascending(positions: [Int]) -> Bool {
  every later in 0..positions.size {
    every earlier in 0..later { positions[earlier] < positions[later] }
  }
}

pub fn Roster.new() -> Roster { Roster {} }

// These are in the order that the node met its neighbors, whichever was listed first. Packets are
// sent and lots are drawn in that order.
pub fn Roster.positions(self, topic: Topic) -> [Int] {
  claim is_ascending(result)

  if @by_topic.get(topic) is some(positions) { positions } else { [] }
}

pub spec fn Roster.has(self, topic: Topic, position: Int) -> Bool {
  opaque
  @positions(topic).has(position)
}

pub fn Roster.add(edit self, topic: Topic, position: Int) {
  claim every any_topic: Topic {
    every other: Int {
      @has(any_topic, other)
        == ((old self).has(any_topic, other) or (any_topic == topic and other == position))
    }
  }

  edit positions = @by_topic.get_or_insert(topic, [])
  index = positions.partition_point(other => other < position)
  if positions.get(index) != position { positions.insert(index, position) }
}

pub fn Roster.remove(edit self, topic: Topic, position: Int) {
  claim every any_topic: Topic {
    every other: Int {
      @has(any_topic, other)
        == ((old self).has(any_topic, other) and not (any_topic == topic and other == position))
    }
  }

  edit positions = @by_topic.get(topic) else return
  index = positions.partition_point(other => other < position)
  if positions.get(index) == position { _ = positions.remove(index) }
}
