// Adds up who got the messages that were published.
import ./history { Listener, Publication, Role }
import ./ids { Topic }

// It has one delay for each delivery that was made.
pub data Tally { expected: Size = 0, delays: List<Duration> = [], fetched: Size = 0 }

fn Tally.add(edit self, listener: Listener) {
  @expected += 1
  if listener.delay is some(delay) { @delays.push(delay) }
  if listener.was_fetched { @fetched += 1 }
}

// Returns the coverage in whole parts of `scale`, or none if nobody was expected to get anything.
pub fn Tally.share(self, scale: u16) -> Int? {
  claim (result is none) == (@expected == 0)

  // It's rounded down, so full coverage is never shown when a delivery is missing.
  claim if result is some(parts) {
    parts * @expected <= @delays.size * scale < (parts + 1) * @expected
  }

  if @expected == 0 { return none }
  @delays.size * scale / @expected
}

// Of two in the middle, it's the shorter.
pub fn Tally.median_delay(self) -> Duration? {
  if @delays.is_empty() { none } else { @delays.sorted()[(@delays.size - 1) / 2] }
}

pub fn by_topic_and_role(publications: [Publication]) -> Map<(Topic, Role), Tally> {
  var tallies = Map<(Topic, Role), Tally>()
  for publication in publications {
    for _, listener in publication.audience {
      tallies.get_or_insert((publication.topic, listener.role), Tally {}).add(listener)
    }
  }

  tallies
}

// Tallies the honest listeners, by the start of the period in which a message was published.
pub fn over_time(publications: [Publication], period: Duration) -> Map<Duration, Tally> {
  var tallies = Map<Duration, Tally>()
  for publication in publications {
    start = publication.at.round_down(period)
    for _, listener in publication.audience {
      if listener.role == :honest { tallies.get_or_insert(start, Tally {}).add(listener) }
    }
  }

  tallies
}
