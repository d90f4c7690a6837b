const news = Topic(0)
const sport = Topic(1)

fn both_topics() -> Connection {
  Connection { is_dialed: false, topics: Frozen.of(Set.of([news, sport])) }
}

fn connected() -> Neighbor {
  var neighbor = Neighbor()
  neighbor.gain_link(both_topics())
  neighbor
}

test "only a connected subscriber can be a partner" {
  expect Neighbor().refusal(news, 0s) == :not_subscribed
  expect connected().refusal(Topic(2), 0s) == :not_subscribed
  expect connected().refusal(news, 0s) is none
}

test "a penalty outlasts the connection, and covers every topic" {
  var neighbor = connected()
  neighbor.admit(news, 0s)
  neighbor.penalize_invalid(Tuning {})
  neighbor.lose_link(judged_until: 2s)
  neighbor.gain_link(both_topics())
  expect not neighbor.is_partner(news)
  expect neighbor.reputation.score() == -20
  expect neighbor.refusal(each(news, sport), 1h) == :negative_score
}

test "a waiting period outlasts the connection and a shorter wait, and covers one topic" {
  var neighbor = connected()
  neighbor.keep_out(news, 10s)
  neighbor.lose_link(judged_until: 2s)
  neighbor.gain_link(both_topics())
  neighbor.keep_out(news, 3s)
  expect neighbor.refusal(news, 10s - 1us) == :waiting
  expect neighbor.refusal(news, 10s) is none
  expect neighbor.refusal(sport, 0s) is none
}

test "a duty that's late or unanswered is missed once, even after a reconnection" {
  var neighbor = connected()
  for id in 0..3 { neighbor.assign_duty(MessageId(id), 1s) }
  neighbor.answer_duty(MessageId(0), 1s)
  neighbor.age(1s, Tuning {})
  expect neighbor.reputation.missed == 0

  neighbor.answer_duty(MessageId(1), 1s + 1us)
  neighbor.lose_link(judged_until: 2s)
  neighbor.gain_link(both_topics())
  neighbor.age(2s, Tuning {})
  expect neighbor.reputation.missed == 4

  neighbor.age(3s, Tuning {})
  expect neighbor.reputation.missed == 3.8
}
