// Generates scripts for the network's tests. Each has ten nodes, of which only n0 to n4 ever do
// anything wrong.

pub type Culprit = Int where 0 <= it <= 4
pub type Second = Int where 0 <= it <= 9

pub type Mischief =
  | lazy
  | half_lazy
  | slow
  | very_slow
  | faulty
  | half_faulty
  | honest
  | flap
  | leave
  | cut
  | brief_cut
  | restore

// What befalls a node's links is none of its doing.
pub fn Mischief.is_blameless(self) -> Bool { self is :honest | :cut | :brief_cut | :restore }

// One step of a generated script's plot.
pub data Twist { second: Second, culprit: Culprit, mischief: Mischief }

// A test that calls this runs once with gossip off, and once with it on.
pub fn mischief_script(plot: [Twist], latency: Str = "0ms..250ms") -> Text {
  var text = """
    nodes n0..n9
    topic news all
    topic sport n2..n7
    link all all {latency} pick 3
    set mesh-size 2
    set mesh-max 3
    set mesh-own 1
    set wait 2s
    set fade 60%
    set gossip {each(0s, 2.5s)}
    at 0s publish n0,n9 news every 700ms
    at 0s publish n5 sport every 1s
    run 12s
    """
  for step in plot {
    Twist { second, culprit, mischief } = step
    action = match mischief {
      :lazy | :faulty | :honest => "{mischief.name} n{culprit}"
      :half_lazy => "lazy n{culprit} 50%"
      :half_faulty => "faulty n{culprit} 50%"
      :slow => "slow n{culprit} 300ms"
      :very_slow => "slow n{culprit} 3s"
      :flap => "disconnect n{culprit}\nat {second}.1s reconnect n{culprit}"
      :leave => "disconnect n{culprit}"
      :cut => "cut n{culprit} n3..n8"
      :brief_cut => "cut all n{culprit}\nat {second}.1s restore n{culprit} all"
      :restore => "restore n0..n6 n{culprit}"
    }

    text.add("\nat {second}s {action}")
  }

  text
}

pub type Few = Int where 0 <= it <= 2
pub type Latency = instant | even | uneven

// Settings that mischief_script doesn't try. The deadline only just fits the longest round trip.
pub data Setup {
  own: Few,
  others: Few,
  spare: Few,
  latency: Latency,
  has_quick_heartbeat: Bool,
  has_short_wait: Bool,
}

pub fn setup_script(setup: Setup, plot: [Twist]) -> Text {
  (latency, deadline) = match setup.latency {
    :instant => ("0ms", 1us)
    :even => ("100ms", 200ms)
    :uneven => ("0ms..400ms", 800ms)
  }

  """
    {mischief_script(plot, latency)}
    set deadline {deadline}
    set mesh-own {setup.own}
    set mesh-size {setup.own + setup.others}
    set mesh-max {setup.own + setup.others + setup.spare}
    set heartbeat {if setup.has_quick_heartbeat { 250ms } else { 1s }}
    set wait {if setup.has_short_wait { 1ms } else { 2s }}
    """
}
