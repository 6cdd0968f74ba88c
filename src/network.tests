import ./helpers { drawn }

// Broadcasts one packet at time 0, and returns when it reached each member.
fn arrival_times(edit network: Network) -> List<Int> {
  network.start_round()
  network.broadcast(0, 0, Packet {})
  var times = List.filled(network.scenario.honest(), 0)
  for now in 0..200 {
    for member, inbox in network.arrivals(now) {
      for _ in inbox {
        expect times[member] == 0
        times[member] = now
      }
    }
  }

  times
}

test "a broadcast reaches each honest member once, after 1 to `delay` ticks" {
  delay = each(1, 10, 14)
  var network = Network.new(Scenario { village: drawn(members: 300), delay }, 1)
  times = arrival_times(edit network)
  expect times.min() == 1 and times.max() == delay
  expect network.slowest == delay
}

test "a storm makes the far side late, and the network says by how much" (seed: u64) {
  var network = Network.new(Scenario { village: drawn(members: 80), storms: 100 }, seed)
  times = arrival_times(edit network)
  expect 1 <= times[0] <= 10
  expect network.slowest > 10 and times.max() == network.slowest

  network.start_round()
  expect network.slowest == 0
}

type Honest = Int where 2 <= it <= 30

test "in a village of any size, a storm cuts off half of the honest members" (
  honest: Honest,
  seed: u64,
) {
  var network =
    Network.new(Scenario { village: drawn(members: honest + 2, liars: 2), storms: 100 }, seed)
  late = arrival_times(edit network).count(time => time > 10)
  expect (2 * late - honest).abs() <= 1
}

test "in a village of any size, storms come in the share of the rounds that was asked for" {
  members = each(2, 3, 4, 9)
  (storms, low, high) = each((0, 0, 0), (30, 260, 340), (100, 1000, 1000))
  var network = Network.new(Scenario { village: drawn(members, liars: 0), storms }, 1), stormy = 0
  for round in 0..1000 {
    network.start_round()
    network.broadcast(round * 61, 0, Packet {})
    if network.slowest > 10 { stormy += 1 }
  }

  expect low <= stormy <= high
}

test "a storm can cut a member off from any other" {
  var is_parted = [false; 6]
  for seed in 0..20 {
    var network =
      Network.new(Scenario { village: drawn(members: 6, liars: 0), storms: 100 }, u64(seed))
    for member, time in arrival_times(edit network) {
      if time > 10 { is_parted[member] = true }
    }
  }

  expect is_parted == [false, true, true, true, true, true]
}
