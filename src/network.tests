// Broadcasts one packet at time 0, and returns when it reached each member.
fn arrival_times(edit network: Network) -> List<Int> {
  network.start_round()
  network.broadcast(0, 0, Packet {})
  var times = List.filled(network.scenario.honest(), 0)
  for now in 0..200 {
    for member, inbox in network.arrivals(now) {
      for _ in inbox {
        expect times[member] == 0
        times[member] = now
      }
    }
  }

  times
}

test "a broadcast reaches each honest member once, after 1 to `delay` ticks" {
  delay = each(1, 10, 14)
  var network = Network.new(Scenario { members: 300, delay }, 1)
  times = arrival_times(edit network)
  expect times.min() == 1 and times.max() == delay
  expect network.slowest == delay
}

test "a storm makes the far side late, and the network says by how much" (seed: u64) {
  var network = Network.new(Scenario { members: 80, storms: 100 }, seed)
  times = arrival_times(edit network)
  expect 1 <= times[0] <= 10
  expect network.slowest > 10 and times.max() == network.slowest

  network.start_round()
  expect network.slowest == 0
}
