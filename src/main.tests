// These tests call the commands directly, to limit their memory or to give them a generated
// network. Those that run the real main are in end_to_end/.
import random
import tasks
import ./network { Cable, Length }
import ./route { every_route }
import ./samples { network_of, numbered, routers, star }

// Checks a word of the line that starts with `start`. It has to be within half a hundredth of the
// lengths' average, and not a whole half below it.
fn check_average(printed: Str, start: Str, place: Int, lengths: [Int]) {
  line = printed.lines().first_where(line => line.starts_with(start)) else panic("no such line")
  word = line.words().list()[place].replace(",", "")
  expect word.cut('.').1?.size == 2

  hundredths = i128(word.replace(".", "").to_int() else panic("it's a number"))
  total = lengths.sum(length => i128(length))
  expect (2 * hundredths - 1) * lengths.size <= 200 * total < (2 * hundredths + 1) * lengths.size
}

fn route_lengths(network: Network, chosen: [Router]) -> List<Int> {
  every_route(network, Scheme(network, chosen))
    .filter(sent => sent.source != sent.destination)
    .map(sent => sent.length)
}

// A ring has long routes, and many detours. With no landmarks, each route is a shortest path.
fn check_averages_on_a_ring(size: Size, longest: Length, seed: u32) {
  var rng = random.new(seed)
  network = numbered(size, List.filled_by(size, i => Cable {
    a: Router(i),
    b: Router((i + 1) % size),
    length: Length(longest - rng.below(min(longest, 1000))),
  }))

  [first, second] = rng.sample(routers(network), 2) else panic("there are two routers")
  (shortest, before) = (route_lengths(network, []), route_lengths(network, [first]))
  traffic = Traffic { packets: size * size }
  choice = Choice { landmarks: none, pick: none, at: [network.names[first]] }
  summed_up = summary(network, choice, traffic, Extras {})
  check_average(summed_up, "Average length:", 2, before)
  check_average(summed_up, "Average length:", 4, shortest)

  sweep = Sweep { landmarks: [1], pick: [:random], seed }
  compared = comparison(network, sweep, traffic, Extras {})
  picked = landmarks.pick(network, :random, 1, seed)
  check_average(compared, "random", 7, route_lengths(network, picked))
  check_average(compared, "full table", 5, shortest)

  changed =
    change_report(network, Choice { ..choice, add: [network.names[second]], drop: choice.at })
  after = route_lengths(network, [second])
  for (start, sign) in [("Shorter:", -1), ("Longer:", 1)] {
    gains = List.filled_by(after.size, i => sign * (after[i] - before[i])).filter(gain => gain > 0)
    if not gains.is_empty() { check_average(changed, start, 3, gains) }
  }
}

// The 600 routes of 25 routers often average an exact half, such as 1.005, that no float holds.
test "every average of lengths is the true one, rounded half up" (extra: u8, seed: u32) {
  check_averages_on_a_ring(each(2 + Int(extra) % 24, 25), each(9, 4_294_967_295), seed)
}

test "averages are true where the lengths add up to more than a float holds exactly" {
  set_time_limit(120s)
  check_averages_on_a_ring(256, 4_294_967_295, 2)
}

test "a packet for every pair doesn't fill memory" {
  set_time_limit(120s)
  network = star(1500)
  text = tasks.isolated(limits: tasks.Limits { memory: 32 << 20 }, () => {
    summary(
      network,
      Choice { landmarks: none, pick: none, at: ["r0"] },
      Traffic { packets: 1_000_000_000 },
      Extras {},
    )
  })

  expect text.contains("Packets: 2,248,500, one each way")
}

// Memory has to stay level whether the packets are random or for every pair, and whether each
// destination has many of them or few. Even 16 bytes kept for each would be too much.
test "no command's memory grows with its packets" {
  set_time_limit(120s)
  (part_count, part_size, packets) = each((1, 2000, 2_500_000), (250, 101, 2_525_000))
  is_comparison = each(false, true)
  links = List.filled_by(part_count, part => {
    List.filled_by(part_size - 1, tip => "middle{part} tip{part}.{tip}").join(",")
  })

  network = network_of(links.join(","))
  text = tasks.isolated(limits: tasks.Limits { memory: 32 << 20 }, () => {
    if is_comparison {
      comparison(
        network,
        Sweep { landmarks: [Size(part_count)], pick: [:hubs] },
        Traffic { packets },
        Extras {},
      )
    } else {
      summary(
        network,
        Choice { landmarks: Size(part_count), pick: :hubs, at: [] },
        Traffic { packets },
        Extras {},
      )
    }
  })

  expect text.contains("Packets: {packets.with_commas()}, ")
}

// The warning relies on this. The grid has no landmark, so each set of tables takes 22 MB.
test "change holds one set of tables at a time" {
  set_time_limit(120s)
  island = Cable { a: 3600, b: 3601, length: 1 }
  network = numbered(3602, generate.cables(:grid, 3600, 1, 1) + [island])
  text = tasks.isolated(limits: tasks.Limits { memory: 36 << 20 }, () => {
    change_report(network, Choice { landmarks: none, pick: none, at: ["r3600"], add: ["r3601"] })
  })

  expect text.contains("Routers with another nearest landmark: 1\n")
}
