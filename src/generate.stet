// Makes up connected networks to experiment on.
import random { Rng }
import ./network { Cable, Length, Router }

// A grid has long paths, like a city's streets. An internet has a few large hubs, and short paths.
pub type Shape = grid | internet

pub type RouterCount = u32 where it >= 2

// Each link gets a length from 1 to `longest`.
pub fn cables(shape: Shape, size: RouterCount, longest: Length, seed: Int) -> List<Cable> {
  var rng = random.new(seed)
  pairs = match shape {
    :grid => grid(size)
    :internet => internet(size, edit rng)
  }

  pairs.map(((a, b)) => Cable { a, b, length: Length(1 + rng.below(longest)) })
}

// Writes the network as link_list reads it, with routers named r0, r1 and so on.
pub fn link_list(cables: [Cable]) -> Text {
  var text = ""
  for cable in cables {
    text.add("r{cable.a} r{cable.b}")
    if cable.length > 1 { text.add(" {cable.length}") }
    text.push('\n')
  }

  text
}

// The last row may be short.
fn grid(size: Int) -> List<(Router, Router)> {
  width = size.isqrt()
  var pairs = List<(Router, Router)>()
  for number in 1..size {
    if number % width > 0 { pairs.push((Router(number - 1), Router(number))) }
    if number >= width { pairs.push((Router(number - width), Router(number))) }
  }

  pairs
}

// Each new router joins one or two older ones, and favors those that already have many links, as in
// Barabási and Albert's model.
fn internet(size: RouterCount, edit rng: Rng) -> List<(Router, Router)> {
  var pairs: List<(Router, Router)> = [(0, 1)]
  for number in 2..Int(size) {
    first = random_end(pairs, edit rng)
    second = random_end(pairs, edit rng)
    pairs.push((first, Router(number)))
    if second != first { pairs.push((second, Router(number))) }
  }

  pairs
}

fn random_end(pairs: [(Router, Router)], edit rng: Rng) -> Router {
  (a, b) = pairs[rng.below(pairs.size)]
  if rng.below(2) == 0 { a } else { b }
}
