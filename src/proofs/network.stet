part of network

// Laying out the links

spec fn is_laid_out(starts: [Size], links: [Link], rows: [List<Link>]) -> Bool {
  opaque
  starts.size == rows.size + 1 and every from in 0..rows.size {
    starts[from] <= starts[from + 1] <= links.size
      and links[starts[from]..starts[from + 1]] == rows[from]
  }
}

spec fn joins(cable: Cable, from: Int, to: Int) -> Bool {
  from != to and ((cable.a == from and cable.b == to) or (cable.a == to and cable.b == from))
}

// Each link is one of the cables, and each cable has a link from both ends that's no longer.
spec fn is_wired(rows: [List<Link>], cables: [Cable]) -> Bool {
  opaque
  (every from in 0..rows.size {
    every link in rows[from] {
      any cable in cables { joins(cable, from, link.to) and cable.length == link.length }
    }
  })
    and every cable in cables {
      if cable.a != cable.b {
        (cable.a >= rows.size or has_link(rows[cable.a], cable.b, cable.length))
          and (cable.b >= rows.size or has_link(rows[cable.b], cable.a, cable.length))
      }
    }
}

spec fn flipped(cable: Cable) -> Cable { Cable { ..cable, a: cable.b, b: cable.a } }

spec fn are_ends_of(ends: [Cable], cables: [Cable]) -> Bool {
  opaque
  every end: Cable {
    ends.has(end) == (end.a != end.b and (cables.has(end) or cables.has(flipped(end))))
  }
}

spec fn is_grouped(ends: [Cable]) -> Bool {
  every j in 0..ends.size {
    every i in 0..j {
      ends[i].a < ends[j].a or (ends[i].a == ends[j].a and ends[i].b <= ends[j].b)
    }
  }
}

spec fn is_by_neighbor(row: [Link]) -> Bool {
  every j in 0..row.size {
    every i in 0..j { row[i].to < row[j].to }
  }
}

spec fn is_first_end(ends: [Cable], router: Int, at: Int) -> Bool {
  0 <= at <= ends.size and every i in 0..ends.size { (i < at) == (ends[i].a < router) }
}

// Whether the row has the router's links for the first `count` ends.
spec fn is_row(ends: [Cable], count: Int, router: Int, row: [Link]) -> Bool {
  (every link in row {
    any end in ends {
      end.a == router and end.b == link.to and end.length == link.length
    }
  })
    and every i in 0..ends.size {
      if i < count and ends[i].a == router { has_link(row, ends[i].b, ends[i].length) }
    }
}

proof fn rows_are_wired(rows: [List<Link>], ends: [Cable], cables: [Cable]) {
  require are_ends_of(ends, cables),
    every from in 0..rows.size { is_row(ends, ends.size, from, rows[from]) }
  claim is_wired(rows, cables)

  prove every cable in cables {
    if cable.a != cable.b { ends.has(cable) and ends.has(flipped(cable)) }
  }
}

spec fn Adjacency.first_length(self) -> Length { @links.first()?.length else 1 }

// Numbering the routers

spec fn has_no_repeats(order: [Router]) -> Bool {
  every j in 0..order.size {
    every i in 0..j { order[i] != order[j] }
  }
}

spec fn lists_each_once(order: [Router]) -> Bool {
  has_no_repeats(order)
    and (every router in order { router < order.size })
    and every position in 0..order.size {
      any router in order { router == position }
    }
}

spec fn marks_each_once(is_listed: [Bool], order: [Router]) -> Bool {
  opaque
  has_no_repeats(order)
    and order.size == is_listed.count(is_set => is_set)
    and (every router in order { router < is_listed.size and is_listed[router] })
    and every position in 0..is_listed.size {
      if is_listed[position] {
        any router in order { router == position }
      }
    }
}

spec fn is_inverse(order: [Router], numbers: [Router]) -> Bool {
  numbers.size == order.size <= 1 << 32
    and (every i in 0..order.size { order[i] < order.size and numbers[order[i]] == i })
    and every i in 0..order.size { numbers[i] < order.size and order[numbers[i]] == i }
}

spec fn neighbors_are_in(rows: [List<Link>], routers: [Router], listed: [Router]) -> Bool {
  every router in routers {
    router < rows.size and every link in rows[router] { listed.has(link.to) }
  }
}

// Whether the first `end` routers in the order only have links to each other.
spec fn is_closed(rows: [List<Link>], order: [Router], end: Int) -> Bool {
  opaque
  0 <= end <= order.size and neighbors_are_in(rows, order[..end], order[..end])
}

proof fn part_is_added(rows: [List<Link>], parts: [Part], before: [Router], after: [Router]) {
  require before.is_prefix_of(after),
    before.size < after.size <= 1 << 56,
    is_split(parts, before.size)
  require every part in parts { is_closed(rows, before, part.end) }
  claim every part in parts { is_closed(rows, after, part.end) }

  claim is_split(parts + [Part { first: before.size, end: after.size }], after.size)
}

proof fn border_is_kept(
  given: [List<Link>],
  cables: [Cable],
  order: [Router],
  numbers: [Router],
  rows: [List<Link>],
  renumbered: [Cable],
  border: Int,
) {
  require given.size == order.size, is_inverse(order, numbers), is_closed(given, order, border)
  require is_wired(given, cables), is_wired(rows, renumbered), renumbered.size == cables.size
  require every i in 0..cables.size {
    cables[i].a < order.size
      and cables[i].b < order.size
      and renumbered[i].a == numbers[cables[i].a]
      and renumbered[i].b == numbers[cables[i].b]
  }

  claim no_link_crosses(rows, border)
}
