part of planner

// The gaps leave out no place that a movable section could have.
spec fn has_all_room(gaps: [Span], taken: [Span], capacity: Int, bad: [BadBlock]) -> Bool {
  every piece: Span {
    if piece.start < piece.end <= capacity
        and is_outside(piece, bad)
        and is_clear_of(piece, taken) {
      is_within(piece, gaps)
    }
  }
}

// Each movable section fits at its address, and no two of them overlap.
spec fn is_arrangement(addresses: [Int], requests: [Request], gaps: [Span]) -> Bool {
  addresses.size == requests.size and every i, request in requests {
    is_room_for(request, addresses[i], gaps) and every j, other in requests {
      i == j
        or request.position is not :movable(_)
        or other.position is not :movable(_)
        or addresses[i] + request.size <= addresses[j]
        or addresses[j] + other.size <= addresses[i]
    }
  }
}

spec fn is_room_for(request: Request, address: Int, gaps: [Span]) -> Bool {
  :movable(alignment) = request.position else return true
  Item { size: request.size, alignment }.fits_at(address, gaps)
}

// `sections` lists the movable requests in order, and `items` describes them.
spec fn are_movables(sections: [Size], items: [Item], requests: [Request]) -> Bool {
  sections.size == items.size
    and (every i, section in sections {
      section < requests.size
        and requests[section].size == items[i].size
        and requests[section].position == :movable(items[i].alignment)
        and every j in 0..i { sections[j] < section }
    })
    and every section, request in requests {
      request.position is not :movable(_) or any each in sections { each == section }
    }
}

spec fn starts_of(spans: [Span]) -> [Int] { spans.map(span => Int(span.start)) }

spec fn addresses_of(sections: [Size], addresses: [Int]) -> [Int] {
  sections.map(section => addresses.get(section) else 0)
}
