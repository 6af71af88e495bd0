// Finds the questions that others lead to. Each is named by its position in the client's list.

// Where a reader goes from each question: to its parts, and perhaps along its pointers.
pub type Links = List<List<Size>>

pub fn reached_from(starts: [Size], links: Links) -> Set<Size> {
  claim is_closed(result, links), every start in starts { result.has(start) }
  claim is_reached_from(result, starts, links)

  var reached = Set.of(starts), waiting = copy starts
  while waiting.pop() is some(from) {
    // All that's been found belongs, and only those that are waiting can lead to more.
    invariant is_reached_from(reached, starts, links)
    invariant every other in waiting { reached.has(other) }
    invariant is_closed_but_for(waiting, reached, links)

    for done, to in links[from] {
      invariant is_reached_from(reached, starts, links) and reached.has(from)
      invariant every other in waiting { reached.has(other) }
      invariant every other in links[from][..done] { reached.has(other) }
      invariant is_closed_but_for(waiting + [from], reached, links)

      if reached.add(to) { waiting.push(to) }
    }
  }

  reached
}

pub spec fn is_closed(group: Set<Size>, links: Links) -> Bool {
  every from, next in links {
    if group.has(from) {
      every to in next { group.has(to) }
    }
  }
}

spec fn is_closed_but_for(waiting: [Size], group: Set<Size>, links: Links) -> Bool {
  every from, next in links {
    if group.has(from) and not waiting.has(from) {
      every to in next { group.has(to) }
    }
  }
}

// Nothing in `reached` can be kept apart from the starts.
pub spec fn is_reached_from(reached: Set<Size>, starts: [Size], links: Links) -> Bool {
  every group: Set<Size> {
    if is_closed(group, links) and every start in starts { group.has(start) } {
      every other in reached { group.has(other) }
    }
  }
}
