// Why the search finds the best way to each file.
part of own_copies

spec fn lists_needs(by_asker: Map<Size, List<Request>>, requests: [Request]) -> Bool {
  every asker: Size {
    every request: Request {
      (by_asker.get(asker) is some(steps) and steps.has(request))
        == (requests.has(request) and request.manner is :needed and request.asker == asker)
    }
  }
}

spec fn are_real(ways: Map<Size, Way>, start: Size, requests: [Request]) -> Bool {
  every file, way in ways {
    way.steps >= 0 and (way.is_guess or needs_in(requests, start, file, way.steps, true))
  }
}

spec fn are_best(ways: Map<Size, Way>, start: Size, requests: [Request]) -> Bool {
  begins_at(ways, start) and every request in requests { is_followed(request, ways) }
}

spec fn begins_at(ways: Map<Size, Way>, start: Size) -> Bool {
  ways.get(start) is some(way) and way.steps == 0
}

// Taking this step wouldn't give a shorter way.
spec fn is_followed(request: Request, ways: Map<Size, Way>) -> Bool {
  if request.manner is :needed and ways.get(request.asker) is some(before) {
    ways.get(request.answer) is some(after) and after.steps <= before.steps + 1
  } else {
    true
  }
}

proof fn no_way_is_shorter(ways: Map<Size, Way>, start: Size, requests: [Request], steps: Int) {
  require are_best(ways, start, requests)
  claim every file: Size {
    if needs_in(requests, start, file, steps, false) {
      ways.get(file) is some(way) and way.steps <= steps
    }
  }

  if steps > 0 { no_way_is_shorter(ways, start, requests, steps - 1) }
}

proof fn fewest_steps_win(
  ways: Map<Size, Way>,
  start: Size,
  requests: [Request],
  file: Size,
  other: Size,
) {
  require are_real(ways, start, requests), are_best(ways, start, requests)
  require ways.has(file), not ways[file].is_guess
  require other == file or not ways.has(other) or ways[file].steps < ways[other].steps
  claim is_surely_nearer(requests, start, file, other)

  prove every count in 0..=ways[file].steps {
    (other == file and count == ways[file].steps)
      or not needs_in(requests, start, other, count, false)
  } by {
    no_way_is_shorter(ways, start, requests, count)
  }
}
