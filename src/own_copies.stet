// Works out which of several copies of a library is a file's own: the one that it needs in the
// fewest steps.
part proofs/own_copies

import ./requests { Request }

// That many steps of `needs` lead from one file to the other. If `surely`, none of them is a guess.
pub spec fn needs_in(requests: [Request], from: Size, to: Size, steps: Int, surely: Bool) -> Bool {
  if steps <= 0 { return steps == 0 and from == to }
  any last in requests {
    last.manner is :needed
      and last.answer == to
      and not (surely and last.is_guess)
      and needs_in(requests, from, last.asker, steps - 1, surely)
  }
}

// Steps with no guess lead to `file`. It takes more to reach `other`, or as many if that's `file`.
pub spec fn is_surely_nearer(requests: [Request], asker: Size, file: Size, other: Size) -> Bool {
  any steps: Int {
    needs_in(requests, asker, file, steps, true) and every count in 0..=steps {
      (other == file and count == steps) or not needs_in(requests, asker, other, count, false)
    }
  }
}

// The best way from one file to another. It's a guess if every way that's as short has one.
data Way { steps: Int, is_guess: Bool }

fn Way.is_better_than(self, other: Way) -> Bool {
  @steps < other.steps or (@steps == other.steps and other.is_guess and not @is_guess)
}

// For each file, the ways to all that it needs. It reaches itself in no steps.
pub type Needs { pub readonly requests: [Request], ways: List<Map<Size, Way>> }
  claim every start, found in @ways {
    are_real(found, start, @requests) and are_best(found, start, @requests)
  }

pub fn Needs.new(file_count: Size, requests: [Request]) -> Needs {
  claim result.requests == requests

  by_asker = requests.filter(each => each.manner is :needed).group_by(each => each.asker)
  Needs {
    requests,
    ways: List.filled_by(file_count, start => ways_from(start, requests, by_asker)),
  }
}

fn ways_from(
  start: Size,
  requests: [Request],
  by_asker: Map<Size, List<Request>>,
) -> Map<Size, Way> {
  proved require lists_needs(by_asker, requests)
  claim are_real(result, start, requests) and are_best(result, start, requests)

  var ways = Map<Size, Way>(), queue: List<Size> = [start], done = 0
  ways[start] = Way { steps: 0, is_guess: false }
  while queue.get(done) is some(file) {
    invariant are_real(ways, start, requests) and begins_at(ways, start)
    invariant every request in requests {
      queue[done..].has(request.asker) or is_followed(request, ways)
    }

    so_far = ways[file]
    steps = by_asker.get(file) else []
    for at, request in steps {
      invariant done < queue.size
      invariant are_real(ways, start, requests) and begins_at(ways, start)
      invariant ways.get(file) == so_far
      invariant every each in requests {
        queue[done + 1..].has(each.asker) or steps[at..].has(each) or is_followed(each, ways)
      }

      way = Way { steps: so_far.steps + 1, is_guess: so_far.is_guess or request.is_guess }
      if ways.get(request.answer) is some(known) and not way.is_better_than(known) { continue }
      ways[request.answer] = way
      queue.push(request.answer)
    }

    done += 1
  }

  ways
}

// A tie can be a guess too, as when one needed name may have been either of two files.
pub data OwnCopy { file: Size? = none, is_guess: Bool = false }

pub fn Needs.own_copy(self, asker: Size, copies: Set<Size>) -> OwnCopy {
  // An own copy that's no guess is one of the copies, and is nearer than all the rest.
  claim if result.file is some(own) and not result.is_guess {
    copies.has(own) and every other in copies { is_surely_nearer(@requests, asker, own, other) }
  }

  ways = @ways[asker]
  needed = ways.keys().filter(file => copies.has(file))
  first = needed.min_by(file => ways[file].steps) else return OwnCopy {}
  nearest = needed.filter(file => ways[file].steps == ways[first].steps)
  is_guess = nearest.any(file => ways[file].is_guess)
  if nearest.any(file => file != first) { return OwnCopy { file: none, is_guess } }

  prove every other in copies { is_guess or is_surely_nearer(@requests, asker, first, other) } by {
    if not is_guess { fewest_steps_win(ways, asker, @requests, first, other) }
  }

  OwnCopy { file: first, is_guess }
}
