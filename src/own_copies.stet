// Works out which of several copies of a library is a file's own: the one that it needs in the
// fewest steps.
import ./requests { Request }

// The best way from one file to another. It's a guess if every way that's as short has one.
data Way { steps: Int, is_guess: Bool }

fn Way.is_better_than(self, other: Way) -> Bool {
  @steps < other.steps or (@steps == other.steps and other.is_guess and not @is_guess)
}

// For each file, the ways to all that it needs. It reaches itself in no steps.
pub type Needs { ways: List<Map<Size, Way>> }

pub fn Needs.new(file_count: Size, requests: [Request]) -> Needs {
  by_asker = requests.filter(each => each.manner is :needed).group_by(each => each.asker)
  Needs { ways: List.filled_by(file_count, start => ways_from(start, by_asker)) }
}

fn ways_from(start: Size, by_asker: Map<Size, List<Request>>) -> Map<Size, Way> {
  var ways = Map<Size, Way>(), queue: List<Size> = [start], done = 0
  ways[start] = Way { steps: 0, is_guess: false }
  while queue.get(done) is some(file) {
    so_far = ways[file]
    for request in by_asker.get(file) else [] {
      way = Way { steps: so_far.steps + 1, is_guess: so_far.is_guess or request.is_guess }
      if ways.get(request.answer) is some(known) and not way.is_better_than(known) { continue }
      ways[request.answer] = way
      queue.push(request.answer)
    }

    done += 1
  }

  ways
}

// A tie can be a guess too, as when one needed name may have been either of two files.
pub data OwnCopy { file: Size? = none, is_guess: Bool = false }

pub fn Needs.own_copy(self, asker: Size, copies: Set<Size>) -> OwnCopy {
  var own = OwnCopy {}, fewest: Int? = none
  for file, way in @ways[asker] {
    if not copies.has(file) { continue }
    if fewest == way.steps {
      own = OwnCopy { file: none, is_guess: own.is_guess or way.is_guess }
    } else if not (fewest is some(steps) and steps < way.steps) {
      own = OwnCopy { file, is_guess: way.is_guess }
      fewest = way.steps
    }
  }

  own
}
