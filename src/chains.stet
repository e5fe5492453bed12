// Finds the chain of requirements behind each loaded file.
part proofs/chains

import graph
import ./requests { Request }

// The steps are requests that join up, and end at the file.
spec fn ends_at(steps: [Request], file: Size, requests: [Request]) -> Bool {
  (steps.last()?.answer else file) == file
    and (every step in steps { requests.has(step) })
    and every i in 1..steps.size { steps[i - 1].answer == steps[i].asker }
}

spec fn is_chain(steps: [Request], starts: [Size], file: Size, requests: [Request]) -> Bool {
  starts.has(steps.first()?.asker else file) and ends_at(steps, file, requests)
}

// The files that requests lead to from any of `starts`.
type Search {
  starts: List<Size>,
  requests: List<Request>,
  reached: List<Size>,
  last_steps: List<Request?>,  // the request that brought each file in
}
  claim leads_back_to(@last_steps, @reached, @starts, @requests)
  claim every start in @starts { @reached.has(start) }
  claim is_closed(@reached, @requests)

// It goes breadth first, so each chain is as short as any.
fn Search.new(file_count: Size, starts: [Size], requests: [Request]) -> Search {
  claim result.starts == starts and result.requests == requests

  var reached = copy starts, last_steps: List<Request?> = List.filled(file_count, none), done = 0
  while reached.get(done) is some(file) {
    invariant leads_back_to(last_steps, reached, starts, requests)
    invariant every request in requests {
      if reached[..done].has(request.asker) { reached.has(request.answer) }
    }

    for request in requests {
      if request.asker == file and not reached.has(request.answer) {
        reached.push(request.answer)
        last_steps[request.answer] = request
      }
    }

    done += 1
  }

  Search { starts, requests, reached, last_steps }
}

fn Search.chain_to(self, file: Size) -> List<Request>? {
  claim if result is some(chain) { is_chain(chain, @starts, file, @requests) }
  claim every way: List<Request> {
    if is_chain(way, @starts, file, @requests) { result is not none }
  }

  prove every way: List<Request> {
    if is_chain(way, @starts, file, @requests) { @reached.has(file) }
  } by {
    chain_stays_inside(@reached, @requests, way, file)
  }

  if not @reached.has(file) { return none }

  var chain = List<Request>(), first = file
  while @last_steps[first] is some(step) {
    invariant first == (chain.first()?.asker else file) and @reached.has(first)
    invariant ends_at(chain, file, @requests)

    chain.insert(0, step)
    first = step.asker
  }

  chain
}

pub type Chains {
  pub readonly requests: List<Request>,
  pub readonly program: Size?,
  pub readonly origins: List<Size>,  // the files that a chain may begin at
  searches: List<Search>,            // in order of preference
}
  claim every search in @searches {
    (every request in search.requests { @requests.has(request) })
      and every start in search.starts { @origins.has(start) }
  }
  claim any search in @searches { search.starts == @origins and search.requests == @requests }
  claim if @program is some(program) {
    @searches.first() is some(best)
      and best.starts == [program]
      and best.requests == sure_ones(@requests)
  }

fn sure_ones(requests: [Request]) -> List<Request> {
  claim every request: Request {
    result.has(request) == (requests.has(request) and not request.is_guess)
  }

  requests.filter(request => not request.is_guess)
}

// A chain with no guess in it is preferred, then one that begins at the program, then a short one.
pub fn Chains.new(file_count: Size, program: Size?, requests: [Request]) -> Chains {
  claim result.requests == requests and result.program == program

  just_program: List<Size> = if program is some(first) { [first] } else { [] }
  origins = just_program + unasked_files(file_count, program, requests)
  sure = sure_ones(requests)
  searches: List<Search> = [
    Search(file_count, just_program, sure),
    Search(file_count, origins, sure),
    Search(file_count, just_program, requests),
    Search(file_count, origins, requests),
  ]

  Chains { requests, program, origins, searches }
}

// Returns the files that nothing asks for. Where files only ask for each other, one stands for all.
fn unasked_files(file_count: Size, program: Size?, requests: [Request]) -> List<Size> {
  edges = requests.map(request => (Int(request.asker), Int(request.answer)))
  needs = graph.Graph.from_edges(file_count, edges) else panic("requests are between loaded files")
  cycle_of = needs.strongly_connected_components().labels

  var explained = Set<u32>()
  if program is some(first) { explained.add(cycle_of[first]) }
  for (asker, answer) in edges {
    if cycle_of[asker] != cycle_of[answer] { explained.add(cycle_of[answer]) }
  }

  var files = List<Size>()
  for file, cycle in cycle_of {
    if not explained.has(cycle) { files.push(file) }
    explained.add(cycle)
  }

  files
}

pub fn Chains.leading_to(self, file: Size) -> List<Request> {
  // Every step is a request, each begins where the one before ended, and the last ends at the file.
  claim ends_at(result, file, @requests)

  // If any chain leads to the file from an origin, so does this one.
  claim every way: List<Request> {
    if is_chain(way, @origins, file, @requests) { is_chain(result, @origins, file, @requests) }
  }

  // If any leads there from the program without a guess, so does this one.
  claim every way: List<Request> {
    if @program is some(program) and is_chain(way, [program], file, sure_ones(@requests)) {
      is_chain(result, [program], file, sure_ones(@requests))
    }
  }

  for search in @searches {
    if search.chain_to(file) is some(chain) { return chain }
  }

  panic("every file is an origin, or is asked for by way of one")
}
