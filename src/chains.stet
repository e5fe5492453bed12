// Finds the chain of requirements behind each loaded file.
part proofs/chains

import graph
import ./requests { Request }

// The steps are requests that join up, and lead from one file to another.
spec fn is_chain(steps: [Request], from: Size, to: Size, requests: [Request]) -> Bool {
  (steps.first()?.asker else to) == from
    and (steps.last()?.answer else from) == to
    and (every step in steps { requests.has(step) })
    and every i in 1..steps.size { steps[i - 1].answer == steps[i].asker }
}

spec fn has_no_guess(steps: [Request]) -> Bool {
  every step in steps { not step.is_guess }
}

// `last_steps` has the request that brought each file in, or none for a file that begins a chain.
data Search { last_steps: List<Request?>, reached: List<Size> = [] }

pub type Chains {
  pub readonly requests: List<Request>,
  pub readonly program: Size?,
  pub readonly origins: List<Size>,  // the files that a chain may begin at
  search: Search,
  from_program: ProofOnly<List<Size>>,  // the files that the program surely brought in
}
  claim @search.leads_back_to(@origins, @requests)
  claim every origin in @origins { @search.reached.has(origin) }
  claim is_closed(@search.reached, @requests, follows_guesses: true)
  claim @search.surely_leads_back(@from_program, @program)
  claim if @program is some(first) { @from_program.has(first) and @origins.has(first) }
  claim is_closed(@from_program, @requests, follows_guesses: false)

// A chain with no guess in it is preferred, then one that begins at the program, then a short one.
pub fn Chains.new(file_count: Size, program: Size?, requests: [Request]) -> Chains {
  claim result.requests == requests and result.program == program

  var search = Search { last_steps: List.filled(file_count, none) }, origins = List<Size>()
  if program is some(first) { origins.push(first) }
  search.reached = origins
  search.spread(requests, follows_guesses: false)
  spec from_program = search.reached
  prove search.surely_leads_back(from_program, program)

  origins += unasked_files(file_count, program, requests)
  prove search.leads_back_to(origins, requests)
  search.reached += origins.filter(file => not search.reached.has(file))
  search.spread(requests, follows_guesses: false)
  search.spread(requests, follows_guesses: true)
  Chains { requests, program, origins, search, from_program: proof_only(from_program) }
}

// Goes breadth first from the files that have been reached.
fn Search.spread(edit self, requests: [Request], follows_guesses: Bool) {
  claim @extends(old self, requests, follows_guesses)
  claim is_closed(@reached, requests, follows_guesses)

  var done = 0
  while @reached.get(done) is some(file) {
    invariant every request in requests {
      if @reached[..done].has(request.asker) and (follows_guesses or not request.is_guess) {
        @reached.has(request.answer)
      }
    }

    for request in requests {
      invariant @extends(old self, requests, follows_guesses)

      if request.asker != file or (request.is_guess and not follows_guesses) { continue }
      if not @reached.has(request.answer) {
        @reached.push(request.answer)
        @last_steps[request.answer] = request
      }
    }

    done += 1
  }
}

// Returns the files that nothing asks for. Where files only ask for each other, one stands for all.
fn unasked_files(file_count: Size, program: Size?, requests: [Request]) -> List<Size> {
  edges = requests.map(request => (Int(request.asker), Int(request.answer)))
  needs = graph.Graph.from_edges(file_count, edges) else panic("requests are between loaded files")
  cycle_of = needs.strongly_connected_components().labels

  var explained = Set<u32>()
  if program is some(first) { explained.add(cycle_of[first]) }
  for (asker, answer) in edges {
    if cycle_of[asker] != cycle_of[answer] { explained.add(cycle_of[answer]) }
  }

  var files = List<Size>()
  for file, cycle in cycle_of {
    if not explained.has(cycle) { files.push(file) }
    explained.add(cycle)
  }

  files
}

pub fn Chains.leading_to(self, file: Size) -> List<Request> {
  // Every step is a request, each begins where the one before ended, and the last ends at the file.
  claim every step in result { @requests.has(step) }
  claim every i in 1..result.size { result[i - 1].answer == result[i].asker }
  claim if result.last() is some(step) { step.answer == file }

  // If any chain leads to the file from an origin, so does this one.
  claim every way: List<Request> {
    every origin in @origins {
      if is_chain(way, origin, file, @requests) { @origins.has(result.first()?.asker else file) }
    }
  }

  // If any leads there from the program without a guess, so does this one.
  claim every way: List<Request> {
    if @program is some(program) and is_chain(way, program, file, @requests) and has_no_guess(way) {
      is_chain(result, program, file, @requests) and has_no_guess(result)
    }
  }

  prove every way: List<Request> {
    every origin in @origins {
      if is_chain(way, origin, file, @requests) { @search.reached.has(file) }
    }
  } by {
    chain_stays_inside(@search.reached, @requests, true, way, origin, file)
  }

  prove every way: List<Request> {
    if @program is some(program) and is_chain(way, program, file, @requests) and has_no_guess(way) {
      @from_program.has(file)
    }
  } by {
    chain_stays_inside(@from_program, @requests, false, way, @program else 0, file)
  }

  var chain = List<Request>(), first = file
  while @search.last_steps[first] is some(step) {
    invariant first == (chain.first()?.asker else file)
    invariant if @search.reached.has(file) { @search.reached.has(first) }
    invariant if @from_program.has(file) { @from_program.has(first) and has_no_guess(chain) }

    chain.insert(0, step)
    first = step.asker
  }

  chain
}
