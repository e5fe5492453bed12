// Finds the chain of requirements behind each loaded file.
import graph
import ./requests { Request }

// `last_steps` has the request that brought each file in, or none for a file that begins a chain.
pub type Chains { pub readonly requests: List<Request>, last_steps: List<Request?> }
  claim every file, step in @last_steps {
    if step is some(request) { request.answer == file and @requests.has(request) }
  }

// A chain with no guess in it is preferred, then one that begins at the program, then a short one.
pub fn Chains.new(file_count: Size, program: Size?, requests: [Request]) -> Chains {
  claim result.requests == requests

  var chains = Chains { requests, last_steps: List.filled(file_count, none) }
  var reached = List<Size>()
  if program is some(first) { reached.push(first) }
  chains.spread(edit reached, follows_guesses: false)
  for file in unasked_files(file_count, program, requests) { reached.push_unique(file) }
  chains.spread(edit reached, follows_guesses: false)
  chains.spread(edit reached, follows_guesses: true)
  chains
}

// Goes breadth first from the files that have been reached.
fn Chains.spread(edit self, edit reached: List<Size>, follows_guesses: Bool) {
  var done = 0
  while reached.get(done) is some(file) {
    for request in @requests {
      if request.asker != file or (request.is_guess and not follows_guesses) { continue }
      if not reached.has(request.answer) {
        reached.push(request.answer)
        @last_steps[request.answer] = request
      }
    }

    done += 1
  }
}

// Returns the files that nothing asks for. Where files only ask for each other, one stands for all.
fn unasked_files(file_count: Size, program: Size?, requests: [Request]) -> List<Size> {
  edges = requests.map(request => (Int(request.asker), Int(request.answer)))
  needs = graph.Graph.from_edges(file_count, edges) else panic("requests are between loaded files")
  cycle_of = needs.strongly_connected_components().labels

  var explained = Set<u32>()
  if program is some(first) { explained.add(cycle_of[first]) }
  for (asker, answer) in edges {
    if cycle_of[asker] != cycle_of[answer] { explained.add(cycle_of[answer]) }
  }

  var files = List<Size>()
  for file, cycle in cycle_of {
    if not explained.has(cycle) { files.push(file) }
    explained.add(cycle)
  }

  files
}

pub fn Chains.leading_to(self, file: Size) -> List<Request> {
  // Every step is a request, each begins where the one before ended, and the last ends at the file.
  claim every step in result { @requests.has(step) }
  claim every i in 1..result.size { result[i - 1].answer == result[i].asker }
  claim if result.last() is some(step) { step.answer == file }

  var chain = List<Request>(), first = file
  while @last_steps[first] is some(step) {
    invariant first == (chain.first()?.asker else file)

    chain.insert(0, step)
    first = step.asker
  }

  chain
}
