const file_count = 5

type File = Int where 0 <= it < file_count

fn request(asker: Size, answer: Size, is_guess: Bool = false) -> Request {
  Request { asker, answer, name: "lib{answer}.so", manner: :needed, is_guess }
}

// File 0 is the program.
fn askers(requests: [Request], file: Size) -> List<Size> {
  Chains(file_count, 0, requests).leading_to(file).map(step => step.asker)
}

test "a chain begins at the program if it can, and otherwise at the plug-in" {
  requests = [request(3, 2), request(3, 4), request(0, 1), request(1, 2)]
  expect askers(requests, 2) == [0, 1]
  expect askers(requests, 4) == [3]
  expect askers(requests, 3) == []
}

test "a guess is only used where nothing is sure" {
  requests = [request(0, 1, is_guess: true), request(0, 2, is_guess: true), request(3, 2)]
  expect askers(requests, 1) == [0]
  expect askers(requests, 2) == [3]
}

test "between two guesses, the one from the program is used" {
  requests = [request(0, 1, is_guess: true), request(1, 2), request(3, 2, is_guess: true)]
  expect askers(requests, 2) == [0, 1]
}

test "plug-ins that need each other still explain what they need" {
  expect askers([request(2, 3), request(3, 2), request(3, 1)], 1) == [2, 3]
}

test "a chain from the program is as short as any" (edges: List<(File, File, Bool)>) {
  var distances: List<Int?> = List.filled(file_count, none)
  distances[0] = 0
  for distance in 0..file_count {
    for (asker, answer, is_guess) in edges {
      if not is_guess and distances[asker] == distance and distances[answer] is none {
        distances[answer] = distance + 1
      }
    }
  }

  requests = edges.map(((asker, answer, is_guess)) => request(asker, answer, is_guess))
  for file, distance in distances {
    chain = Chains(file_count, 0, requests).leading_to(file)
    is_sure_from_program =
      (chain.first()?.asker else file) == 0 and not chain.any(step => step.is_guess)
    expect distance == if is_sure_from_program { some(Int(chain.size)) } else { none }
  }
}

// The fewest requests that lead from one file to another.
fn distance_between(from: Int, to: Int, requests: [Request]) -> Int? {
  var near = Set.of([from])
  for distance in 0..file_count {
    if near.has(to) { return distance }
    near.extend(requests.filter(each => near.has(each.asker)).map(each => Int(each.answer)))
  }

  none
}

test "chains begin where a plain search says" (edges: List<(File, File, Bool)>, program: File?) {
  requests = edges.map(((asker, answer, is_guess)) => request(asker, answer, is_guess))
  sure = requests.filter(each => not each.is_guess)
  files = List.filled_by(file_count, file => file)

  // A plug-in begins a chain if it's the first of the files that lead to it, and leads to them all.
  origins = files.filter(
    file => program == file or files.all(other => {
      distance_between(other, file, requests) is none
        or (program != other
          and other >= file
          and distance_between(file, other, requests) is not none)
    })
  )

  chains = Chains(file_count, program.map(file => Size(file)), requests)
  for file in files {
    chain = chains.leading_to(file)
    first = chain.first()?.asker else file
    expect chain.is_empty() == origins.has(file) and origins.has(first)

    // Of all the ways to the file, it has no guess, then begins at the program, then is the
    // shortest.
    var ways = List<(Bool, Bool, Int)>()
    for origin in origins {
      for has_guess in [false, true] {
        size = distance_between(origin, file, if has_guess { requests } else { sure }) else continue
        ways.push((has_guess, program != origin, size))
      }
    }

    expect ways.min() == (chain.any(step => step.is_guess), program != first, Int(chain.size))
  }
}
