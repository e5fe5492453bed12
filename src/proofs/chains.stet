// Why the search finds a chain wherever there is one.
part of chains

// No request that may be followed leads out of these files.
spec fn is_closed(files: [Size], requests: [Request], follows_guesses: Bool) -> Bool {
  every request in requests {
    if files.has(request.asker) and (follows_guesses or not request.is_guess) {
      files.has(request.answer)
    }
  }
}

proof fn chain_stays_inside(
  files: [Size],
  requests: [Request],
  follows_guesses: Bool,
  steps: [Request],
  from: Size,
  to: Size,
) {
  require is_closed(files, requests, follows_guesses), files.has(from)
  require is_chain(steps, from, to, requests), follows_guesses or has_no_guess(steps)
  claim files.has(to)

  if steps.first() is some(step) {
    chain_stays_inside(files, requests, follows_guesses, steps[1..], step.answer, to)
  }
}

// Going back from a file that has been reached, by real requests, can only end at an origin.
spec fn Search.leads_back_to(self, origins: [Size], requests: [Request]) -> Bool {
  every file, step in @last_steps {
    match step {
      some(request) =>
        request.answer == file and requests.has(request) and @reached.has(request.asker)
      none => origins.has(file) or not @reached.has(file)
    }
  }
}

// Going back from one of these files meets no guess, and can only end at the program.
spec fn Search.surely_leads_back(self, files: [Size], program: Size?) -> Bool {
  every file, step in @last_steps {
    if files.has(file) {
      match step {
        some(request) => not request.is_guess and files.has(request.asker)
        none => program == file
      }
    }
  }
}

// Earlier steps are kept, and each file that's new was reached by a request that may be followed.
spec fn Search.extends(self, earlier: Search, requests: [Request], follows_guesses: Bool) -> Bool {
  @last_steps.size == earlier.last_steps.size
    and (every file in earlier.reached { @reached.has(file) })
    and every file, step in @last_steps {
      if earlier.reached.has(file) or not @reached.has(file) {
        step == earlier.last_steps[file]
      } else {
        step is some(request)
          and request.answer == file
          and requests.has(request)
          and @reached.has(request.asker)
          and (follows_guesses or not request.is_guess)
      }
    }
}
