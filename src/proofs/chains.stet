// Why the search finds a chain wherever there is one.
part of chains

// No request leads out of these files.
spec fn is_closed(files: [Size], requests: [Request]) -> Bool {
  every request in requests {
    if files.has(request.asker) { files.has(request.answer) }
  }
}

proof fn chain_stays_inside(files: [Size], requests: [Request], steps: [Request], file: Size) {
  require is_closed(files, requests), is_chain(steps, files, file, requests)
  claim files.has(file)

  if not steps.is_empty() { chain_stays_inside(files, requests, steps[1..], file) }
}

// Going back from a file that has been reached, by real requests, can only end at a start.
spec fn leads_back_to(
  last_steps: [Request?],
  reached: [Size],
  starts: [Size],
  requests: [Request],
) -> Bool {
  every file, step in last_steps {
    match step {
      some(request) =>
        request.answer == file and requests.has(request) and reached.has(request.asker)
      none => starts.has(file) or not reached.has(file)
    }
  }
}
