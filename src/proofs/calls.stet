// The terms in which a group's calls are shown to be true to the log.
part of calls

spec fn lists_askers(askers: Map<Lookup, List<Size>>, files: [LoadedFile]) -> Bool {
  every index, file in files {
    if file.contents is :library(library) {
      every lookup in library.lookups { askers.get(lookup) is some(found) and found.has(index) }
    }
  }
}

spec fn is_judged_rightly(
  call: Call,
  binding: Binding,
  shared: SharedName,
  members: [Size],
  requests: [Request],
) -> Bool {
  is_in_group = binding.target is :file(file) and members.has(file)
  (is_in_group or call.outcome is :outside(_))
    and (call.is_guess or match call.outcome {
      :own_copy(own) => binding.target == :file(own) and is_own_copy(own, binding, shared, requests)
      :crossed(target, own) => binding.target == :file(target)
        and members.has(target)
        and own != target
        and is_own_copy(own, binding, shared, requests)
      :undecided(_) | :outside(_) | :not_logged => true
    })
}

// Each binding that counts has its call, and there's no other.
spec fn Tracer.are_calls_for(
  self,
  calls: [Call],
  logged: [Binding],
  shared: SharedName,
  members: [Size],
) -> Bool {
  counted = logged.filter(binding => counts(binding, shared, members))
  calls.size == counted.size and every at, call in calls {
    is_judged_rightly(call, counted[at], shared, members, @needs.requests)
  }
}

spec fn Tracer.has_all_lookups(
  self,
  found: [(Size, Text?)],
  shared: SharedName,
  tag: Text?,
) -> Bool {
  every asker: Size {
    if looks_up(@files, asker, shared.name, tag)
        and has_two_answers(shared.colliding + shared.kept_apart, tag) {
      found.has((asker, tag))
    }
  }
}

spec fn Tracer.shows_crossed(self, shared: SharedName, members: [Size]) -> Bool {
  is_crossed(shared, members, @needs.requests, @log.bindings)
}

spec fn Tracer.shows_clear(self, shared: SharedName, members: [Size]) -> Bool {
  is_bound_apart(shared, members, @needs.requests, @log.bindings) and @shows_all_lookups(shared)
}

spec fn Tracer.shows_all_lookups(self, shared: SharedName) -> Bool {
  not shared.has_lookups_of(@files) or is_fully_logged(shared, @files, @log.bindings)
}

// What the ranks conclude from these calls is true of the log.
pub spec fn Tracer.bears_out(self, calls: [Call], names: [SharedName], members: [Size]) -> Bool {
  (not calls.any(call => call.is_surely_crossed())
      or any shared in names { @shows_crossed(shared, members) })
    and (not calls.all(call => call.is_surely_own())
      or every shared in names { @shows_clear(shared, members) })
    and (calls.any(call => call.outcome is :not_logged)
      or every shared in names { @shows_all_lookups(shared) })
    and (calls.any(call => call.outcome is :outside(_))
      or every shared in names { stays_in_group(shared, members, @log.bindings) })
}
