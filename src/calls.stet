// Says where each call of a group's names went, going by the loader's log.
part proofs/calls

import ./binding_log { Binding, BindingLog, Bindings, Place }
import ./collisions { SharedName, has_two_answers }
import ./elf { Lookup }
import ./own_copies { Needs, OwnCopy, is_surely_nearer }
import ./requests { Request }
import ./snapshot { LoadedFile }

pub type Outcome =
  | own_copy(Size)
  | crossed(target: Size, own: Size)
  | undecided(Size)  // It landed in the group, but the asker has no own copy.
  | outside(Place)   // It isn't known to have landed in the group.
  | not_logged

// A binding, or a lookup that has none in the log. `is_guess` is about the asker's own copy.
pub data Call { asker: Place, name: Text, outcome: Outcome, is_guess: Bool = false }

// Of the files that could answer, the asker needs `own` in the fewest steps, and with no guess.
spec fn is_own_copy(own: Size, binding: Binding, shared: SharedName, requests: [Request]) -> Bool {
  binding.asker is :file(asker) and shared.could_answer(own, binding.tag) and every other: Size {
    if shared.could_answer(other, binding.tag) { is_surely_nearer(requests, asker, own, other) }
  }
}

// Even a name that tags keep apart can land in either file, if it's asked for with no tag, or is a
// unique symbol, which the loader shares whatever its tags.
spec fn counts(binding: Binding, shared: SharedName, members: [Size]) -> Bool {
  shared.collides() or binding.tag is none or match binding.target {
    :file(target) => members.has(target) and not shared.could_answer(target, binding.tag)
    :unread(_) => binding.asker != binding.target and any each in shared.kept_apart { each.is_weak }
  }
}

// The log has a binding of this name that missed its asker's own copy for another of `members`.
pub spec fn is_crossed(
  shared: SharedName,
  members: [Size],
  requests: [Request],
  bindings: Bindings,
) -> Bool {
  bindings.get(shared.name) is some(logged) and any binding in logged {
    counts(binding, shared, members)
      and binding.target is :file(target)
      and members.has(target)
      and any own: Size {
        own != target and is_own_copy(own, binding, shared, requests)
      }
  }
}

// Whichever of `members` a binding of this name landed in, it was one that tags allow.
pub spec fn keeps_to_tags(shared: SharedName, members: [Size], bindings: Bindings) -> Bool {
  every binding in bindings.get(shared.name) else [] {
    if binding.target is :file(target) and members.has(target) {
      shared.could_answer(target, binding.tag)
    }
  }
}

// Each binding of this name that counts landed in its asker's own copy.
pub spec fn is_bound_apart(
  shared: SharedName,
  members: [Size],
  requests: [Request],
  bindings: Bindings,
) -> Bool {
  every binding in bindings.get(shared.name) else [] {
    if counts(binding, shared, members) {
      binding.target is :file(target) and is_own_copy(target, binding, shared, requests)
    }
  }
}

// Each binding of this name that counts is known to have landed in one of `members`.
pub spec fn stays_in_group(shared: SharedName, members: [Size], bindings: Bindings) -> Bool {
  every binding in bindings.get(shared.name) else [] {
    if counts(binding, shared, members) { binding.target is :file(target) and members.has(target) }
  }
}

// The log has a binding for each lookup of this name that two files could answer.
pub spec fn is_fully_logged(shared: SharedName, files: [LoadedFile], bindings: Bindings) -> Bool {
  has_all_bindings(bindings.get(shared.name) else [], shared, files)
}

spec fn has_all_bindings(logged: [Binding], shared: SharedName, files: [LoadedFile]) -> Bool {
  every asker: Size {
    every tag: Text? {
      if looks_up(files, asker, shared.name, tag)
          and has_two_answers(shared.colliding + shared.kept_apart, tag) {
        has_binding(logged, asker, tag)
      }
    }
  }
}

spec fn looks_up(files: [LoadedFile], asker: Size, name: Text, tag: Text?) -> Bool {
  asker < files.size
    and files[asker].contents is :library(library)
    and any lookup in library.lookups { lookup.name == name and lookup.tag == tag }
}

spec fn has_binding(logged: [Binding], asker: Size, tag: Text?) -> Bool {
  any binding in logged { binding.asker == :file(asker) and binding.tag == tag }
}

pub fn Call.is_surely_crossed(self) -> Bool { @outcome is :crossed(_, _) and not @is_guess }
pub fn Call.is_surely_own(self) -> Bool { @outcome is :own_copy(_) and not @is_guess }

pub type Tracer {
  pub readonly files: [LoadedFile],
  pub readonly log: read BindingLog,
  pub readonly needs: Needs,
  askers: Map<Lookup, List<Size>>,
}
  claim lists_askers(@askers, @files)

pub fn Tracer.new(files: [LoadedFile], requests: [Request], log: BindingLog) -> Tracer {
  claim identical(result.files, files) and identical(result.log, log)
  claim result.needs.requests == requests

  Tracer { files, log, needs: Needs(files.size, requests), askers: askers_by_lookup(files) }
}

fn askers_by_lookup(files: [LoadedFile]) -> Map<Lookup, List<Size>> {
  claim lists_askers(result, files)

  var askers = Map<Lookup, List<Size>>()
  for index, file in files {
    library = file.library() else continue
    for lookup in library.lookups { askers.get_or_insert(lookup, []).push(index) }
  }

  askers
}

// Takes a group's names and its files.
pub fn Tracer.calls(self, names: [SharedName], members: [Size]) -> List<Call> {
  claim @bears_out(result, names, members)

  var calls = List<Call>()
  for shared in names { calls += @calls_of(shared, members) }

  calls
}

fn Tracer.calls_of(self, shared: SharedName, members: [Size]) -> List<Call> {
  claim if any call in result { call.is_surely_crossed() } { @shows_crossed(shared, members) }
  claim if every call in result { call.is_surely_own() } { @shows_clear(shared, members) }
  claim if every call in result { call.outcome is not :not_logged } { @shows_all_lookups(shared) }
  claim if every call in result { call.outcome is not :outside(_) } {
    stays_in_group(shared, members, @log.bindings)
  }

  logged = @log.bindings.get(shared.name) else []
  @judge_all(shared, logged, members) + @missing_from(shared, logged)
}

// Which bindings count: all but those where tags can be trusted to have chosen the copy.
fn should_count(binding: Binding, shared: SharedName, members: [Size]) -> Bool {
  claim result == counts(binding, shared, members)

  // Tags decide nothing if they don't keep the name apart, or if the lookup didn't ask for one.
  if shared.collides() or binding.tag is none { return true }

  // Only a unique symbol goes against its tags, since the loader shares those by name alone.
  match binding.target {
    :file(target) => not shared.is_answered_by(target, binding.tag) and members.has(target)
    :unread(_) => {
      // A file that was bound to itself got its own export, wherever its path once led.
      if binding.asker == binding.target { return false }

      // Any other path that's out of date may be the wrong copy's. That matters if the name may be
      // unique, and those are among the weak ones.
      shared.kept_apart.any(each => each.is_weak)
    }
  }
}

// Returns a call for each binding that counts.
fn Tracer.judge_all(self, shared: SharedName, logged: [Binding], members: [Size]) -> List<Call> {
  claim @are_calls_for(result, logged, shared, members)

  var calls = List<Call>(), copies_by_tag = Map<Text?, Set<Size>>()
  for at, binding in logged {
    invariant @are_calls_for(calls, logged[..at], shared, members)
    invariant every tag, copies in copies_by_tag {
      every file: Size { copies.has(file) == shared.could_answer(file, tag) }
    }

    if not should_count(binding, shared, members) { continue }
    if not copies_by_tag.has(binding.tag) {
      copies_by_tag[binding.tag] = shared.answers_to(binding.tag)
    }

    copies = copies_by_tag[binding.tag]
    own = if binding.asker is :file(asker) { @needs.own_copy(asker, copies) } else { OwnCopy {} }
    outcome = judge(binding.target, own.file, members)
    calls.push(Call { asker: binding.asker, name: shared.name, outcome, is_guess: own.is_guess })
  }

  calls
}

fn judge(target: Place, own_copy: Size?, members: [Size]) -> Outcome {
  :file(file) = target else return :outside(target)
  if not members.has(file) { return :outside(target) }
  own = own_copy else return :undecided(file)
  if file == own { :own_copy(own) } else { :crossed(file, own) }
}

// Returns the lookups that two of the group's files could answer, and that have no binding.
fn Tracer.missing_from(self, shared: SharedName, logged: [Binding]) -> List<Call> {
  claim every call in result { call.outcome is :not_logged }
  claim if result.is_empty() and shared.has_lookups_of(@files) {
    has_all_bindings(logged, shared, @files)
  }

  made = Set.of(logged.map(binding => (binding.asker, binding.tag)))
  lookups = @contested_lookups(shared)
  missing = lookups.filter(((asker, tag)) => not made.has((:file(asker), tag)))
  prove every each in lookups { missing.has(each) or has_binding(logged, each.0, each.1) }
  prove if shared.has_lookups_of(@files) {
    every asker: Size {
      every tag: Text? {
        if looks_up(@files, asker, shared.name, tag) { shared.asked_tags.has(tag) }
      }
    }
  }

  missing.map(((asker, _)) => Call { asker: :file(asker), name: shared.name, outcome: :not_logged })
}

// Returns the asker and the tag of each lookup that two of the group's files could answer.
fn Tracer.contested_lookups(self, shared: SharedName) -> List<(Size, Text?)> {
  claim every tag in shared.asked_tags { @has_all_lookups(result, shared, tag) }

  var lookups = List<(Size, Text?)>()
  for at, tag in shared.asked_tags {
    invariant every done in shared.asked_tags[..at] { @has_all_lookups(lookups, shared, done) }

    if shared.answers_to(tag).size < 2 { continue }
    askers = @askers.get(Lookup { name: shared.name, tag }) else []
    prove every asker: Size {
      if looks_up(@files, asker, shared.name, tag) { askers.has(asker) }
    }

    lookups += askers.map(asker => (asker, tag))
  }

  lookups
}
