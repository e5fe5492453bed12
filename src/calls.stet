// Says where each call of a group's names went, going by the loader's log.
import ./binding_log { Binding, Bindings, Place }
import ./collisions { SharedName }
import ./elf { Lookup }
import ./own_copies { Needs, OwnCopy }
import ./requests { Request }
import ./snapshot { LoadedFile }

pub type Outcome =
  | own_copy(Size)
  | crossed(target: Size, own: Size)
  | undecided(Place)  // The asker has no own copy, or the target is outside the group.
  | not_logged

// A binding, or a lookup that has none in the log. `is_guess` is about the asker's own copy.
pub data Call { asker: Place, name: Text, outcome: Outcome, is_guess: Bool = false }

pub type Tracer { bindings: read Bindings, needs: Needs, askers: Map<Lookup, List<Size>> }

pub fn Tracer.new(files: [LoadedFile], requests: [Request], bindings: Bindings) -> Tracer {
  Tracer { bindings, needs: Needs(files.size, requests), askers: askers_by_lookup(files) }
}

fn askers_by_lookup(files: [LoadedFile]) -> Map<Lookup, List<Size>> {
  var askers = Map<Lookup, List<Size>>()
  for index, file in files {
    library = file.library() else continue
    for lookup in library.lookups { askers.get_or_insert(lookup, []).push(index) }
  }

  askers
}

// Takes a group's names and its files.
pub fn Tracer.calls(self, names: [SharedName], members: [Size]) -> List<Call> {
  var calls = List<Call>()
  for shared in names {
    logged = @bindings.get(shared.name) else []
    if shared.collides() { calls += @judge_all(shared, logged, members) }
    calls += @missing_from(shared, logged)
  }

  calls
}

fn Tracer.judge_all(self, shared: SharedName, logged: [Binding], members: [Size]) -> List<Call> {
  var calls = List<Call>()
  for tag, alike in logged.group_by(binding => binding.tag) {
    copies = shared.answers_to(tag)
    for binding in alike {
      own = if binding.asker is :file(asker) { @needs.own_copy(asker, copies) } else { OwnCopy {} }
      outcome = judge(binding.target, own.file, members)
      calls.push(Call { asker: binding.asker, name: shared.name, outcome, is_guess: own.is_guess })
    }
  }

  calls
}

fn judge(target: Place, own_copy: Size?, members: [Size]) -> Outcome {
  (:file(file), some(own)) = (target, own_copy) else return :undecided(target)
  if file == own { return :own_copy(own) }
  if members.has(file) { :crossed(file, own) } else { :undecided(target) }
}

// Returns the lookups that two of the group's files could answer, and that have no binding.
fn Tracer.missing_from(self, shared: SharedName, logged: [Binding]) -> List<Call> {
  made = Set.of(logged.map(binding => (binding.asker, binding.tag)))
  var calls = List<Call>()
  for tag in shared.asked_tags {
    if shared.answers_to(tag).size < 2 { continue }
    for asker in @askers.get(Lookup { name: shared.name, tag }) else [] {
      if not made.has((:file(asker), tag)) {
        calls.push(Call { asker: :file(asker), name: shared.name, outcome: :not_logged })
      }
    }
  }

  calls
}
