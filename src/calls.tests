import ./sample_files { exporting }

// Files 0 and 1 are the group. File 2 needs file 1, and file 3 needs neither.
fn outcomes(
  exported: [Str; 2],
  lookups: Str,
  logged: [Binding],
  is_guess: Bool = false,
) -> List<Call> {
  files = [
    exporting("/libz.so.1", exported[0]),
    exporting("/libz.so.2", exported[1]),
    exporting("/driver.so", "", lookups),
    exporting("/loose.so", ""),
  ]

  need = Request { asker: 2, answer: 1, name: "libz.so.2", manner: :needed, is_guess }
  bindings: Bindings = Map.of_pairs([("f", copy logged)])
  Tracer(files, [need], bindings).calls(collisions.shared_names(files), [0, 1])
}

fn bound(asker: Size, target: Size, tag: Text? = none) -> Binding {
  Binding { asker: :file(asker), target: :file(target), tag }
}

fn outcome_of(binding: Binding, exported: [Str; 2] = ["f", "f"]) -> List<Outcome> {
  outcomes(exported, "", [binding]).map(call => call.outcome)
}

test "a binding is crossed if it misses its asker's own copy for another in the group" {
  expect outcome_of(bound(2, 1)) == [:own_copy(1)]
  expect outcome_of(bound(2, 0)) == [:crossed(0, 1)]
  expect outcome_of(bound(0, 1)) == [:crossed(1, 0)]
  expect outcome_of(bound(2, 3)) == [:outside(:file(3))]
  expect outcome_of(bound(3, 0)) == [:undecided(0)]
}

test "a file that wasn't read has no own copy, and is in no group" {
  lost = Place.unread("./lost.so")
  expect outcome_of(Binding { ..bound(2, 0), asker: lost }) == [:undecided(0)]
  expect outcome_of(Binding { ..bound(2, 0), target: lost }) == [:outside(lost)]
}

test "only a file that could answer the tag is an own copy" {
  expect outcome_of(bound(2, 0, "V1"), ["f", "f@V1"]) == [:crossed(0, 1)]
  expect outcome_of(bound(2, 0, "V2"), ["f", "f@V1"]) == [:undecided(0)]
}

test "a binding of a name that tags keep apart counts if it has no tag, or went against them" {
  expect outcome_of(bound(2, 0), ["f@V1", "f@V2"]) == [:crossed(0, 1)]
  expect outcome_of(bound(2, 1), ["f@V1", "f@V2"]) == [:own_copy(1)]
  expect outcome_of(bound(3, 1), ["f@V1", "f@V2"]) == [:undecided(1)]
  expect outcome_of(bound(2, 0, "V1"), ["f@V1", "f@V2"]) == []
  expect outcome_of(bound(2, 0, "V2"), ["f@V1", "f@V2"]) == [:crossed(0, 1)]
  expect outcome_of(bound(2, 3, "V2"), ["f@V1", "f@V2"]) == []
}

test "a tagged binding to a path that's out of date only counts if it could be a shared unique symbol" {
  lost = Place.unread("./lost.so")
  binding = Binding { asker: :file(2), target: lost, tag: "V2" }
  expect outcome_of(binding, ["f@V1?", "f@V2?"]) == [:outside(lost)]
  expect outcome_of(binding, ["f@V1", "f@V2"]) == []
  expect outcome_of(Binding { ..binding, asker: lost }, ["f@V1?", "f@V2?"]) == []
}

test "a guess at the own copy goes with the call" {
  expect outcomes(["f", "f"], "", [bound(2, 0), bound(1, 0)], is_guess: true)
      .map(call => call.is_guess)
    == [true, false]
}

fn is_missing(exported: [Str; 2], lookup: Str, logged: [Binding]) -> Bool {
  outcomes(exported, lookup, logged).has(Call { asker: :file(2), name: "f", outcome: :not_logged })
}

test "a lookup is missing until a binding has its asker, its name and its tag" {
  expect is_missing(["f", "f"], "f@V1", [bound(3, 0, "V1"), bound(2, 0), bound(2, 0, "V2")])
  expect not is_missing(["f", "f"], "f@V1", [bound(2, 3, "V1")])
}

test "a lookup is only missed if two of the group's files could answer it" {
  expect not is_missing(["f", "f@V1"], "f@V2", [])
  expect is_missing(["f@V1", "f@V2"], "f", [])
}
