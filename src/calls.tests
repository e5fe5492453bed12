import ./sample_rivals { Rivals, bound, driver, first, loose, second }

// `logged` has the log's bindings of f.
fn calls_in(rivals: Rivals, logged: [Binding]) -> List<Call> {
  files = rivals.files()
  log = BindingLog { bindings: Map.of_pairs([("f", copy logged)]), binds_now: false }
  Tracer(files, rivals.requests(), log).calls(collisions.shared_names(files), [first, second])
}

fn outcome_of(binding: Binding, exported: [Str; 2] = ["f", "f"]) -> List<Outcome> {
  calls_in(Rivals { exported, lookups: "" }, [binding]).map(call => call.outcome)
}

test "a binding is crossed if it misses its asker's own copy for another in the group" {
  expect outcome_of(bound(driver, second)) == [:own_copy(second)]
  expect outcome_of(bound(driver, first)) == [:crossed(first, second)]
  expect outcome_of(bound(first, second)) == [:crossed(second, first)]
  expect outcome_of(bound(driver, loose)) == [:outside(:file(loose))]
  expect outcome_of(bound(loose, first)) == [:undecided(first)]
}

test "a file that wasn't read has no own copy, and is in no group" {
  lost = Place.unread("./lost.so")
  expect outcome_of(Binding { ..bound(driver, first), asker: lost }) == [:undecided(first)]
  expect outcome_of(Binding { ..bound(driver, first), target: lost }) == [:outside(lost)]
}

test "only a file that could answer the tag is an own copy" {
  expect outcome_of(bound(driver, first, "V1"), ["f", "f@V1"]) == [:crossed(first, second)]
  expect outcome_of(bound(driver, first, "V2"), ["f", "f@V1"]) == [:undecided(first)]
}

test "a binding of a name that tags keep apart counts if it has no tag, or went against them" {
  expect outcome_of(bound(driver, first), ["f@V1", "f@V2"]) == [:crossed(first, second)]
  expect outcome_of(bound(driver, second), ["f@V1", "f@V2"]) == [:own_copy(second)]
  expect outcome_of(bound(loose, second), ["f@V1", "f@V2"]) == [:undecided(second)]
  expect outcome_of(bound(driver, first, "V1"), ["f@V1", "f@V2"]) == []
  expect outcome_of(bound(driver, first, "V2"), ["f@V1", "f@V2"]) == [:crossed(first, second)]
  expect outcome_of(bound(driver, loose, "V2"), ["f@V1", "f@V2"]) == []
}

test "a tagged binding to a path that's out of date only counts if it could be a shared unique symbol" {
  lost = Place.unread("./lost.so")
  binding = Binding { ..bound(driver, first, "V2"), target: lost }
  expect outcome_of(binding, ["f@V1?", "f@V2?"]) == [:outside(lost)]
  expect outcome_of(binding, ["f@V1", "f@V2"]) == []
  expect outcome_of(Binding { ..binding, asker: lost }, ["f@V1?", "f@V2?"]) == []
}

test "a guess at the own copy goes with the call" {
  expect calls_in(Rivals { lookups: "", is_guess: true }, [
    bound(driver, first),
    bound(second, first),
  ]).map(call => call.is_guess) == [true, false]
}

fn is_missing(exported: [Str; 2], lookups: Str, logged: [Binding]) -> Bool {
  calls_in(Rivals { exported, lookups }, logged)
    .has(Call { asker: :file(driver), name: "f", outcome: :not_logged })
}

test "a lookup is missing until a binding has its asker, its name and its tag" {
  expect is_missing(["f", "f"], "f@V1", [
    bound(loose, first, "V1"),
    bound(driver, first),
    bound(driver, first, "V2"),
  ])
  expect not is_missing(["f", "f"], "f@V1", [bound(driver, loose, "V1")])
}

test "a lookup is only missed if two of the group's files could answer it" {
  expect not is_missing(["f", "f@V1"], "f@V2", [])
  expect is_missing(["f@V1", "f@V2"], "f", [])
}
