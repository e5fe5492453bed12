// The terms in which a rank is shown to be true to the log and the lists.
part of ranking

// It's the same group with the same rank, unless it was HIGH or MEDIUM and has been accepted.
pub spec fn is_kept(before: Group, after: Group) -> Bool {
  after.kinship == before.kinship
    and after.files == before.files
    and after.names == before.names
    and after.calls == before.calls
    and if after.verdict is :accepted {
      before.risk() is :high | :medium
    } else {
      after.risk() == before.risk()
    }
}

// A line of the log may be from `dlsym` or another load, while the call is still to be bound.
pub spec fn heeds_lazy_binding(group: Group, binds_now: Bool) -> Bool {
  if binds_now {
    group.verdict is not :held_back(_)
  } else {
    group.calls.is_empty() or group.risk().is_likely
  }
}

// The group's calls are true to the log, unless its names alone made it harmless.
pub spec fn is_traced(group: Group, tracer: Tracer?) -> Bool {
  given = tracer else return group.calls.is_empty()
  group.verdict is :ranked(:low | :kept_apart)
    or given.bears_out(group.calls, group.names, group.files)
}

pub proof fn lists_only_accept(
  ranker: Ranker,
  kinship: Kinship,
  names: [SharedName],
  lists: [AcceptList],
) {
  claim if ranker.rank(kinship, names, []) returns before {
    if ranker.rank(kinship, names, lists) returns after { is_kept(before, after) }
  }
}
