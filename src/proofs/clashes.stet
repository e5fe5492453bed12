// The terms in which grouping is shown to lose nothing and make nothing up.
part of clashes

spec fn has_all_of(names: [SharedName], whole: SharedName) -> Bool {
  any name in names { includes(name, whole) }
}

spec fn includes(larger: SharedName, smaller: SharedName) -> Bool {
  larger.name == smaller.name
    and larger.asked_tags == smaller.asked_tags
    and every each in smaller.colliding + smaller.kept_apart { larger.has(each) }
}

// There's at least one piece, and each is what two or more files have of one of the names.
spec fn are_parts_of(pieces: [SharedName], names: [SharedName]) -> Bool {
  not pieces.is_empty() and every piece in pieces {
    is_in_two_files(piece.colliding + piece.kept_apart) and has_all_of(names, piece)
  }
}

spec fn is_fully_reported(groups: [Group], whole: SharedName) -> Bool {
  every a: Definition {
    every b: Definition {
      if a.file != b.file and whole.has(a) and whole.has(b) {
        is_reported(groups, whole.name, a, b)
      }
    }
  }
}

proof fn pairs_are_reported(groups: [Group], whole: SharedName) {
  require any group in groups { has_all_of(group.names, whole) }
  claim is_fully_reported(groups, whole)
}

proof fn lookups_are_judged_rightly(groups: [Group], files: [LoadedFile]) {
  require every group in groups {
    every shared in group.names { shared.has_lookups_of(files) }
  }

  claim every group in groups {
    every shared in group.names { shared.is_looked_up == is_contested(shared, files) }
  } by {
    lookup_is_judged_rightly(shared, files)
  }
}

proof fn lookup_is_judged_rightly(shared: SharedName, files: [LoadedFile]) {
  require shared.has_lookups_of(files)
  claim shared.is_looked_up == is_contested(shared, files)
}
