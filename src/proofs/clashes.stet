// The terms in which grouping is shown to lose nothing and make nothing up.
part of clashes

spec fn has_all_of(names: [SharedName], whole: SharedName) -> Bool {
  any name in names { includes(name, whole) }
}

spec fn includes(larger: SharedName, smaller: SharedName) -> Bool {
  larger.name == smaller.name
    and every each in smaller.colliding + smaller.kept_apart { larger.has(each) }
}

// There's at least one piece, and each is what two or more files have of one of the names.
spec fn are_parts_of(pieces: [SharedName], names: [SharedName]) -> Bool {
  not pieces.is_empty() and every piece in pieces {
    is_in_two_files(piece.colliding + piece.kept_apart) and has_all_of(names, piece)
  }
}
