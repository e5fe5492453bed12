// Gathers shared names into groups of files, and puts the groups in order of rank.
part proofs/clashes

import ./accept_list { AcceptList }
import ./binding_log { BindingLog }
import ./calls {
  Tracer, is_bound_apart, is_crossed, is_fully_logged, keeps_to_tags, stays_in_group,
}
import ./collisions {
  Definition, SharedName, are_tagged_apart, defines, files_of, has_two_answers, is_asked_for,
  is_in_two_files,
}
import ./families
import ./ranking { Group, Kinship, Ranker, heeds_lazy_binding, is_kept, is_traced }
import ./requests { Request }
import ./snapshot { LoadedFile }

// A group shows the two definitions together, and as a collision unless their tags differ.
spec fn is_reported(groups: [Group], name: Text, a: Definition, b: Definition) -> Bool {
  any group in groups {
    any shared in group.names {
      shared.name == name
        and shared.has(a)
        and shared.has(b)
        and (are_tagged_apart(a, b) or (shared.colliding.has(a) and shared.colliding.has(b)))
    }
  }
}

spec fn is_contested(shared: SharedName, files: [LoadedFile]) -> Bool {
  any tag: Text? {
    is_asked_for(files, shared.name, tag)
      and has_two_answers(shared.colliding + shared.kept_apart, tag)
  }
}

pub fn find(
  files: [LoadedFile],
  requests: [Request] = [],
  log: BindingLog? = none,
  lists: [AcceptList] = [],
) -> List<Group> {
  // A group is never listed below one with a lower risk.
  claim every i in 1..result.size { result[i - 1].risk().rank <= result[i].risk().rank }

  // Whenever two files export one name, that's reported.
  claim every name: Text {
    every a: Definition {
      every b: Definition {
        if a.file != b.file and defines(files, name, a) and defines(files, name, b) {
          is_reported(result, name, a, b)
        }
      }
    }
  }

  // Nothing else is. So a file is never its own rival, and one that's left out is in no group.
  claim every group in result {
    not group.names.is_empty() and every name in group.names { name.is_real(files) }
  }

  // A name is called looked up exactly when a lookup could land in two of the group's files.
  claim every group in result {
    every shared in group.names { shared.is_looked_up == is_contested(shared, files) }
  }

  // A group is only CROSSED if the log shows a binding that missed its asker's own copy.
  claim every group in result {
    if group.risk() is :crossed {
      log is some(given)
        and any shared in group.names { is_crossed(shared, group.files, requests, given.bindings) }
    }
  }

  // No clash is cleared while any of its bindings is crossed, missing from the log, or a guess.
  claim every group in result {
    if group.risk() is :bound_apart {
      log is some(given) and every shared in group.names {
        is_fully_logged(shared, files, given.bindings)
          and is_bound_apart(shared, group.files, requests, given.bindings)
      }
    }
  }

  // Tags are only trusted to keep a group's files apart if no line of the log says otherwise.
  claim every group in result {
    if group.risk() is :bound_apart and log is some(given) {
      every shared in group.names { keeps_to_tags(shared, group.files, given.bindings) }
    }
  }

  // No group is accepted while a lookup is missing from the log.
  claim every group in result {
    if group.verdict is :accepted and log is some(given) {
      every shared in group.names { is_fully_logged(shared, files, given.bindings) }
    }
  }

  // Nor while a binding landed outside it, or at a path that leads to no file that was read.
  claim every group in result {
    if group.verdict is :accepted and log is some(given) {
      every shared in group.names { stays_in_group(shared, group.files, given.bindings) }
    }
  }

  // No group with a line of bindings is cleared without LD_BIND_NOW, and none is held back with it.
  claim every group in result { heeds_lazy_binding(group, log?.binds_now == true) }

  // A group is only accepted if one list names every one of its files.
  claim every group in result {
    if group.verdict is :accepted {
      any list in lists { list.names_each(group.files, files) }
    }
  }

  // The lists lose no group, and only one that's accepted has another rank than without them.
  claim any Ranker.new(_, _, _) returned ranker {
    any gather(_, _) returned gathered {
      result.size == gathered.size and every home, shared in gathered {
        if ranker.rank(home.kinship(), shared, lists: []) returns unlisted {
          any group in result { is_kept(unlisted, group) }
        }
      }
    }
  }

  names = collisions.shared_names(files)
  family_of = families.label(files, names)
  tracer = if log is some(given) { some(Tracer(files, requests, given)) } else { none }
  ranker = Ranker(files, family_of, tracer)
  var groups = rank_each(gather(names, family_of), ranker, lists)
  groups.sort_by(
    group => (
      group.risk().rank,
      -group.names.count(name => name.collides() and name.is_looked_up),
      -group.names.count(name => name.collides()),
      group.kinship is :strangers,
    )
  )

  prove every whole in names { is_fully_reported(groups, whole) } by {
    pairs_are_reported(groups, whole)
  }

  prove every group in groups { are_parts_of(group.names, names) }
  prove every group in groups { is_traced(group, ranker.tracer) }
  proof lookups_are_judged_rightly(groups, files)
  groups
}

fn rank_each(
  by_home: Map<Home, List<SharedName>>,
  ranker: Ranker,
  lists: [AcceptList],
) -> List<Group> {
  claim result.size == by_home.size
  claim every group in result {
    is_traced(group, ranker.tracer)
      and heeds_lazy_binding(group, ranker.tracer?.log.binds_now == true)
  }

  claim every group in result {
    if group.verdict is :accepted {
      any list in lists { list.names_each(group.files, ranker.files) }
    }
  }

  claim every _, shared in by_home {
    any group in result { group.names == shared }
  }

  claim every group in result {
    any _, shared in by_home { group.names == shared }
  }

  claim every home, shared in by_home {
    if ranker.rank(home.kinship(), shared, lists: []) returns unlisted {
      any group in result { is_kept(unlisted, group) }
    }
  } by {
    ranking.lists_only_accept(ranker, home.kinship(), shared, lists)
  }

  by_home.map((home, shared) => ranker.rank(home.kinship(), shared, lists))
}

// A family's group has the names that its members share. A name that's exported by several families
// also goes in a group for all of its owners.
fn gather(names: [SharedName], family_of: [Size]) -> Map<Home, List<SharedName>> {
  proved require every name in names { is_in_two_files(name.colliding + name.kept_apart) }
  claim every name in names {
    any _, shared in result { has_all_of(shared, name) }
  }

  claim every _, shared in result { are_parts_of(shared, names) }

  var by_home = Map<Home, List<SharedName>>()
  for at, name in names {
    invariant every done in names[..at] {
      any _, shared in by_home { has_all_of(shared, done) }
    }

    invariant every _, shared in by_home { are_parts_of(shared, names) }

    pieces = split(name, family_of)
    for index, (home, piece) in pieces {
      invariant every done in names[..at] {
        any _, shared in by_home { has_all_of(shared, done) }
      }

      invariant every _, shared in by_home { are_parts_of(shared, names) }
      invariant every done in pieces[..index] {
        by_home.get(done.0) is some(shared) and shared.has(done.1)
      }

      by_home.get_or_insert(home, []).push(piece)
    }
  }

  by_home
}

// Which group a name goes in.
type Home = family(Size) | owners(List<Size>)

fn Home.kinship(self) -> Kinship {
  if self is :family(_) { :rivals } else { :strangers }
}

fn split(name: SharedName, family_of: [Size]) -> List<(Home, SharedName)> {
  proved require is_in_two_files(name.colliding + name.kept_apart)
  claim any piece in result { piece.1 == name }
  claim every piece in result {
    includes(name, piece.1) and is_in_two_files(piece.1.colliding + piece.1.kept_apart)
  }

  definitions = name.definitions()
  parts = definitions.group_by(definition => family_of[definition.file])
  if parts.size == 1 { return [(:family(family_of[definitions[0].file]), name)] }

  var pieces: List<(Home, SharedName)> = [(:owners(files_of(definitions)), name)]
  for family, own in parts {
    invariant every piece in pieces { includes(name, piece.1) }
    invariant every piece in pieces { is_in_two_files(piece.1.colliding + piece.1.kept_apart) }

    if files_of(own).size > 1 {
      pieces.push((:family(family), SharedName(name.name, name.asked_tags, own)))
    }
  }

  pieces
}
