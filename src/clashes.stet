// Gathers shared names into groups of files, and ranks the groups by how likely they are to clash.
part proofs/clashes

import ./accept_list { AcceptList }
import ./binding_log { Bindings }
import ./calls {
  Call, Tracer, is_bound_apart, is_crossed, is_fully_logged, keeps_to_tags, stays_in_group,
}
import ./collisions {
  Definition, SharedName, are_tagged_apart, defines, files_of, has_two_answers, is_asked_for,
  is_in_two_files,
}
import ./families
import ./requests { Request }
import ./snapshot { LoadedFile }

pub table Risk | rank: Int | is_likely: Bool {
  crossed      | 0         | true
  high         | 1         | true
  medium       | 2         | true
  bound_apart  | 3         | false
  low          | 4         | false
  kept_apart   | 5         | false
}

// Rivals look like versions of one library. Strangers only have some names in common.
pub type Kinship = rivals | strangers

pub type Group {
  pub readonly kinship: Kinship,
  pub readonly risk: Risk,
  pub readonly files: List<Size>,
  pub readonly names: List<SharedName>,
  pub readonly calls: List<Call>,  // empty unless there's a log, and the names make a clash likely
  pub readonly is_accepted: Bool = false,  // It would be HIGH or MEDIUM, but the user knows of it.
  pub readonly is_held_back: Bool,  // With LD_BIND_NOW, it would be BOUND APART or accepted.
}
  // A group is called safe exactly when none of its names collides.
  claim (@risk is :kept_apart) == every name in @names { name.colliding.is_empty() }
  // It lists each file that defines one of its names, just once, and no other file.
  claim every i in 1..@files.size { @files[i - 1] < @files[i] }
  claim every name in @names {
    every each in name.colliding + name.kept_apart { @files.has(each.file) }
  }
  claim every file in @files {
    any name in @names {
      any each in name.colliding + name.kept_apart { each.file == file }
    }
  }
  // Rivals that collide are always a likely clash, unless a log clears them or they're accepted.
  claim @kinship is :strangers
    or @is_accepted
    or @risk is :kept_apart | :crossed | :high | :medium | :bound_apart
  // The log's ranks are given exactly when the calls that the group lists call for them.
  claim (@risk is :crossed)
    == (@kinship is :rivals and any call in @calls { call.is_surely_crossed() })
  claim (@risk is :bound_apart)
    == (not @is_held_back
      and not @calls.is_empty()
      and every call in @calls { call.is_surely_own() })
  claim if @is_held_back { @risk is :high | :medium and not @calls.is_empty() }
  // An accepted group is LOW, and none of its calls is crossed, outside it, missing from the log,
  // or a guess.
  claim if @is_accepted {
    @risk is :low and every call in @calls {
      call.outcome is :own_copy(_) | :undecided(_) and not call.is_guess
    }
  }

// A group shows the two definitions together, and as a collision unless their tags differ.
spec fn is_reported(groups: [Group], name: Text, a: Definition, b: Definition) -> Bool {
  any group in groups {
    any shared in group.names {
      shared.name == name
        and shared.has(a)
        and shared.has(b)
        and (are_tagged_apart(a, b) or (shared.colliding.has(a) and shared.colliding.has(b)))
    }
  }
}

spec fn is_contested(shared: SharedName, files: [LoadedFile]) -> Bool {
  any tag: Text? {
    is_asked_for(files, shared.name, tag)
      and has_two_answers(shared.colliding + shared.kept_apart, tag)
  }
}

// It's the same group with the same rank, unless it was HIGH or MEDIUM and has been accepted.
spec fn is_kept(before: Group, after: Group) -> Bool {
  after.kinship == before.kinship
    and after.files == before.files
    and after.names == before.names
    and after.calls == before.calls
    and if after.is_accepted { before.risk is :high | :medium } else { after.risk == before.risk }
}

// A line of the log may be from `dlsym` or another load, while the call is still to be bound.
spec fn heeds_lazy_binding(group: Group, binds_now: Bool) -> Bool {
  if binds_now { not group.is_held_back } else { group.calls.is_empty() or group.risk.is_likely }
}

pub fn find(
  files: [LoadedFile],
  requests: [Request] = [],
  bindings: Bindings? = none,
  lists: [AcceptList] = [],
  binds_now: Bool = false,
) -> List<Group> {
  // A group is never listed below one with a lower risk.
  claim every i in 1..result.size { result[i - 1].risk.rank <= result[i].risk.rank }

  // Whenever two files export one name, that's reported.
  claim every name: Text {
    every a: Definition {
      every b: Definition {
        if a.file != b.file and defines(files, name, a) and defines(files, name, b) {
          is_reported(result, name, a, b)
        }
      }
    }
  }

  // Nothing else is. So a file is never its own rival, and one that's left out is in no group.
  claim every group in result {
    not group.names.is_empty() and every name in group.names { name.is_real(files) }
  }

  // A name is called looked up exactly when a lookup could land in two of the group's files.
  claim every group in result {
    every shared in group.names { shared.is_looked_up == is_contested(shared, files) }
  }

  // A group is only CROSSED if the log shows a binding that missed its asker's own copy.
  claim every group in result {
    if group.risk is :crossed {
      bindings is some(log)
        and any shared in group.names { is_crossed(shared, group.files, requests, log) }
    }
  }

  // No clash is cleared while any of its bindings is crossed, missing from the log, or a guess.
  claim every group in result {
    if group.risk is :bound_apart {
      bindings is some(log) and every shared in group.names {
        is_fully_logged(shared, files, log) and is_bound_apart(shared, group.files, requests, log)
      }
    }
  }

  // Tags are only trusted to keep a group's files apart if no line of the log says otherwise.
  claim every group in result {
    if group.risk is :bound_apart and bindings is some(log) {
      every shared in group.names { keeps_to_tags(shared, group.files, log) }
    }
  }

  // No group is accepted while a lookup is missing from the log.
  claim every group in result {
    if group.is_accepted and bindings is some(log) {
      every shared in group.names { is_fully_logged(shared, files, log) }
    }
  }

  // Nor while a binding landed outside it, or at a path that leads to no file that was read.
  claim every group in result {
    if group.is_accepted and bindings is some(log) {
      every shared in group.names { stays_in_group(shared, group.files, log) }
    }
  }

  // No group with a line of bindings is cleared without LD_BIND_NOW, and none is held back with it.
  claim every group in result { heeds_lazy_binding(group, binds_now) }

  // A group is only accepted if one list names every one of its files.
  claim every group in result {
    if group.is_accepted {
      any list in lists { list.names_each(group.files, files) }
    }
  }

  // Groups are ranked without the lists. None is then lost, and only an accepted one changes rank.
  claim any gather(_, _, _, _) returned ranked {
    result.size == ranked.size and every before in ranked {
      any after in result { is_kept(before, after) }
    }
  }

  names = collisions.shared_names(files)
  tracer = if bindings is some(logged) { some(Tracer(files, requests, logged)) } else { none }
  var groups = gather(names, families.label(files, names), tracer, binds_now)
  accept_known(edit groups, lists, files, binds_now)
  groups.sort_by(
    group => (
      group.risk.rank,
      -group.names.count(name => name.collides() and name.is_looked_up),
      -group.names.count(name => name.collides()),
      group.kinship is :strangers,
    )
  )

  prove every whole in names { is_fully_reported(groups, whole) } by {
    pairs_are_reported(groups, whole)
  }

  prove every group in groups { are_parts_of(group.names, names) }
  prove every group in groups { is_traced(group, tracer) }
  proof lookups_are_judged_rightly(groups, files)
  groups
}

// A family's group has the names that its members share. A name that's exported by several families
// also goes in a group for all of its owners.
fn gather(names: [SharedName], family_of: [Size], tracer: Tracer?, binds_now: Bool) -> List<Group> {
  proved require every name in names { is_in_two_files(name.colliding + name.kept_apart) }
  claim every name in names {
    any group in result { has_all_of(group.names, name) }
  }

  claim every group in result { are_parts_of(group.names, names) }
  claim every group in result { is_traced(group, tracer) and not group.is_accepted }
  claim every group in result { heeds_lazy_binding(group, binds_now) }

  var by_home = Map<Home, List<SharedName>>()
  for at, name in names {
    invariant every done in names[..at] {
      any _, shared in by_home { has_all_of(shared, done) }
    }

    invariant every _, shared in by_home { are_parts_of(shared, names) }

    pieces = split(name, family_of)
    for index, (home, piece) in pieces {
      invariant every done in names[..at] {
        any _, shared in by_home { has_all_of(shared, done) }
      }

      invariant every _, shared in by_home { are_parts_of(shared, names) }
      invariant every done in pieces[..index] {
        by_home.get(done.0) is some(shared) and shared.has(done.1)
      }

      by_home.get_or_insert(home, []).push(piece)
    }
  }

  by_home.map((home, shared) => new_group(home.kinship(), shared, family_of, tracer, binds_now))
}

// Which group a name goes in.
type Home = family(Size) | owners(List<Size>)

fn Home.kinship(self) -> Kinship {
  if self is :family(_) { :rivals } else { :strangers }
}

fn split(name: SharedName, family_of: [Size]) -> List<(Home, SharedName)> {
  proved require is_in_two_files(name.colliding + name.kept_apart)
  claim any piece in result { piece.1 == name }
  claim every piece in result {
    includes(name, piece.1) and is_in_two_files(piece.1.colliding + piece.1.kept_apart)
  }

  definitions = name.definitions()
  parts = definitions.group_by(definition => family_of[definition.file])
  if parts.size == 1 { return [(:family(family_of[definitions[0].file]), name)] }

  var pieces: List<(Home, SharedName)> = [(:owners(files_of(definitions)), name)]
  for family, own in parts {
    invariant every piece in pieces { includes(name, piece.1) }
    invariant every piece in pieces { is_in_two_files(piece.1.colliding + piece.1.kept_apart) }

    if files_of(own).size > 1 {
      pieces.push((:family(family), SharedName(name.name, name.asked_tags, own)))
    }
  }

  pieces
}

fn new_group(
  kinship: Kinship,
  names: [SharedName],
  family_of: [Size],
  tracer: Tracer?,
  binds_now: Bool,
) -> Group {
  claim result.names == names and is_traced(result, tracer) and not result.is_accepted
  claim heeds_lazy_binding(result, binds_now)

  risk = match kinship {
    :rivals => rivals_risk(names)
    :strangers => strangers_risk(names, family_of)
  }

  files = files_of(all_definitions(names))
  calls = if risk.is_likely and tracer is some(log) { log.calls(names, files) } else { [] }
  logged = logged_risk(kinship, calls) else risk
  is_held_back = logged is :bound_apart and not binds_now
  Group {
    kinship,
    risk: if is_held_back { risk } else { logged },
    files,
    names,
    calls,
    is_held_back,
  }
}

// Returns none if the log doesn't settle the matter.
fn logged_risk(kinship: Kinship, calls: [Call]) -> Risk? {
  if kinship is :rivals and calls.any(call => call.is_surely_crossed()) { return :crossed }

  is_clear = calls.all(call => call.is_surely_own())
  if is_clear and not calls.is_empty() { :bound_apart } else { none }
}

fn accept_known(
  edit groups: List<Group>,
  lists: [AcceptList],
  files: [LoadedFile],
  binds_now: Bool,
) {
  proved require every group in groups {
    not group.is_accepted and heeds_lazy_binding(group, binds_now)
  }

  claim every group in groups { heeds_lazy_binding(group, binds_now) }
  claim groups.size == (old groups).size
  claim every at, group in groups {
    is_kept((old groups)[at], group)
      and (not group.is_accepted or any list in lists { list.names_each(group.files, files) })
  }

  for edit group in groups { group.accept_if_known(lists, files, binds_now) }
}

// Accepting a group clears it, so it mustn't hide what the log says against that.
fn Group.accept_if_known(edit self, lists: [AcceptList], files: [LoadedFile], binds_now: Bool) {
  if @risk is not :high | :medium or @is_held_back { return }
  if @calls.any(call => call.forbids_clearing()) { return }
  if not lists.any(list => list.covers(@files, files)) { return }

  @is_held_back = not binds_now and not @calls.is_empty()
  if @is_held_back { return }

  @risk = :low
  @is_accepted = true
}

fn all_definitions(names: [SharedName]) -> List<Definition> {
  claim every each: Definition {
    result.has(each) == any name in names { name.has(each) }
  }

  var definitions = List<Definition>()
  for name in names { definitions += name.definitions() }

  definitions
}

fn rivals_risk(names: [SharedName]) -> Risk {
  // Rivals are called safe exactly when no name collides, and are a likely clash otherwise.
  claim (result is :kept_apart) == every name in names { name.colliding.is_empty() }
  claim result is :kept_apart | :high | :medium

  if names.any(name => name.collides() and name.is_looked_up) { return :high }
  if names.any(name => name.collides()) { :medium } else { :kept_apart }
}

fn strangers_risk(names: [SharedName], family_of: [Size]) -> Risk {
  claim (result is :kept_apart) == every name in names { name.colliding.is_empty() }

  if not names.any(name => name.collides()) { return :kept_apart }
  if names.any(name => name.is_looked_up and looks_accidental(name, family_of)) {
    :medium
  } else {
    :low
  }
}

// A weak definition is meant to give way. Different libraries that use the same tag, as libc and
// libm do, come from one project.
fn looks_accidental(name: SharedName, family_of: [Size]) -> Bool {
  strong = name.colliding.filter(definition => not definition.is_weak)
  strong.any(a => a.tag is none and strong.any(b => family_of[a.file] != family_of[b.file]))
}
