// Gathers shared names into groups of files, and ranks the groups by how likely they are to clash.
import ./collisions { SharedName, files_of }
import ./families
import ./snapshot { LoadedFile }

pub table Risk | rank: Int | is_likely: Bool {
  high         | 0         | true
  medium       | 1         | true
  low          | 2         | false
  kept_apart   | 3         | false
}

// Rivals look like versions of one library. Strangers only have some names in common.
pub type Kinship = rivals | strangers

pub type Group {
  pub readonly kinship: Kinship,
  pub readonly risk: Risk,
  pub readonly files: List<Size>,
  pub readonly names: List<SharedName>,
}
  // A group is called safe exactly when none of its names collides.
  claim (@risk is :kept_apart) == every name in @names { name.colliding.is_empty() }

pub fn find(files: [LoadedFile]) -> List<Group> {
  // A group is never listed below one with a lower risk.
  claim every i in 1..result.size { result[i - 1].risk.rank <= result[i].risk.rank }

  var groups = gather(files)
  groups.sort_by(
    group => (
      group.risk.rank,
      -group.names.count(name => name.collides() and name.is_looked_up),
      -group.names.count(name => name.collides()),
    )
  )

  groups
}

// A family's group has the names that its members share. A name that's exported by several families
// also goes in a group for all of its owners.
fn gather(files: [LoadedFile]) -> List<Group> {
  names = collisions.shared_names(files)
  family_of = families.label(files, names)
  var by_family = Map<Size, List<SharedName>>(), by_owners = Map<List<Size>, List<SharedName>>()
  for name in names {
    definitions = name.definitions()
    parts = definitions.group_by(definition => family_of[definition.file])
    if parts.size > 1 {
      by_owners.get_or_insert(files_of(definitions), []).push(name)
    }

    for family, own in parts {
      if files_of(own).size > 1 {
        by_family.get_or_insert(family, []).push(SharedName(name.name, name.is_looked_up, own))
      }
    }
  }

  by_family.map((_, shared) => new_group(:rivals, shared, family_of))
    + by_owners.map((_, shared) => new_group(:strangers, shared, family_of))
}

fn new_group(kinship: Kinship, names: [SharedName], family_of: [Size]) -> Group {
  risk = match kinship {
    :rivals => rivals_risk(names)
    :strangers => strangers_risk(names, family_of)
  }

  Group { kinship, risk, files: files_of(names.flat_map(name => name.definitions())), names }
}

fn rivals_risk(names: [SharedName]) -> Risk {
  // Rivals are called safe exactly when no name collides, and are a likely clash otherwise.
  claim (result is :kept_apart) == every name in names { name.colliding.is_empty() }
  claim result is :kept_apart or result.is_likely

  if names.any(name => name.collides() and name.is_looked_up) { return :high }
  if names.any(name => name.collides()) { :medium } else { :kept_apart }
}

fn strangers_risk(names: [SharedName], family_of: [Size]) -> Risk {
  claim (result is :kept_apart) == every name in names { name.colliding.is_empty() }

  if not names.any(name => name.collides()) { return :kept_apart }
  if names.any(name => name.is_looked_up and looks_accidental(name, family_of)) {
    :medium
  } else {
    :low
  }
}

// A weak definition is meant to give way. Different libraries that use the same tag, as libc and
// libm do, come from one project.
fn looks_accidental(name: SharedName, family_of: [Size]) -> Bool {
  strong = name.colliding.filter(definition => not definition.is_weak)
  strong.any(a => a.tag is none and strong.any(b => family_of[a.file] != family_of[b.file]))
}
