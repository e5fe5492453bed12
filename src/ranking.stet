// Ranks a group of files, by its names, then by the loader's log, and then by the user's lists.
part proofs/ranking

import ./accept_list { AcceptList }
import ./calls { Call, Tracer }
import ./collisions { SharedName, files_of }
import ./snapshot { LoadedFile }

pub table Risk | rank: Int | is_likely: Bool {
  crossed      | 0         | true
  high         | 1         | true
  medium       | 2         | true
  bound_apart  | 3         | false
  low          | 4         | false
  kept_apart   | 5         | false
}

pub type Verdict =
  | ranked(Risk)
  | held_back(Risk)  // With LD_BIND_NOW, it would be BOUND APART or accepted.
  | accepted         // It would be HIGH or MEDIUM, but the user knows of it.

pub fn Verdict.risk(self) -> Risk {
  match self {
    :ranked(risk) | :held_back(risk) => risk
    :accepted => :low
  }
}

// Rivals look like versions of one library. Strangers only have some names in common.
pub type Kinship = rivals | strangers

pub type Group {
  pub readonly kinship: Kinship,
  pub readonly files: List<Size>,
  pub readonly names: List<SharedName>,
  pub readonly calls: List<Call>,  // empty unless there's a log, and the names make a clash likely
  pub readonly verdict: Verdict,
}
  // A group is called safe exactly when none of its names collides.
  claim (@verdict.risk() is :kept_apart) == every name in @names { name.colliding.is_empty() }
  // It lists each file that defines one of its names, just once, and no other file.
  claim every i in 1..@files.size { @files[i - 1] < @files[i] }
  claim every name in @names {
    every each in name.colliding + name.kept_apart { @files.has(each.file) }
  }
  claim every file in @files {
    any name in @names {
      any each in name.colliding + name.kept_apart { each.file == file }
    }
  }
  // Rivals that collide are always a likely clash, unless a log clears them or they're accepted.
  claim @kinship is :strangers
    or @verdict is :accepted
    or @verdict.risk() is :kept_apart | :crossed | :high | :medium | :bound_apart
  // The log's ranks are given exactly when the calls that the group lists call for them.
  claim (@verdict.risk() is :crossed)
    == (@kinship is :rivals and any call in @calls { call.is_surely_crossed() })
  claim (@verdict.risk() is :bound_apart)
    == (@verdict is not :held_back(_)
      and not @calls.is_empty()
      and every call in @calls { call.is_surely_own() })
  claim if @verdict is :held_back(_) {
    @verdict.risk() is :high | :medium and not @calls.is_empty()
  }
  // An accepted group is LOW, and none of its calls is crossed, outside it, missing from the log,
  // or a guess.
  claim if @verdict is :accepted {
    @verdict.risk() is :low and every call in @calls {
      call.outcome is :own_copy(_) | :undecided(_) and not call.is_guess
    }
  }

pub fn Group.risk(self) -> Risk { @verdict.risk() }

// What's known of the process, for ranking any of its groups.
pub type Ranker {
  pub readonly files: [LoadedFile],
  family_of: [Size],
  pub readonly tracer: Tracer?,
}

pub fn Ranker.new(files: [LoadedFile], family_of: [Size], take tracer: Tracer?) -> Ranker {
  Ranker { files, family_of, tracer }
}

pub fn Ranker.rank(self, kinship: Kinship, names: [SharedName], lists: [AcceptList]) -> Group {
  claim result.names == names and is_traced(result, @tracer)
  claim heeds_lazy_binding(result, @tracer?.log.binds_now == true)
  claim if result.verdict is :accepted {
    any list in lists { list.names_each(result.files, @files) }
  }

  files = owners_of(names)
  prove every name in names {
    every each in name.colliding + name.kept_apart { files.has(each.file) }
  }

  by_names = match kinship {
    :rivals => rivals_risk(names)
    :strangers => strangers_risk(names, @family_of)
  }

  // The log and the lists only bear on a clash that the names make likely.
  if not by_names.is_likely {
    return Group { kinship, files, names, calls: [], verdict: :ranked(by_names) }
  }

  calls = if @tracer is some(tracer) { tracer.calls(names, files) } else { [] }
  is_listed = lists.any(list => list.covers(files, @files))
  verdict = @verdict_on_likely(kinship, by_names, calls, is_listed)
  Group { kinship, files, names, calls, verdict }
}

// The log may confirm a likely clash or clear it. Where it does neither, a list may clear it.
fn Ranker.verdict_on_likely(
  self,
  kinship: Kinship,
  by_names: Risk,
  calls: [Call],
  is_listed: Bool,
) -> Verdict {
  if kinship is :rivals and calls.any(call => call.is_surely_crossed()) { return :ranked(:crossed) }

  cleared: Verdict = if not calls.is_empty() and calls.all(call => call.is_surely_own()) {
    :ranked(:bound_apart)
  } else if is_listed and calls.all(call => may_be_accepted(call)) {
    :accepted
  } else {
    return :ranked(by_names)
  }

  // Without LD_BIND_NOW, a call that seems to be in the log may still be bound elsewhere.
  if calls.is_empty() or @tracer?.log.binds_now == true { cleared } else { :held_back(by_names) }
}

// A list mustn't hide what the log says against a group. Unlike BOUND APART, it does allow for an
// asker that has no own copy.
fn may_be_accepted(call: Call) -> Bool {
  match call.outcome {
    :own_copy(_) | :undecided(_) => not call.is_guess
    :crossed(_, _) | :outside(_) | :not_logged => false
  }
}

fn rivals_risk(names: [SharedName]) -> Risk {
  // Rivals are called safe exactly when no name collides, and are a likely clash otherwise.
  claim (result is :kept_apart) == every name in names { name.colliding.is_empty() }
  claim result is :kept_apart | :high | :medium

  if names.any(name => name.collides() and name.is_looked_up) { return :high }
  if names.any(name => name.collides()) { :medium } else { :kept_apart }
}

fn strangers_risk(names: [SharedName], family_of: [Size]) -> Risk {
  claim (result is :kept_apart) == every name in names { name.colliding.is_empty() }

  if not names.any(name => name.collides()) { return :kept_apart }
  if names.any(name => name.is_looked_up and looks_accidental(name, family_of)) {
    :medium
  } else {
    :low
  }
}

// A weak definition is meant to give way. Different libraries that use the same tag, as libc and
// libm do, come from one project.
fn looks_accidental(name: SharedName, family_of: [Size]) -> Bool {
  strong = name.colliding.filter(definition => not definition.is_weak)
  strong.any(a => a.tag is none and strong.any(b => family_of[a.file] != family_of[b.file]))
}

// Returns the files that define any of the names, in order and each once.
fn owners_of(names: [SharedName]) -> List<Size> {
  claim every i in 1..result.size { result[i - 1] < result[i] }
  claim every name in names {
    every each in name.colliding + name.kept_apart { result.has(each.file) }
  }

  claim every file in result {
    any name in names {
      any each in name.colliding + name.kept_apart { each.file == file }
    }
  }

  files_of(names.flat_map(name => name.definitions()))
}
