// How the log and the lists change a rank. clashes.tests has the groups, and their ranks by names.
import ./binding_log { Binding, BindingLog, Bindings }
import ./clashes
import ./sample_files { exporting }
import ./sample_rivals { Rivals, bound, driver, first, log_of, loose, second }

// Each pair of files shares one name, which the first file has bound to the file at `target`.
test "a log moves groups to the new ranks, and only those that were likely" {
  pairs = [
    ("/low.so", "/weak.so", "a?", 1),
    ("/liba.so.1", "/liba.so.2", "b", 2),
    ("/one.so", "/other.so", "c", 5),
    ("/libb.so.1", "/libb.so.2", "d", 0),
    ("/libc.so.1", "/libc.so.2", "e", 9),
  ]

  var files = List<LoadedFile>(), bindings = Bindings()
  for (one, other, word, target) in pairs {
    name = word.trim_suffix("?")
    bindings[name] = [bound(files.size, target)]
    files += [exporting(one, word, lookups: name), exporting(other, word)]
  }

  expect clashes.find(files, [], BindingLog { bindings, binds_now: true })
      .map(group => "{group.risk().name} {group.files} {group.calls.size}")
    == [
      "crossed [8, 9] 1",
      "high [6, 7] 1",
      "medium [4, 5] 1",
      "bound_apart [2, 3] 1",
      "low [0, 1] 0",
    ]
}

fn groups_after(rivals: Rivals, logged: [(Str, Binding)], lists: [Str] = []) -> List<Group> {
  parsed = lists.map(list => accept_list.parse(list))
  clashes.find(rivals.files(), rivals.requests(), log_of(logged), parsed)
}

test "a guess neither shows a clash nor clears one" {
  groups = groups_after(Rivals { is_guess: true }, [("f", bound(driver, each(first, second)))])
  expect groups.map(group => group.risk()) == [:high]
}

test "an untagged binding of a name that tags keep apart counts, unless all of the names are" {
  (shared, target, risk, call_count) = each(
    ("f", first, Risk.crossed, 1),
    ("f", second, Risk.bound_apart, 1),
    ("", first, Risk.kept_apart, 0),
  )

  rivals = Rivals { exported: ["g@V1 {shared}", "g@V2 {shared}"], lookups: "g" }
  groups = groups_after(rivals, [("g", bound(driver, target))])
  expect groups.map(group => (group.risk(), group.calls.size)) == [(risk, call_count)]
}

fn ranks_with(lists: [Str], files: [LoadedFile]) -> List<Text> {
  clashes.find(files, lists: lists.map(list => accept_list.parse(list))).map(group => {
    "{group.risk().name} {group.files}{if group.verdict is :accepted { " accepted" } else { "" }}"
  })
}

test "only a HIGH or MEDIUM group is accepted, and it takes its place among the LOW ones" {
  files = [
    exporting("/a.so", "a"),
    exporting("/b.so", "a"),
    exporting("/c.so", "b", lookups: "b"),
    exporting("/d.so", "b"),
    exporting("/idle.so.1", "c"),
    exporting("/idle.so.2", "c"),
    exporting("/weak.so", "a0?", lookups: "a0"),
    exporting("/weaker.so", "a0?"),
    exporting("/z.so.1", "d e", lookups: "d"),
    exporting("/z.so.2", "d e"),
    exporting("/ssl.so.1", "f@V1"),
    exporting("/ssl.so.3", "f@V3"),
  ]

  // [6, 7] and [2, 3] tie, so they go by their first names, as two LOW groups would.
  expect ranks_with([files.map(file => file.name()).join(",")], files) == [
    "low [8, 9] accepted",
    "low [6, 7]",
    "low [2, 3] accepted",
    "low [4, 5] accepted",
    "low [0, 1]",
    "kept_apart [10, 11]",
  ]
}

test "accepting rivals leaves their clash with a stranger as it was" {
  files = [exporting("/z.so.1", "f", "f"), exporting("/z.so.2", "f"), exporting("/app", "f")]
  expect ranks_with(["z.so.1,z.so.2"], files) == ["medium [0, 1, 2]", "low [0, 1] accepted"]
}

test "lists aren't joined together" {
  files = [exporting("/z.so.1", "f"), exporting("/z.so.2", "f"), exporting("/z.so.3", "f")]
  expect ranks_with(["z.so.1,z.so.2", "z.so.2,z.so.3", "z.so.1,z.so.3"], files)
    == ["medium [0, 1, 2]"]
}

test "a group isn't accepted while a binding is crossed, outside it, missing from the log, or a guess" {
  (rivals, binding, risk) = each(
    (Rivals {}, bound(driver, first), Risk.crossed),
    (Rivals { second_path: "/other.so" }, bound(driver, first), Risk.medium),
    (Rivals {}, bound(loose, first), Risk.high),
    (Rivals { is_guess: true }, bound(driver, first), Risk.high),
    (Rivals { is_guess: true }, bound(driver, second), Risk.high),
    (Rivals { is_guess: true }, bound(driver, loose), Risk.high),
    (Rivals {}, bound(driver, second), Risk.bound_apart),
    (Rivals {}, bound(driver, loose), Risk.high),
  )

  groups = groups_after(rivals, [("f", binding)], ["z.so.1,z.so.2,other.so"])
  expect groups.map(group => (group.risk(), group.verdict is :accepted)) == [(risk, false)]
}

test "a group is accepted if a binding landed in it, though its asker has no own copy" {
  logged: List<(Str, Binding)> = [("f", bound(loose, first))]
  groups = groups_after(Rivals { lookups: "" }, logged, ["z.so.1,z.so.2"])
  expect groups.map(group => (group.risk(), group.verdict is :accepted)) == [(:low, true)]
}

// The rivals collide over g, which is bound as it should be. `line` is the log's one binding of f.
fn risk_after(exported: [Str; 2], line: Binding, lists: [Str]) -> Risk {
  rivals = Rivals { exported: ["g {exported[0]}", "g {exported[1]}"], lookups: "g" }
  groups_after(rivals, [("f", line), ("g", bound(driver, second))], lists)[0].risk()
}

test "a binding that missed its own copy is never cleared, whatever its tags or its path" {
  wrong = each("f?", "f@V1?", "f@V2?", "f@V1? f@V2?")
  (own, tag) = each(("f?", none), ("f?", some("V2")), ("f@V2?", none), ("f@V2?", some("V2")))
  line = bound(each(second, driver), first, tag.map(it => "{it}"))
  lists = ["z.so.1,z.so.2"][..each(0, 1)]
  expect risk_after([wrong, own], line, lists) == :crossed
  expect risk_after([wrong, own], Binding { ..line, target: :unread("z.so.1") }, lists) == :high
  expect risk_after([wrong, own], Binding { ..line, target: :file(second) }, lists) == :bound_apart
}
