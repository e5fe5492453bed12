import ./accept_list
import ./binding_log { Binding, Bindings }
import ./ranking { Risk }
import ./sample_files { exporting }
import ./sample_rivals { Rivals, bound, driver, first, log_of, loose, second }

fn summary(files: [LoadedFile]) -> List<Text> {
  find(files).map(group => {
    names = group.names.map(each => each.name).join(" ")
    "{group.risk().name} {group.kinship.name} {group.files} {names}"
  })
}

test "groups are ranked by their risk" {
  files = [
    exporting("/libssl.so.1", "connect@V1"),
    exporting("/libssl.so.3", "connect@V3", lookups: "connect"),
    exporting("/a.so", "plugin_init"),
    exporting("/b.so", "plugin_init"),
    exporting("/libidle.so.1", "rest wait"),
    exporting("/libidle.so.2", "rest wait"),
    exporting("/c.so", "log"),
    exporting("/d.so", "log", lookups: "log"),
    exporting("/libz.so.1", "inflate"),
    exporting("/libz.so.2", "inflate", lookups: "inflate"),
  ]

  expect summary(files) == [
    "high rivals [8, 9] inflate",
    "medium strangers [6, 7] log",
    "medium rivals [4, 5] rest wait",
    "low strangers [2, 3] plugin_init",
    "kept_apart rivals [0, 1] connect",
  ]
}

test "strangers that share a weak name or a tag are a low risk" {
  word = each("f?", "f@GLIBC_2")
  expect summary([exporting("/a.so", word, "f"), exporting("/b.so", word)])
    == ["low strangers [0, 1] f"]
}

test "a stranger's untagged name collides with rivals that are kept apart from each other" {
  files = [exporting("/z.so.1", "f@V1"), exporting("/z.so.2", "f@V2"), exporting("/app", "f", "f")]
  expect summary(files) == ["medium strangers [0, 1, 2] f", "kept_apart rivals [0, 1] f"]
}

test "a clash between rivals doesn't count again against a stranger" {
  files = [exporting("/z.so.1", "f", "f"), exporting("/z.so.2", "f"), exporting("/app", "f?")]
  expect summary(files) == ["high rivals [0, 1] f", "low strangers [0, 1, 2] f"]
}

test "a lookup that a stranger and one rival could answer doesn't count between the rivals" {
  files = [
    exporting("/z.so.1", "f@V1 f@V2", "f@V2"),
    exporting("/z.so.2", "f@V1"),
    exporting("/app", "f"),
  ]
  expect summary(files) == ["medium strangers [0, 1, 2] f", "medium rivals [0, 1] f"]
}

type Small = Int where 0 <= it < 3

test "grouping loses no shared name" (drawn: [(Small, List<(Small, Small)>); 4]) {
  files = drawn.map(((stem, words)) => {
    exported = words.map(((name, tag)) => if tag == 0 { "f{name}" } else { "f{name}@V{tag}" })
    exporting("/lib{stem}.so", exported.join(" "))
  })

  groups = find(files)
  for name in collisions.shared_names(files) { expect groups.any(group => group.names.has(name)) }

  for group in groups { expect group.files.size > 1 }
}

test "within a rank, more collisions come first, and rivals win a tie" {
  files = [
    exporting("/c.so", "a"),
    exporting("/d.so", "a", lookups: "a"),
    exporting("/liby.so.1", "y"),
    exporting("/liby.so.2", "y"),
    exporting("/libz.so.1", "z1 z2"),
    exporting("/libz.so.2", "z1 z2"),
    exporting("/e.so", "b@V1"),
    exporting("/f.so", "b@V2"),
    exporting("/libx.so.1", "x@V1"),
    exporting("/libx.so.2", "x@V2"),
  ]

  expect summary(files) == [
    "medium strangers [0, 1] a",
    "medium rivals [4, 5] z1 z2",
    "medium rivals [2, 3] y",
    "kept_apart rivals [8, 9] x",
    "kept_apart strangers [6, 7] b",
  ]
}

fn words_for_f(tags: Set<Small>) -> Text {
  tags.map(tag => if tag == 0 { "f" } else { "f@V{tag}" }).join(" ")
}

// Tag 0 stands for none.
data Tagged { stem: Small, exported: Set<Small>, asked: Small? }

test "a name is looked up where two of a group's files could answer one lookup" (
  drawn: [Tagged; 4],
) {
  files = drawn.map(file => {
    lookups = file.asked.map(tag => words_for_f(Set.of([tag]))) else ""
    exporting("/lib{file.stem}.so", words_for_f(file.exported), lookups)
  })

  for group in find(files) {
    offers = group.files.map(index => drawn[index].exported)
    is_contested = drawn
      .filter_map(file => file.asked)
      .any(tag => offers.count(tags => tag == 0 or tags.has(0) or tags.has(tag)) >= 2)
    expect group.names.map(name => name.is_looked_up) == [is_contested]
    expect (group.risk() is :high)
      == (group.kinship is :rivals and is_contested and group.names[0].collides())
  }
}

// Each pair of files shares one name, which the first file has bound to the file at `target`.
test "a log moves groups to the new ranks, and only those that were likely" {
  pairs = [
    ("/low.so", "/weak.so", "a?", 1),
    ("/liba.so.1", "/liba.so.2", "b", 2),
    ("/one.so", "/other.so", "c", 5),
    ("/libb.so.1", "/libb.so.2", "d", 0),
    ("/libc.so.1", "/libc.so.2", "e", 9),
  ]

  var files = List<LoadedFile>(), bindings = Bindings()
  for (one, other, word, target) in pairs {
    name = word.trim_suffix("?")
    bindings[name] = [bound(files.size, target)]
    files += [exporting(one, word, lookups: name), exporting(other, word)]
  }

  expect find(files, [], BindingLog { bindings, binds_now: true })
      .map(group => "{group.risk().name} {group.files} {group.calls.size}")
    == [
      "crossed [8, 9] 1",
      "high [6, 7] 1",
      "medium [4, 5] 1",
      "bound_apart [2, 3] 1",
      "low [0, 1] 0",
    ]
}

fn groups_after(rivals: Rivals, logged: [(Str, Binding)], lists: [Str] = []) -> List<Group> {
  parsed = lists.map(list => accept_list.parse(list))
  find(rivals.files(), rivals.requests(), log_of(logged), parsed)
}

test "a guess neither shows a clash nor clears one" {
  groups = groups_after(Rivals { is_guess: true }, [("f", bound(driver, each(first, second)))])
  expect groups.map(group => group.risk()) == [:high]
}

test "an untagged binding of a name that tags keep apart counts, unless all of the names are" {
  (shared, target, risk, call_count) = each(
    ("f", first, Risk.crossed, 1),
    ("f", second, Risk.bound_apart, 1),
    ("", first, Risk.kept_apart, 0),
  )

  rivals = Rivals { exported: ["g@V1 {shared}", "g@V2 {shared}"], lookups: "g" }
  groups = groups_after(rivals, [("g", bound(driver, target))])
  expect groups.map(group => (group.risk(), group.calls.size)) == [(risk, call_count)]
}

fn ranks_with(lists: [Str], files: [LoadedFile]) -> List<Text> {
  find(files, lists: lists.map(list => accept_list.parse(list))).map(group => {
    "{group.risk().name} {group.files}{if group.verdict is :accepted { " accepted" } else { "" }}"
  })
}

test "only a HIGH or MEDIUM group is accepted, and it takes its place among the LOW ones" {
  files = [
    exporting("/a.so", "a"),
    exporting("/b.so", "a"),
    exporting("/c.so", "b", lookups: "b"),
    exporting("/d.so", "b"),
    exporting("/idle.so.1", "c"),
    exporting("/idle.so.2", "c"),
    exporting("/weak.so", "a0?", lookups: "a0"),
    exporting("/weaker.so", "a0?"),
    exporting("/z.so.1", "d e", lookups: "d"),
    exporting("/z.so.2", "d e"),
    exporting("/ssl.so.1", "f@V1"),
    exporting("/ssl.so.3", "f@V3"),
  ]

  // [6, 7] and [2, 3] tie, so they go by their first names, as two LOW groups would.
  expect ranks_with([files.map(file => file.name()).join(",")], files) == [
    "low [8, 9] accepted",
    "low [6, 7]",
    "low [2, 3] accepted",
    "low [4, 5] accepted",
    "low [0, 1]",
    "kept_apart [10, 11]",
  ]
}

test "accepting rivals leaves their clash with a stranger as it was" {
  files = [exporting("/z.so.1", "f", "f"), exporting("/z.so.2", "f"), exporting("/app", "f")]
  expect ranks_with(["z.so.1,z.so.2"], files) == ["medium [0, 1, 2]", "low [0, 1] accepted"]
}

test "lists aren't joined together" {
  files = [exporting("/z.so.1", "f"), exporting("/z.so.2", "f"), exporting("/z.so.3", "f")]
  expect ranks_with(["z.so.1,z.so.2", "z.so.2,z.so.3", "z.so.1,z.so.3"], files)
    == ["medium [0, 1, 2]"]
}

test "a group isn't accepted while a binding is crossed, outside it, missing from the log, or a guess" {
  (rivals, binding, risk) = each(
    (Rivals {}, bound(driver, first), Risk.crossed),
    (Rivals { second_path: "/other.so" }, bound(driver, first), Risk.medium),
    (Rivals {}, bound(loose, first), Risk.high),
    (Rivals { is_guess: true }, bound(driver, first), Risk.high),
    (Rivals { is_guess: true }, bound(driver, second), Risk.high),
    (Rivals { is_guess: true }, bound(driver, loose), Risk.high),
    (Rivals {}, bound(driver, second), Risk.bound_apart),
    (Rivals {}, bound(driver, loose), Risk.high),
  )

  groups = groups_after(rivals, [("f", binding)], ["z.so.1,z.so.2,other.so"])
  expect groups.map(group => (group.risk(), group.verdict is :accepted)) == [(risk, false)]
}

test "a group is accepted if a binding landed in it, though its asker has no own copy" {
  logged: List<(Str, Binding)> = [("f", bound(loose, first))]
  groups = groups_after(Rivals { lookups: "" }, logged, ["z.so.1,z.so.2"])
  expect groups.map(group => (group.risk(), group.verdict is :accepted)) == [(:low, true)]
}

// The rivals collide over g, which is bound as it should be. `line` is the log's one binding of f.
fn risk_after(exported: [Str; 2], line: Binding, lists: [Str]) -> Risk {
  rivals = Rivals { exported: ["g {exported[0]}", "g {exported[1]}"], lookups: "g" }
  groups_after(rivals, [("f", line), ("g", bound(driver, second))], lists)[0].risk()
}

test "a binding that missed its own copy is never cleared, whatever its tags or its path" {
  wrong = each("f?", "f@V1?", "f@V2?", "f@V1? f@V2?")
  (own, tag) = each(("f?", none), ("f?", some("V2")), ("f@V2?", none), ("f@V2?", some("V2")))
  line = bound(each(second, driver), first, tag.map(it => "{it}"))
  lists = ["z.so.1,z.so.2"][..each(0, 1)]
  expect risk_after([wrong, own], line, lists) == :crossed
  expect risk_after([wrong, own], Binding { ..line, target: :unread("z.so.1") }, lists) == :high
  expect risk_after([wrong, own], Binding { ..line, target: :file(second) }, lists) == :bound_apart
}
