import ./binding_log { Binding }
import ./clashes
import ./requests { Request }
import ./sample_files { exporting }
import ./sample_rivals { bound, log_of }

test "a file that may have been rewritten is listed, even if it's in no group" {
  files = [exporting("/app", "f"), LoadedFile { ..exporting("/tmp/new.so", "g"), is_unsure: true }]
  snapshot = Snapshot { pid: 42, files, program: 0, requests: [] }
  expect render(snapshot, clashes.find(files), shows_all: false) == """
    Process 42: /app
    Compared 2 of 2 loaded files, and found 0 likely clashes.

    UNSURE: these files' symbols were used, but they're too new to rule out a rewrite since loading

      /tmp/new.so

    """
}

test "every kind of group marks its unsure files, and no others" (
  unsure: [Bool; 3],
  shows_all: Bool,
) {
  paths = each(["/z.so.1", "/z.so.2", "/z.so.3"], ["/z.so.1", "/z.so.2", "/other.so"])
  words = each(["f", "f", "f"], ["f@V1", "f@V2", "f@V3"])
  lookups = each("", "f")
  files = List.filled_by(3, at => LoadedFile {
    ..exporting(paths[at], words[at], lookups),
    is_unsure: unsure[at],
  })

  snapshot = Snapshot { pid: 42, files, program: 0, requests: [] }
  text = render(snapshot, clashes.find(files), shows_all)
  listed = text.lines().filter(line => line.starts_with("  [")).map(line => "{line[6..]}")
  expect Set.of(listed)
    == Set.of(files.map(file => if file.is_unsure { "{file.path} (unsure)" } else { file.path }))
}

test "a guess is marked among a copy's other askers too" {
  files = [
    exporting("/app", "f"),
    exporting("/libz.so", "f"),
    exporting("/a.so", ""),
    exporting("/b.so", ""),
  ]
  sure = Request { asker: 0, answer: 1, name: "libz.so", manner: :needed, is_guess: false }
  requests = [sure, Request { ..sure, asker: 2, is_guess: true }, Request { ..sure, asker: 3 }]
  snapshot = Snapshot { pid: 42, files, program: 0, requests }
  expect render(snapshot, clashes.find(files), shows_all: true).contains(
    "=> this file\n      also asked for by /a.so (a guess)\n      also asked for by /b.so\n"
  )
}

test "files that are bound apart keep their chains, even if they aren't rivals" {
  files = [exporting("/app", "f", "f"), exporting("/other.so", "f")]
  log = log_of([("f", bound(0, 0))])
  snapshot = Snapshot { pid: 42, files, program: 0, requests: [], log }
  text = render(snapshot, clashes.find(files, [], log), shows_all: false)
  expect text.contains("1. BOUND APART: files with") and text.contains("\n      the program\n")
}

test "a line is a guess if any of its names' own copies is" {
  files = [
    exporting("/z.so.1", "f g"),
    exporting("/z.so.2", "f"),
    exporting("/z.so.3", "f g"),
    exporting("/driver.so", ""),
  ]

  requests = [Request { asker: 3, answer: 1, name: "z.so.2", manner: :needed, is_guess: true }]
  lost = Binding { asker: :file(3), target: :unread("lost.so") }
  log = log_of([("f", lost), ("g", lost)], binds_now: false)
  snapshot = Snapshot { pid: 42, files, program: none, requests, log }
  expect render(snapshot, clashes.find(files, requests, log), shows_all: false)
    .ends_with("Bindings:\n      /driver.so => lost.so (2): f, g (a guess)\n")
}
