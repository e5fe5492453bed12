import ./requests { Request }
import ./sample_files { exporting }

test "a file that may have been rewritten is listed, even if it's in no group" {
  files = [exporting("/app", "f"), LoadedFile { ..exporting("/tmp/new.so", "g"), is_unsure: true }]
  snapshot = Snapshot { pid: 42, files, program: 0, requests: [] }
  expect render(snapshot, clashes.find(files), shows_all: false) == """
    Process 42: /app
    Compared 2 of 2 loaded files, and found 0 likely clashes.

    UNSURE: these files' symbols were used, but they're too new to rule out a rewrite since loading

      /tmp/new.so

    """
}

test "a guess is marked among a copy's other askers too" {
  files = [
    exporting("/app", "f"),
    exporting("/libz.so", "f"),
    exporting("/a.so", ""),
    exporting("/b.so", ""),
  ]
  sure = Request { asker: 0, answer: 1, name: "libz.so", manner: :needed, is_guess: false }
  requests = [sure, Request { ..sure, asker: 2, is_guess: true }, Request { ..sure, asker: 3 }]
  snapshot = Snapshot { pid: 42, files, program: 0, requests }
  expect render(snapshot, clashes.find(files), shows_all: true).contains(
    "=> this file\n      also asked for by /a.so (a guess)\n      also asked for by /b.so\n"
  )
}
