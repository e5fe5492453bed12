import ./sample_files { exporting }

test "a file that may have been rewritten is listed, even if it's in no group" {
  files = [exporting("/app", "f"), LoadedFile { ..exporting("/tmp/new.so", "g"), is_unsure: true }]
  snapshot = Snapshot { pid: 42, files, program: 0, requests: [] }
  expect render(snapshot, clashes.find(files), shows_all: false) == """
    Process 42: /app
    Compared 2 of 2 loaded files, and found 0 likely clashes.

    UNSURE: these files' symbols were used, but they're too new to rule out a rewrite since loading

      /tmp/new.so

    """
}
