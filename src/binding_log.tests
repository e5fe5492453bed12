const start = "      4242:\tbinding file ./driver.so [0] to /app/libz.so.1 [12]: normal symbol `f'"

fn fields(text: Str) -> Text? {
  line = try parse_line(text)
  parts = [line.asker, line.target, line.name, line.tag else "no tag".bytes]
  "{line.pid}|{parts.map(part => part.utf8_lossy()).join("|")}"
}

test "a line gives its process, its two files, its name and any tag" {
  expect fields(start) == "4242|./driver.so|/app/libz.so.1|f|no tag"
  expect fields("{start} [V1]") == "4242|./driver.so|/app/libz.so.1|f|V1"
  expect fields(start.replace("normal", "protected")) == fields(start)
}

test "a path may look like other parts of the line" {
  path = each("", "a to b", "a [x] to b", "a[0] to b", "a [1]", "it's: `here'", "a\tb")
  expect fields("7:\tbinding file {path} [0] to {path} [0]: normal symbol `f''")
    == "7|{path}|{path}|f'|no tag"
}

test "the loader's other lines, and the program's own, are skipped" {
  line =
    each("", "      4242:\t", "      4242:\tcalling init: /app/libz.so.1", "loading... {start}")
  expect fields(line) is none
}

test "a line that's cut short is skipped" {
  tagged = "{start} [V1]"
  size = each(0..tagged.size)
  expect (fields(tagged.first_bytes(size)) is none) == (size != start.size)
}

test "a line that another has landed in is skipped" {
  expect fields(start + each(start, "{start} [V1]", "      4243:\tcalling init: 'x'")) is none
}
