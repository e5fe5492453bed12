// Reads the log that the loader writes under LD_DEBUG=bindings.
must only panic explicitly

// What a line says, in the log's own spelling.
data Line { pid: u64, asker: [u8], target: [u8], name: [u8], tag: [u8]? }

// Takes a line without its newline, such as this one, which has a tab after the id:
//
//     4242:  binding file ./driver.so [0] to /app/libz.so.1 [0]: normal symbol `inflate' [V1]
fn parse_line(line: [u8]) -> Line? {
  (id, some(message)) = line.cut_bytes(":\tbinding file ") else return none
  pid = try id.trim_start().to_u64()
  (asker, after_asker) = try cut_file(message, " to ")
  (target, after_target) = try cut_file(after_asker, ": ")
  symbol = try (after_target.strip_prefix("normal symbol `")
    else after_target.strip_prefix("protected symbol `"))

  // The loader writes a line's end separately, so another thread's line can land in the middle.
  if symbol.has('\t') { return none }
  if symbol.strip_suffix("'") is some(name) { return Line { pid, asker, target, name, tag: none } }

  (name, some(rest)) = symbol.cut_bytes("' [") else return none
  Line { pid, asker, target, name, tag: try rest.strip_suffix("]") }
}

// Splits `PATH [NAMESPACE]` from what follows the separator. A path may have brackets of its own.
fn cut_file(text: [u8], separator: Str) -> ([u8], [u8])? {
  for at, byte in text {
    if byte != ']' { continue }
    rest = text[at + 1..].strip_prefix(separator) else continue
    (before, some(namespace)) = text[..at].cut_last('[') else continue
    if namespace.parse_digits(10) is not none and before.strip_suffix(" ") is some(path) {
      return (path, rest)
    }
  }

  none
}
