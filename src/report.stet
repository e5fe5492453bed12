// Words the findings for a person to read.
import printf
import ./binding_log { Place }
import ./calls { Call }
import ./chains { Chains }
import ./collisions { Definition, SharedName }
import ./families
import ./ranking { Group, Kinship, Risk }
import ./requests { Manner }
import ./snapshot { LoadedFile, Snapshot }

// How much of each list is shown, unless the user asks for everything.
const names_shown = 10
const binding_lines_shown = 10
const files_shown = 3

table risk_title(risk: Risk) -> Str {
  :crossed     => "CROSSED"
  :high        => "HIGH"
  :medium      => "MEDIUM"
  :bound_apart => "BOUND APART"
  :low         => "LOW"
  :kept_apart  => "KEPT APART"
}

table kinship_title(kinship: Kinship) -> Str {
  :rivals    => "rival versions of one library"
  :strangers => "files with some names in common"
}

table manner_verb(manner: Manner) -> Str {
  :needed      => "needs"
  :interpreter => "is started by"
  :preloaded   => "preloads"
}

type Report { snapshot: read Snapshot, chains: Chains, shows_all: Bool, text: Text = "" }

pub fn render(snapshot: Snapshot, groups: [Group], shows_all: Bool) -> Text {
  var report = Report {
    snapshot,
    chains: Chains(snapshot.files.size, snapshot.program, snapshot.requests),
    shows_all,
  }

  report.add_summary(groups)
  for index, group in groups { report.add_group(index + 1, group) }
  report.add_unsure()
  report.add_left_out()
  report.text
}

// Paths and names come from the process, so they mustn't be able to forge a line or move the
// cursor.
fn Report.line(edit self, text: Str) { @text.add("{printf.replace_control_chars(text)}\n") }

fn Report.paragraph(edit self, first_line: Str) {
  @line("")
  @line(first_line)
}

fn Report.add_summary(edit self, groups: [Group]) {
  files = @snapshot.files
  program = @snapshot.program.map(index => ": {files[index].path}") else ""
  compared = files.count(file => file.was_read()).with_commas()
  likely = groups.count(group => group.risk().is_likely).with_noun("likely clash", "likely clashes")
  accepted = groups.count(group => group.verdict is :accepted)
  note = if accepted > 0 { " ({accepted.with_commas()} accepted)" } else { "" }
  @line("Process {@snapshot.pid}{program}")
  @line(
    "Compared {compared} of {files.size.with_noun("loaded file", "loaded files")}, and found {likely}{note}."
  )
}

fn Report.add_group(edit self, number: Int, group: Group) {
  note = if group.verdict is :accepted { " (accepted)" } else { "" }
  @paragraph("{number}. {risk_title(group.risk())}: {kinship_title(group.kinship)}{note}")

  // Nearly every process has a few harmless overlaps, which shouldn't bury the rest.
  is_detailed = @shows_all or match group.risk() {
    :crossed | :high | :medium | :bound_apart => true
    :low => false
    :kept_apart => group.kinship is :rivals
  }

  for position, index in group.files {
    if is_detailed or position == 0 { @line("") }
    file = @snapshot.files[index]
    @line("  [{position + 1}] {file.path}{if file.is_unsure { " (unsure)" } else { "" }}")
    if is_detailed { @add_details(index) }
  }

  colliding = group.names.filter(name => name.collides()).sorted_by(name => not name.is_looked_up)
  @add_names("Could collide", colliding, group)
  @add_names("Kept apart by version tags", group.names.filter(name => not name.collides()), group)
  @add_bindings(group)
}

fn Report.add_details(edit self, index: Size) {
  file = @snapshot.files[index]
  @line("      {describe(file)}")
  for path in file.other_paths { @line("      also mapped as {path}") }
  @add_chain(index)
}

fn Report.add_chain(edit self, index: Size) {
  files = @snapshot.files
  chain = @chains.leading_to(index)
  if chain.first() is some(first) {
    @line("      from {files[first.asker].path} ({@origin(first.asker)})")
  } else {
    @line("      {@origin(index)}")
  }

  for step in chain {
    answer = if step.answer == index { "this file" } else { files[step.answer].path[..] }
    @line("        {manner_verb(step.manner)} {step.name} => {answer}{guess_note(step.is_guess)}")
  }

  others = @snapshot.requests
    .filter(each => each.answer == index and chain.last()?.asker != each.asker)
    .map(each => "also asked for by {files[each.asker].path}{guess_note(each.is_guess)}")
  @add_list(others, files_shown)
}

fn guess_note(is_guess: Bool) -> Str {
  if is_guess { " (a guess)" } else { "" }
}

// Says why a file that begins a chain is in the process.
fn Report.origin(self, index: Size) -> Text {
  if @snapshot.program == index { return "the program" }
  if @snapshot.is_complete() { return "probably opened with dlopen" }
  "opened with dlopen, or needed by a file that was left out"
}

fn describe(file: LoadedFile) -> Text {
  match file.contents {
    :library(library) => {
      soname = library.soname.map(name => "soname {name}") else "no soname"
      "{soname}, {library.exports.size.with_noun("export", "exports")}"
    }
    :left_out(exclusion) => exclusion.message()
  }
}

fn Report.add_names(edit self, title: Str, names: [SharedName], group: Group) {
  if names.is_empty() { return }

  @paragraph("  {title} ({names.size.with_commas()}):")
  @add_list(names.map(name => name_line(name, group)), names_shown)
}

fn Report.add_list(edit self, lines: [Text], limit: Size) {
  shown = if @shows_all { lines } else { lines.first_items(limit) }
  for line in shown { @line("      {line}") }
  if shown.size < lines.size {
    @line("      ... and {(lines.size - shown.size).with_commas()} more, which --all lists")
  }
}

fn name_line(shared: SharedName, group: Group) -> Text {
  if not shared.collides() { return "{shared.name} in {owners(shared.kept_apart, group)}" }

  var line = "{shared.name} in {owners(shared.colliding, group)}"
  if shared.is_looked_up { line += ", looked up" }
  if not shared.kept_apart.is_empty() {
    line += "; kept apart in {owners(shared.kept_apart, group)}"
  }

  line
}

// Gives, for example, `[1]@V2 [3](weak)`.
fn owners(definitions: [Definition], group: Group) -> Text {
  definitions
    .map(definition => {
      tag = definition.tag.map(name => "@{name}") else ""
      "{label(definition.file, group)}{tag}{if definition.is_weak { "(weak)" } else { "" }}"
    })
    .join(" ")
}

fn label(file: Size, group: Group) -> Text {
  position = group.files.find(file) else panic("only a group's own files have labels")
  "[{position + 1}]"
}

// The calls that have one asker and one outcome.
type CallLine { is_crossed: Bool, is_guess: Bool = false, names: List<Str> = [] }

fn Report.add_bindings(edit self, group: Group) {
  if group.calls.is_empty() or group.verdict is :accepted { return }

  var lines = Map<Text, CallLine>()
  for call in group.calls {
    is_crossed = call.outcome is :crossed(_, _)
    edit line = lines.get_or_insert(@heading(call, group), CallLine { is_crossed })
    line.names.push(call.name)
    if call.is_guess { line.is_guess = true }
  }

  var crossed = List<Text>(), others = List<Text>()
  for heading, line in lines {
    text = "{heading} {@counted(line.names)}{guess_note(line.is_guess)}"
    if line.is_crossed { crossed.push(text) } else { others.push(text) }
  }

  @paragraph("  Bindings:")
  @add_list(crossed.sorted(), crossed.size)
  @add_list(others.sorted(), binding_lines_shown)
  if group.verdict is :held_back(_) {
    @line("      not cleared: start the process with LD_BIND_NOW=1")
  }
}

fn Report.heading(self, call: Call, group: Group) -> Text {
  asker = @path_of(call.asker)
  match call.outcome {
    :crossed(target, own) => "{asker} => {label(target, group)} instead of {label(own, group)}"
    :own_copy(target) | :undecided(target) => "{asker} => {label(target, group)}"
    :outside(target) => "{asker} => {@path_of(target)}"
    :not_logged => "{asker} not in the log"
  }
}

fn Report.path_of(self, place: Place) -> Str {
  match place {
    :file(index) => @snapshot.files[index].path
    :unread(spelling) => spelling
  }
}

// Gives, for example, `(2): close, open`.
fn Report.counted(self, repeated: [Str]) -> Text {
  var names = repeated.sorted()
  names.dedup()
  shown = if @shows_all { names[..] } else { names.first_items(names_shown) }
  "({names.size.with_commas()}): {shown.join(", ")}{if shown.size < names.size { ", ..." } else { "" }}"
}

fn Report.add_unsure(edit self) {
  paths = @snapshot.files.filter_map(file => if file.is_unsure { some(file.path) } else { none })
  if paths.is_empty() { return }

  @paragraph(
    "UNSURE: these files' symbols were used, but they're too new to rule out a rewrite since loading"
  )
  @line("")
  for path in paths { @line("  {path}") }
}

fn Report.add_left_out(edit self) {
  if @snapshot.is_complete() { return }

  @paragraph("LEFT OUT: these files' symbols weren't used, so a clash with one would be missed")
  for index, file in @snapshot.files {
    if file.was_read() { continue }
    @paragraph("  {file.path}")
    @add_details(index)
    namesakes = @snapshot.files
      .filter(other => other.id != file.id and families.stem(other) == families.stem(file))
      .map(other => "going by its name alone, it may be a rival of {other.path}")
    @add_list(namesakes, files_shown)
  }
}
