// Compares the report's ranks and Bindings paragraphs with a slow, plain reading of their rules.
// The groups themselves are taken from a report with no log and no accepted group.
import ./accept_list
import ./binding_log { Binding, BindingLog, Bindings, Place }
import ./clashes
import ./ranking { Group }
import ./report
import ./requests { Request }
import ./sample_files { exporting }
import ./snapshot { LoadedFile, Snapshot }

table Word | symbol: Str | tag: Text? | text: Str {
  f        | "f"         | none       | "f"
  f_1      | "f"         | "V1"       | "f@V1"
  f_2      | "f"         | "V2"       | "f@V2"
  g        | "g"         | none       | "g"
}

type File = Int where 0 <= it < 4

// Files that are both versions of libz are rivals. `bound_to` is where the log says that the file's
// lookup went, if it has a line for it.
data DrawnFile { is_libz: Bool, exports: [Word?; 2], lookup: Word?, bound_to: File? }
data Step { asker: File, answer: File, is_guess: Bool }

// None stands for a path that leads to no file that was read.
data Logged { asker: File?, target: File?, word: Word }

data World {
  files: [DrawnFile; 4],
  steps: [Step?; 4],
  other_lines: [Logged?; 2],
  binds_now: Bool,
  are_exports_weak: Bool,
}

fn World.path(self, file: Size?) -> Text {
  index = file else return "./gone.so"
  if @files[index].is_libz { "/libz.so.{index}" } else { "/other{index}.so" }
}

fn World.log(self) -> List<Logged> {
  var log = @other_lines.filter_map(line => line)
  for index, file in @files {
    if file.lookup is some(word) and file.bound_to is some(target) {
      log.push(Logged { asker: index, target, word })
    }
  }

  log
}

fn place(file: Size?) -> Place {
  file.map(index => Place.file(index)) else :unread("./gone.so")
}

fn World.snapshot(self) -> Snapshot {
  files = List.filled_by(4, index => {
    mark = if @are_exports_weak { "?" } else { "" }
    exported =
      @files[index].exports.filter_map(word => word).map(word => "{word.text}{mark}").join(" ")
    exporting(@path(index), exported, @files[index].lookup?.text else "")
  })

  requests = @steps.filter_map(drawn => {
    Step { asker, answer, is_guess } = try drawn
    Request { asker, answer, name: "it", manner: :needed, is_guess }
  })

  var bindings = Bindings()
  for line in @log() {
    binding = Binding { asker: place(line.asker), target: place(line.target), tag: line.word.tag }
    bindings.get_or_insert(line.word.symbol, []).push(binding)
  }

  Snapshot {
    pid: 42,
    files,
    program: none,
    requests,
    log: BindingLog { bindings, binds_now: @binds_now },
  }
}

fn World.answers(self, group: Group, asked: Word) -> List<Size> {
  listed = group.names.first_where(name => name.name == asked.symbol) else return []
  group.files.filter(file => {
    (listed.colliding + listed.kept_apart).any(each => {
      each.file == file and (asked.tag is none or each.tag is none or each.tag == asked.tag)
    })
  })
}

fn World.needs(self, from: Size, to: Size, steps: Int, surely: Bool) -> Bool {
  if steps == 0 { return from == to }
  @steps.filter_map(step => step).any(step => {
    step.asker == from
      and not (surely and step.is_guess)
      and @needs(step.answer, to, steps - 1, surely)
  })
}

// Also returns whether it's a guess.
fn World.own_copy(self, group: Group, line: Logged) -> (Size?, Bool) {
  asker = line.asker else return (none, false)
  for steps in 0..4 {
    nearest = @answers(group, line.word).filter(file => @needs(asker, file, steps, surely: false))
    is_guess = nearest.any(file => not @needs(asker, file, steps, surely: true))
    if nearest.size == 1 { return (nearest[0], is_guess) }
    if nearest.size > 1 { return (none, is_guess) }
  }

  (none, false)
}

data Row {
  heading: Text,
  name: Text,
  is_crossed: Bool = false,
  is_own: Bool = false,
  is_guess: Bool = false,
  is_missing: Bool = false,
  is_outside: Bool = false,
}

fn World.rows(self, group: Group) -> List<Row> {
  var rows = List<Row>()
  for line in @log() {
    listed = group.names.first_where(name => name.name == line.word.symbol) else continue
    position = group.files.find_where(file => line.target == file)
    is_against_tags = position is some(at) and not @answers(group, line.word).has(group.files[at])
    may_be_against_tags = @are_exports_weak and line.target is none and line.asker is not none
    if not (line.word.tag is none or listed.collides() or is_against_tags or may_be_against_tags) {
      continue
    }

    (own, is_guess) = @own_copy(group, line)
    own_position = group.files.find_where(file => own == file)
    var heading =
      "{@path(line.asker)} => {position.map(at => "[{at + 1}]") else @path(line.target)}"
    is_crossed = own is not none and position is not none and position != own_position
    if is_crossed and own_position is some(at) { heading += " instead of [{at + 1}]" }
    is_own = own is not none and position == own_position
    rows.push(Row {
      heading,
      name: line.word.symbol,
      is_crossed,
      is_own,
      is_guess,
      is_outside: position is none,
    })
  }

  for index, file in @files {
    word = file.lookup else continue
    is_logged = @log().any(line => line.asker == index and line.word == word)
    if @answers(group, word).size >= 2 and not is_logged {
      rows.push(Row {
        heading: "{@path(index)} not in the log",
        name: word.symbol,
        is_missing: true,
      })
    }
  }

  rows
}

// Which of the four files a list names.
type Listed = [Bool; 4]

fn World.argument(self, listed: Listed) -> Text {
  var text = "spare.so,extra.so"
  for index, is_named in listed {
    if is_named { text += ",{@path(index).trim_prefix("/")}" }
  }

  text
}

// Returns a group's rank and then its paragraph's lines.
fn World.verdict(self, group: Group, lists: [Listed]) -> List<Text> {
  rank = group.risk().name.upper_ascii().replace("_", " ")
  rows = if rank == "HIGH" or rank == "MEDIUM" { @rows(group) } else { [] }
  lines = Set.of(rows.map(row => {
    alike = rows.filter(other => other.heading == row.heading)
    names = Set.of(alike.map(other => other.name)).keys().sorted()
    note = if alike.any(other => other.is_guess) { " (a guess)" } else { "" }
    (not row.is_crossed, "{row.heading} ({names.size}): {names.join(", ")}{note}")
  }))

  paragraph = lines.keys().sorted().map(line => line.1)
  if group.kinship is :rivals and rows.any(row => row.is_crossed and not row.is_guess) {
    return ["CROSSED"] + paragraph
  }

  is_apart = rows.size > 0 and rows.all(row => row.is_own and not row.is_guess)
  is_accepted = (rank == "HIGH" or rank == "MEDIUM")
    and lists.any(listed => group.files.all(file => listed[file]))
    and not rows.any(row => row.is_crossed or row.is_missing or row.is_outside or row.is_guess)
  if (is_apart or is_accepted) and rows.size > 0 and not @binds_now {
    return [rank] + paragraph + ["not cleared: start the process with LD_BIND_NOW=1"]
  }

  if is_apart { return ["BOUND APART"] + paragraph }
  if is_accepted { ["LOW", "accepted"] } else { [rank] + paragraph }
}

fn printed_verdicts(text: Str) -> List<List<Text>> {
  var verdicts = List<List<Text>>(), is_in_paragraph = false
  for line in text.lines() {
    if line.get(0)?.is_digit() == true {
      verdicts.push([line.cut(':').0.cut(' ').1 else ""])
      if line.ends_with(" (accepted)") { verdicts[verdicts.size - 1].push("accepted") }
    } else if line == "" or line == "  Bindings:" {
      is_in_paragraph = line != ""
    } else if is_in_paragraph {
      verdicts[verdicts.size - 1].push(line.trim())
    }
  }

  verdicts
}

const ranks: List<Text> = ["CROSSED", "HIGH", "MEDIUM", "BOUND APART", "LOW", "KEPT APART"]

test "the ranks and the paragraphs are those of the plain rules" (
  worlds: [(World, [Listed?; 2]); 20],
) {
  for (world, drawn_lists) in worlds {
    taken = world.snapshot()
    lists = drawn_lists.filter_map(listed => listed)
    parsed = lists.map(listed => accept_list.parse(world.argument(listed)))
    groups = clashes.find(taken.files, taken.requests, taken.log, parsed)
    printed = printed_verdicts(report.render(taken, groups, shows_all: true))
    expect printed.sorted()
      == clashes.find(taken.files).map(group => world.verdict(group, lists)).sorted()
    expect printed.filter_map(verdict => ranks.find(verdict[0])).is_sorted()
  }
}
