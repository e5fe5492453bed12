// Compares the exports that main prints, and its exit code, with a slow, plain model.
import file_details
import system
import server/scenarios { run_command }
import ./elf { Library }
import ./fake_process
import ./main { with_process }
import ./sample_elf
import ./sample_files { library }

table Word | text: Str {
  f        | "f"
  f_1      | "f@V1"
  f_2      | "f@V2"
  g        | "g"
  g_1      | "g@V1"
}

table Fate     | is_evidence: Bool {
  untouched    | true
  mapped_twice | true
  linked       | true
  deleted      | false
  replaced     | false
}

// Files that are both versions of libz are rivals.
data Drawn { words: Set<Word>, is_libz: Bool, looks_up: Bool, fate: Fate }

fn Drawn.path(self, index: Int) -> Text {
  if @is_libz { "/lib/libz.so.{index}" } else { "/lib/other{index}.so" }
}

fn Drawn.contents(self) -> Library {
  library(@words.map(word => word.text).join(" "), lookups: if @looks_up { "f" } else { "" })
}

fn meet_fate(path: Str, fate: Fate) {
  match fate {
    :untouched => {}
    :mapped_twice => fake_process.add_to_map(fake_process.mapping_of(path))
    :linked => {
      file_details.make_hard_link(system.any_path(path), system.any_path("{path}.9"))
      fake_process.add_to_map(fake_process.mapping_of("{path}.9"))
    }
    :deleted => scenarios.remove_file(path)
    :replaced => fake_process.write(path, sample_elf.build(library("f g", lookups: "f")))
  }
}

// Each export is given as its file's path and a word such as f@V1.
data Findings {
  listed: Set<(Text, Text)> = Set(),
  colliding: Set<(Text, Text)> = Set(),
  left_out: Set<Text> = Set(),
}

fn compare_every_pair(files: [Drawn]) -> Findings {
  var findings = Findings {}
  for index, file in files {
    if not file.fate.is_evidence { findings.left_out.add(file.path(index)) }
    for other_index, other in files {
      if index == other_index or not file.fate.is_evidence or not other.fate.is_evidence {
        continue
      }

      for word in file.words {
        for other_word in other.words {
          ((name, tag), (other_name, other_tag)) = (word.text.cut('@'), other_word.text.cut('@'))
          if name != other_name { continue }
          findings.listed.add((file.path(index), word.text))
          if tag is none or other_tag is none or tag == other_tag {
            findings.colliding.add((file.path(index), word.text))
          }
        }
      }
    }
  }

  findings
}

fn read_report(text: Str) -> Findings {
  var findings = Findings {}, paths = Map<Text, Text>(), is_collision_list = false
  for line in text.lines() {
    match line.words().list()[..] {
      [path] if line.starts_with("  /") => findings.left_out.add(path)
      [label, path] if line.starts_with("  [") => paths[label] = path
      ["Could", "collide", ..] => is_collision_list = true
      ["Kept", "apart", ..] => is_collision_list = false
      [name, "in", ..] => for part, owners in line.split(';').list() {
        for owner in owners.words().filter(word => word.starts_with("[")) {
          (label, tag) = owner.trim_suffix(",").cut('@')
          export = (paths[label], "{name}{tag.map(it => "@{it}") else ""}")
          findings.listed.add(export)
          if is_collision_list and part == 0 { findings.colliding.add(export) }
        }
      }
      else => {}
    }
  }

  findings
}

test "what's printed matches a comparison of every pair of exports" (files: [Drawn; 4])
    with scenarios {
  paths = List.filled_by(files.size, index => files[index].path(index))
  with_process(
    List.filled_by(files.size, index => (paths[index][..], files[index].contents())),
    () => {
      for index, file in files {
        meet_fate(paths[index], file.fate) catch e { panic("{e}") }
      }

      run = run_command("--all 42")
      expected = compare_every_pair(files)
      expect read_report(run.stdout) == expected

      ranks = run.stdout.lines().filter_map(line => {
        ["HIGH", "MEDIUM", "LOW", "KEPT APART"].find_where(title => line.contains(". {title}: "))
      })

      likely = ranks.count(rank => rank <= 1)
      expect ranks.is_sorted() and run.stdout.contains("found {likely} likely clash")
      expect run.stdout.contains("Compared {4 - expected.left_out.size} of 4 loaded files")
      expect run.exit_code
        == if likely > 0 { 1 } else if expected.left_out.is_empty() { 0 } else { 3 }
    },
  )
}
