// Lays out process 42 on a fake disk: its libraries, and its files in /proc.
import file_details
import io
import system
import ./elf { Library }
import ./sample_elf

pub fn write(path: Str, contents: [u8]) {
  io.make_folders(system.any_path(path.cut_last('/').0))
  io.save(system.any_path(path), contents)
}

// Returns the lines that the memory map has for the file that's at `path` now.
pub fn mapping_of(path: Str) -> Text {
  stat = io.stat(system.any_path(path)) else panic("the file has to be written first")
  device = "{(stat.device / 256).hex(2)}:{(stat.device % 256).hex(2)}"
  "1000-2000 r-xp 00000000 {device} {stat.inode}    {path}\nAnonymous:  4 kB\n"
}

// The fields of /proc/PID/stat that the tool reads. `stack` is 0 where the kernel hides it.
pub data Stat { ticks: Int, parent: Int = 0, is_forked: Bool = false, stack: Int = 0 }

// `folder` is such as `42` or `42/task/43`.
pub fn write_stat(folder: Str, stat: Stat) {
  flags = if stat.is_forked { 64 } else { 0 }
  head = "1 (a) b) S {stat.parent} 0 0 0 0 {flags}{" 0".repeat(12)}"
  write("/proc/{folder}/stat", "{head} {stat.ticks} 0 0 0 1 2 {stat.stack}\n")
}

// The first file is the program. The process starts long after any time on the disk.
pub fn start(files: [(Str, Library)]) {
  for (path, library) in files { write(path, sample_elf.build(library)) }
  write("/proc/42/smaps", files.map(((path, _)) => mapping_of(path)).join(""))
  write_stat("42", Stat { ticks: 900_000_000_000 })
  write("/proc/42/status", "Name:\tTgid: 7\nTgid:\t42\n")
  write("/proc/42/mountinfo", "")
  write("/proc/42/environ", "")
  write("/proc/42/cmdline", "{files[0].0}\0")
  io.make_folders("/proc/42/task/42")
  link(files[0].0, "/proc/42/exe")
  link("/", "/proc/42/root")
}

pub fn link(target: Str, at: Str) {
  file_details.make_symlink(system.any_path(target), system.any_path(at))
}

pub fn add_to_map(lines: Str) { io.append_lines("/proc/42/smaps", lines) }

// Returns a line of the loader's log. `word` is a name, or a name and a tag such as `open@V1`.
pub fn log_line(asker: Str, target: Str, word: Str, pid: Int = 42) -> Text {
  (name, tag) = word.cut('@')
  ending = tag.map(it => " [{it}]") else ""
  "{"{pid}".pad_start(10)}:\tbinding file {asker} [0] to {target} [0]: normal symbol `{name}'{ending}\n"
}
