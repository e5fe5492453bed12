// Takes a snapshot of a live process, from /proc and the files that it has mapped.
must only panic explicitly

part process/forebears, process/mapped_files, process/paths

import file_details
import io
import system { FileTime }
import unix { FileInfo, Process }
import ./binding_log { BindingLog, Bindings, LogFile }
import ./elf
import ./elf_image { Damage, NotElf }
import ./evidence { Mount, OnDisk, Start }
import ./launch { LoaderArguments }
import ./loading
import ./memory_map { FileId, MappedFile }
import ./proc_stat { Addresses, Birth }
import ./requests
import ./search { Environment }
import ./snapshot { Contents, Exclusion, LoadedFile, Snapshot }

pub type Pid = Int where it > 0

pub table Problem | message: Str {
  no_such_process | "there's no such process"
  denied          | "only its owner or root may read its memory map"
  no_memory       | "it has no memory map: it's a kernel thread, or it has exited"
  unknown_format  | "its files in /proc aren't in the expected format"
}

// `id` is that of the process, or of any of its threads.
pub fn take_snapshot(id: Pid, take log_file: LogFile? = none) -> Snapshot {
  claim never uses elf.read_library except [Examiner.judge_and_read]

  read_process(id, log_file) catch io.Error(e) {
    if e.reason is :missing { fail Problem.no_such_process }
    if e.reason is :denied { fail Problem.denied }
    fail e
  }
}

fn read_process(id: Pid, take log_file: LogFile?) -> Snapshot {
  // The files are checked against a map that was read after all of them had been.
  claim if succeeds {
    after Examiner.examine(_, _) returned _ { read_map called }
  }

  claim before confirm(_, _, later) { last read_map returned map and map == later }
  claim if succeeds {
    last confirm returned confirmed and identical(confirmed, result.files)
  }

  (thread, mapped_files) = find_map(id)
  pid = process_of(thread)
  mounts =
    evidence.parse_mounts(io.read("/proc/{thread}/mountinfo")) else fail Problem.unknown_format
  target = Target { thread }
  examiner = Examiner { target, start: read_start(pid), mounts }
  executable_id = file_id(system.any_path("/proc/{thread}/exe"))
  examined = mapped_files.map(mapped => examiner.examine(mapped))

  // The process kept running, so a file may have been unloaded and its inode given to another.
  still_mapped = read_map(thread)
  if still_mapped.is_empty() { fail Problem.no_memory }

  files = confirm(mapped_files, examined, still_mapped)
  executable = files.find_where(file => executable_id == file.id)
  program = executable.map(index => launch.program_behind_loader(files, index) else index)
  is_through_loader = program != executable
  environment = target.read_environment(is_through_loader)
  resolved = requests.resolve(
    files,
    program,
    environment,
    path => target.file_at(path, files),
    folder => target.list_folder(folder),
  )

  var log: BindingLog? = none
  if take log_file is some(given) {
    bindings = target.read_bindings(given, pid, files, program, is_through_loader)
    log = BindingLog { bindings, binds_now: environment.binds_now }
  }

  Snapshot { pid, files, program, requests: resolved, log }
}

fn Target.read_bindings(
  self,
  take log_file: LogFile,
  pid: Pid,
  files: [LoadedFile],
  program: Size?,
  is_through_loader: Bool,
) -> Bindings {
  program_name = launch.program_name(io.read("/proc/{@thread}/cmdline"), is_through_loader)
  bindings = log_file.read(pid, path => {
    index = try if program_name == path { program } else { @file_at(@without_self(path), files) }
    if files.get(index)?.was_read() == true { index } else { none }
  })

  // A long log takes a while, and no path leads anywhere once the process has exited.
  if read_map(@thread).is_empty() { fail Problem.no_memory }
  bindings
}

// Leaves out the files that the later map doesn't bear out. `examined` has an item for each earlier
// file.
fn confirm(
  earlier: [MappedFile],
  take examined: List<LoadedFile?>,
  later: [MappedFile],
) -> List<LoadedFile> {
  require earlier.size == examined.size

  // A file only keeps its symbols if it's still mapped as it was.
  claim every file in result {
    file.contents is :left_out(_)
      or any i in 0..earlier.size { (old examined)[i] == file and is_intact(earlier[i], later) }
  }

  // Each program or library has one entry, even if it's left out.
  claim result.size == (old examined).count(outcome => outcome is not none)

  var files = List<LoadedFile>()
  for index, outcome in take examined {
    var file = outcome else continue
    if not is_intact(earlier[index], later) { file.contents = :left_out(:changed_meanwhile) }
    files.push(file)
  }

  files.sort_by(file => file.path[..])  // Addresses differ from run to run.
  files
}

// Truncating a file takes its written pages away from the process, though it stays mapped.
fn is_intact(earlier: MappedFile, later: [MappedFile]) -> Bool {
  claim if result {
    any file in later { file.id == earlier.id }
  }

  claim if result and earlier.signs.has_written_pages {
    any file in later { file.id == earlier.id and file.signs.has_written_pages }
  }

  claim if later.has(earlier) { result }

  later.any(
    file => file.id == earlier.id
      and (file.signs.has_written_pages or not earlier.signs.has_written_pages)
  )
}

// A process lives on if its main thread exits, but then only the other threads show its map.
fn find_map(pid: Pid) -> (Int, List<MappedFile>) {
  others = io.list_names("/proc/{pid}/task").filter_map(name => name.to_int())
  for thread in [Int(pid)] + others {
    files = read_map(thread)
    if not files.is_empty() { return (thread, files) }
  }

  fail Problem.no_memory
}

// A thread has a start time of its own, which may be long after the files were loaded.
fn process_of(thread: Int) -> Pid {
  parse_process_id(io.read("/proc/{thread}/status")) else fail Problem.unknown_format
}

fn parse_process_id(status: [u8]) -> Pid? {
  (_, rest) = status.cut_bytes("\nTgid:")
  Pid.of(try (try (try rest).words().first()).to_int())
}

fn read_map(thread: Int) -> List<MappedFile> {
  smaps = io.read("/proc/{thread}/smaps")
  mappings = memory_map.parse(smaps) catch _ { fail Problem.unknown_format }
  memory_map.loaded_files(mappings)
}

fn Target.read_environment(self, is_through_loader: Bool) -> Environment {
  var environment = Environment.parse(
    io.read("/proc/{@thread}/environ"),
    @read_loader_settings("/etc/ld.so.preload"),
    @read_loader_settings("/etc/ld.so.cache"),
  )

  if is_through_loader {
    arguments = LoaderArguments.parse(io.read("/proc/{@thread}/cmdline"))
    if arguments.library_path is some(folders) { environment.library_path = folders }
    environment.program_path = arguments.program_path
  }

  environment
}

// The loader does without these files if it can't read them.
fn Target.read_loader_settings(self, path: Str) -> List<u8> {
  file_details.open_regular_file(@own_path(path)).read_all() catch _ { [] }
}
