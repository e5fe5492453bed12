// Takes a snapshot of a live process, from /proc and the files that it has mapped.
must only panic explicitly

import file_details
import io
import system { FileTime }
import unix { FileInfo, Process }
import ./binding_log { BindingLog, Bindings, LogFile }
import ./elf
import ./elf_image { Damage, NotElf }
import ./evidence { Mount, OnDisk, Start }
import ./launch { LoaderArguments }
import ./loading
import ./memory_map { FileId, MappedFile }
import ./proc_stat { Addresses, Birth }
import ./requests
import ./search { Environment }
import ./snapshot { Contents, Exclusion, LoadedFile, Snapshot }

pub type Pid = Int where it > 0

pub table Problem | message: Str {
  no_such_process | "there's no such process"
  denied          | "only its owner or root may read its memory map"
  no_memory       | "it has no memory map: it's a kernel thread, or it has exited"
  unknown_format  | "its files in /proc aren't in the expected format"
}

// `thread` is the one whose folder in /proc we read.
type Target { thread: Int, start: Start, mounts: Map<Int, Mount> }

// `id` is that of the process, or of any of its threads.
pub fn take_snapshot(id: Pid, take log_file: LogFile? = none) -> Snapshot {
  claim never uses elf.read_library except [Target.judge_and_read]

  read_process(id, log_file) catch io.Error(e) {
    if e.reason is :missing { fail Problem.no_such_process }
    if e.reason is :denied { fail Problem.denied }
    fail e
  }
}

fn read_process(id: Pid, take log_file: LogFile?) -> Snapshot {
  // The files are checked against a map that was read after all of them had been.
  claim if succeeds {
    after Target.examine(_, _) returned _ { read_map called }
  }

  claim before confirm(_, _, later) { last read_map returned map and map == later }
  claim if succeeds {
    last confirm returned confirmed and identical(confirmed, result.files)
  }

  (thread, mapped_files) = find_map(id)
  pid = process_of(thread)
  mounts =
    evidence.parse_mounts(io.read("/proc/{thread}/mountinfo")) else fail Problem.unknown_format
  target = Target { thread, start: read_start(pid), mounts }
  executable_id = file_id(system.any_path("/proc/{thread}/exe"))
  examined = mapped_files.map(mapped => target.examine(mapped))

  // The process kept running, so a file may have been unloaded and its inode given to another.
  still_mapped = read_map(thread)
  if still_mapped.is_empty() { fail Problem.no_memory }

  files = confirm(mapped_files, examined, still_mapped)
  executable = files.find_where(file => executable_id == file.id)
  program = executable.map(index => launch.program_behind_loader(files, index) else index)
  is_through_loader = program != executable
  environment = target.read_environment(is_through_loader)
  resolved = requests.resolve(
    files,
    program,
    environment,
    path => target.file_at(path, files),
    folder => target.list_folder(folder),
  )

  var log: BindingLog? = none
  if take log_file is some(given) {
    bindings = target.read_bindings(given, pid, files, program, is_through_loader)
    log = BindingLog { bindings, binds_now: environment.binds_now }
  }

  Snapshot { pid, files, program, requests: resolved, log }
}

fn Target.read_bindings(
  self,
  take log_file: LogFile,
  pid: Pid,
  files: [LoadedFile],
  program: Size?,
  is_through_loader: Bool,
) -> Bindings {
  program_name = launch.program_name(io.read("/proc/{@thread}/cmdline"), is_through_loader)
  bindings = log_file.read(pid, path => {
    index = try if program_name == path { program } else { @file_at(@without_self(path), files) }
    if files.get(index)?.was_read() == true { index } else { none }
  })

  // A long log takes a while, and no path leads anywhere once the process has exited.
  if read_map(@thread).is_empty() { fail Problem.no_memory }
  bindings
}

// A process may open a library through its own folder in /proc, and those paths would lead to ours.
fn Target.without_self(self, path: Str) -> Text {
  if path.strip_prefix("/proc/self/") is some(rest) { return "/proc/{@thread}/{rest}" }
  if path.strip_prefix("/dev/fd/") is some(rest) { "/proc/{@thread}/fd/{rest}" } else { path }
}

// Leaves out the files that the later map doesn't bear out. `examined` has an item for each earlier
// file.
fn confirm(
  earlier: [MappedFile],
  take examined: List<LoadedFile?>,
  later: [MappedFile],
) -> List<LoadedFile> {
  require earlier.size == examined.size

  // A file only keeps its symbols if it's still mapped as it was.
  claim every file in result {
    file.contents is :left_out(_)
      or any i in 0..earlier.size { (old examined)[i] == file and is_intact(earlier[i], later) }
  }

  // Each program or library has one entry, even if it's left out.
  claim result.size == (old examined).count(outcome => outcome is not none)

  var files = List<LoadedFile>()
  for index, outcome in take examined {
    var file = outcome else continue
    if not is_intact(earlier[index], later) { file.contents = :left_out(:changed_meanwhile) }
    files.push(file)
  }

  files.sort_by(file => file.path[..])  // Addresses differ from run to run.
  files
}

// Truncating a file takes its written pages away from the process, though it stays mapped.
fn is_intact(earlier: MappedFile, later: [MappedFile]) -> Bool {
  claim if result {
    any file in later { file.id == earlier.id }
  }

  claim if result and earlier.signs.has_written_pages {
    any file in later { file.id == earlier.id and file.signs.has_written_pages }
  }

  claim if later.has(earlier) { result }

  later.any(
    file => file.id == earlier.id
      and (file.signs.has_written_pages or not earlier.signs.has_written_pages)
  )
}

// A process lives on if its main thread exits, but then only the other threads show its map.
fn find_map(pid: Pid) -> (Int, List<MappedFile>) {
  others = io.list_names("/proc/{pid}/task").filter_map(name => name.to_int())
  for thread in [Int(pid)] + others {
    files = read_map(thread)
    if not files.is_empty() { return (thread, files) }
  }

  fail Problem.no_memory
}

// A thread has a start time of its own, which may be long after the files were loaded.
fn process_of(thread: Int) -> Pid {
  parse_process_id(io.read("/proc/{thread}/status")) else fail Problem.unknown_format
}

fn parse_process_id(status: [u8]) -> Pid? {
  (_, rest) = status.cut_bytes("\nTgid:")
  Pid.of(try (try (try rest).words().first()).to_int())
}

fn read_map(thread: Int) -> List<MappedFile> {
  smaps = io.read("/proc/{thread}/smaps")
  mappings = memory_map.parse(smaps) catch _ { fail Problem.unknown_format }
  memory_map.loaded_files(mappings)
}

// The unit of times in /proc, which is also the most that a file's time can lag the clock.
const tick = 10ms

// A forked process has files that were loaded before the fork, so it's judged by its forebears.
fn read_start(pid: Pid) -> Start {
  var first = read_birth(pid)
  while first.is_forked and forker(first.parent, pid) is some(earlier) { first = earlier }

  booted = Clock.now() - 1us * (Process.read_clock(:since_boot) / 1000)
  started = booted + tick * first.ticks
  Start {
    earliest: FileTime.of((if first.is_forked { booted } else { started }) - tick),
    latest: FileTime.of(started + tick),
    is_known: not first.is_forked,
  }
}

fn read_birth(pid: Int) -> Birth {
  proc_stat.birth(io.read("/proc/{pid}/stat")) else fail Problem.unknown_format
}

// Returns none unless `pid` can be seen to run the program that `descendant` inherited. It may have
// only adopted an orphan, or have started another program since the fork.
fn forker(pid: Int, descendant: Pid) -> Birth? {
  birth = read_birth(pid) catch _ { return none }
  addresses = try read_addresses(pid)
  if read_addresses(descendant) == addresses { birth } else { none }
}

// The main thread may have exited, and any other may do so while we look.
fn read_addresses(pid: Int) -> Addresses? {
  threads = io.list_names("/proc/{pid}/task") catch _ { return none }
  for thread in threads {
    stat = io.read("/proc/{pid}/task/{thread}/stat") catch _ { continue }
    if proc_stat.addresses(stat) is some(addresses) { return addresses }
  }

  none
}

fn file_id(path: Path) -> FileId? {
  stat = try io.stat(path)
  FileId { device: stat.device, inode: stat.inode }
}

// Where a path of the process's leads, even if it's in a container.
fn Target.own_path(self, path: Str) -> Path {
  base = if path.starts_with("/") { "root" } else { "cwd/" }
  system.any_path("/proc/{@thread}/{base}{path}")
}

// Like the loader, this passes over a path that can't be followed.
fn Target.file_at(self, path: Str, files: [LoadedFile]) -> Size? {
  id = try (file_id(@own_path(path)) catch _ { none })
  files.find_where(file => file.id == id)
}

// A folder that we may not list can still be searched, so that gives none.
fn Target.list_folder(self, path: Str) -> List<Text>? {
  io.list_names(@own_path(path)) catch e {
    return if e.reason is :missing | :not_folder { some([]) } else { none }
  }
}

fn Target.read_environment(self, is_through_loader: Bool) -> Environment {
  var environment = Environment.parse(
    io.read("/proc/{@thread}/environ"),
    @read_loader_settings("/etc/ld.so.preload"),
    @read_loader_settings("/etc/ld.so.cache"),
  )

  if is_through_loader {
    arguments = LoaderArguments.parse(io.read("/proc/{@thread}/cmdline"))
    if arguments.library_path is some(folders) { environment.library_path = folders }
    environment.program_path = arguments.program_path
  }

  environment
}

// The loader does without these files if it can't read them.
fn Target.read_loader_settings(self, path: Str) -> List<u8> {
  file_details.open_regular_file(@own_path(path)).read_all() catch _ { [] }
}

data Reading { id: FileId, contents: Contents, is_unsure: Bool = false }

// Returns none for a file that turns out not to be loaded, such as a font or a device.
fn Target.examine(self, mapped: MappedFile) -> LoadedFile? {
  // Its symbols come from a file that was judged to be this one.
  claim if result is some(file) and file.contents is :library(_) {
    any Target.judge_and_read(_, _, judged) returned found {
      judged == mapped and found.contents == file.contents and found.is_unsure == file.is_unsure
    }
  }

  Reading { id, contents, is_unsure } = @find_and_read(mapped) catch NotElf {} { return none }
  if not loading.counts_as_loaded(mapped.signs, contents) { return none }

  LoadedFile { id, path: mapped.name, other_paths: mapped.other_names, contents, is_unsure }
}

fn Target.find_and_read(self, mapped: MappedFile) -> Reading {
  var exclusion: Exclusion? = none
  for name in mapped.possible_paths() {
    // The map has a container's paths as the container sees them, but a chroot's as we do.
    for path in [@own_path(name), system.any_path(name)] {
      return @read_if_mapped(path, mapped) catch Exclusion(reason) {
        if reason is not :deleted { exclusion = exclusion else reason }
        continue
      }
    }
  }

  Reading { id: mapped.id, contents: :left_out(exclusion else :deleted) }
}

// Fails with an Exclusion if the path doesn't lead to the mapped inode, so another path still may.
fn Target.read_if_mapped(self, path: Path, mapped: MappedFile) -> Reading {
  {
    // Opening a device can have effects, so only a regular file is opened.
    file = file_details.open_regular_file(path) catch io.Error { reason: :not_file, .. } {
      if file_id(path) == mapped.id { fail NotElf {} }
      fail Exclusion.doubted(:replaced)
    }

    @judge_and_read(file, mapped)
  } catch io.Error(e) {
    fail match e.reason {
      :missing | :not_folder => Exclusion.deleted
      else => Exclusion.unreadable(e.reason)
    }
  }
}

// The file is judged and read through one handle, so it can't be swapped in between.
fn Target.judge_and_read(self, file: io.File, mapped: MappedFile) -> Reading {
  // Symbols are only read once the file has been found to be the one that's mapped.
  claim before elf.read_library(parsed) {
    last Target.describe(_, parsed) returned facts and evidence.doubt(mapped, facts, @start) is none
  }

  // They're only kept if the file's size and times were the same after the reading as before it.
  claim if succeeds and result.contents is :library(library) {
    elf.read_library(file) returned library
      and after elf.read_library(_) returned _ { Target.describe(_, file) returned _ }
      and every Target.describe(_, _) returned one {
        every Target.describe(_, _) returned other {
          one.size == other.size and one.modified == other.modified and one.changed == other.changed
        }
      }
  }

  // If the file has changed since the process started, they never come without a warning. Where
  // that start isn't known, this goes back to the earliest that it could have been.
  claim if succeeds and result.contents is :library(_) and not result.is_unsure {
    every Target.describe(_, _) returned facts {
      facts.changed <= @start.latest and (@start.is_known or facts.changed < @start.earliest)
    }
  }

  disk = @describe(file)
  if evidence.doubt(mapped, disk, @start) is some(doubt) {
    if doubt is :replaced { fail Exclusion.doubted(doubt) }
    return Reading { id: disk.id, contents: :left_out(:doubted(doubt)) }
  }

  parsed = read_contents(file)

  // This comes first, since a library that's being overwritten can look like anything.
  if not disk.is_same_version(@describe(file)) {
    return Reading { id: disk.id, contents: :left_out(:changed_meanwhile) }
  }

  contents = parsed else {
    doubt = evidence.doubt_of_data(disk, @start) else fail NotElf {}
    Contents.left_out(:doubted(doubt))
  }

  Reading {
    id: disk.id,
    is_unsure: contents is :library(_) and evidence.is_unsure(disk, @start),
    contents,
  }
}

// Returns none for a file that's no program or library.
fn read_contents(file: io.File) -> Contents? {
  library = elf.read_library(file) catch e {
    match e {
      NotElf(_) => return none
      Damage(damage) => return :left_out(:damaged(damage))
      io.Error(failure) => fail failure
    }
  }

  :library(library)
}

fn Target.describe(self, file: io.File) -> OnDisk {
  metadata = file_details.metadata_of(file)
  var disk = OnDisk {
    id: FileId { device: metadata.device, inode: metadata.inode },
    mount: none,
    size: metadata.size,
    created: none,
    modified: metadata.modified,
    changed: metadata.changed,
    accessed: metadata.accessed,
  }

  match FileInfo.id_of(file.handle) {
    :ok(identity) => {
      disk.mount = @mounts.get(identity.mount)
      disk.created = identity.created.map(nanos => FileTime.from_nanos(nanos))
    }
    :unsupported => {}
    :failed(reason) => fail file.error(reason)
  }

  disk
}
