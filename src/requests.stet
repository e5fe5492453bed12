// Works out which loaded file answered each of the names that the files ask for. The kernel keeps
// no record of that, so this replays the loader's rules, and admits it where there was a choice.
import ./families
import ./search { Environment, Opened }
import ./snapshot { LoadedFile, last_part }

pub type Manner = needed | interpreter | preloaded

pub data Request { asker: Size, answer: Size, name: Text, manner: Manner, is_guess: Bool }

spec fn asks_for(
  file: LoadedFile,
  is_program: Bool,
  preloads: [Text],
  name: Text,
  manner: Manner,
) -> Bool {
  match manner {
    :needed => file.contents is :library(library) and library.needed.has(name)
    :interpreter =>
      is_program and file.contents is :library(library) and library.interpreter == name
    :preloaded => is_program and preloads.has(name)
  }
}

// The asker really asks for that name, in that way.
spec fn is_real(request: Request, files: [LoadedFile], program: Size?, preloads: [Text]) -> Bool {
  request.asker < files.size
    and asks_for(
      files[request.asker],
      program == request.asker,
      preloads,
      request.name,
      request.manner,
    )
}

// If another file has the name as its soname, the request is marked as a guess.
spec fn is_honest(request: Request, files: [LoadedFile]) -> Bool {
  request.is_guess or every other, file in files {
    other == request.answer or file.library()?.soname != request.name
  }
}

// `file_at` returns the loaded file that a path of the process's leads to, if any. `list_folder`
// returns the names in one of its folders, or none if they can't be listed.
pub fn resolve(
  files: [LoadedFile],
  program: Size?,
  environment: Environment,
  file_at: fn(Str) -> Size?,
  list_folder: fn(Str) -> List<Text>?,
) -> List<Request> {
  // No request is made up.
  claim every request in result { is_real(request, files, program, environment.preloads) }

  // A choice between namesakes is always marked as a guess.
  claim every request in result { is_honest(request, files) }

  var replay = Replay { files, environment, program }

  // At startup the loader works breadth first from the program.
  if program is some(first) {
    replay.startup.push(first)
    if environment.program_path is some(path) and file_at(path) == first {
      replay.opened_as[first] = path
    }
  }

  var done = 0
  while replay.startup.get(done) is some(asker) {
    replay.answer_all(asker, is_startup: true, file_at)
    done += 1
  }

  // The rest made their requests in an order that we can't know.
  replay.search_everywhere(file_at, list_folder)
  for asker in 0..files.size {
    if not replay.startup.has(asker) { replay.answer_all(asker, is_startup: false, file_at) }
  }

  replay.admit_choices()
}

type Replay {
  files: [LoadedFile],
  environment: read Environment,
  program: Size?,
  requests: List<Request> = [],
  startup: List<Size> = [],             // the files that seem to have come at startup, in order
  loaded_for: Map<Size, Size> = Map(),  // which file first asked for each of those
  opened_as: Map<Size, Text> = Map(),   // the path that each was found at, if it still can be
  answered: Map<Text, Size> = Map(),    // the names that they were asked for by
  // For each name, the files that it leads to on any search path.
  reachable: Map<Text, List<Size>> = Map(),
}
  claim every request in @requests { is_real(request, @files, @program, @environment.preloads) }

fn Replay.answer_all(edit self, asker: Size, is_startup: Bool, file_at: fn(Str) -> Size?) {
  claim identical(@files, old @files) and identical(@environment, old @environment)
  claim @program == old @program

  for (name, manner) in @names_asked_by(asker) {
    found = @search(asker, name, file_at)
    (answers, is_guess) = @choose(name, found?.file, is_startup)
    for answer in answers {
      if answer != asker {
        @requests.push(Request { asker, answer, name, manner, is_guess })
      }
    }

    if is_startup and answers[..] is [answer] { @load_at_startup(answer, asker, name, found) }
  }
}

fn Replay.load_at_startup(edit self, file: Size, asker: Size, name: Str, found: Found?) {
  // A name with $ORIGIN in it means something else to each file that asks for it.
  if found?.file == file and not name.has('$') { @answered[name] = file }
  if @startup.has(file) { return }

  @startup.push(file)
  @loaded_for[file] = asker
  if found is some(place) { @opened_as[file] = place.path }
}

// The replay goes by today's links, folders and environment, which needn't be what the loader saw.
// So it can prefer one candidate, but can't rule out another.
fn Replay.admit_choices(self) -> List<Request> {
  claim every request in result { is_honest(request, @files) }

  var candidates = Map<Text, List<Size>>()
  for request in @requests {
    invariant every name, found in candidates {
      every index, file in @files { found.has(index) or not has_soname(file, name) }
    }

    if not candidates.has(request.name) { candidates[request.name] = @candidates(request.name) }
  }

  @requests.map(request => {
    has_choice = candidates[request.name].any(other => other != request.answer)
    Request { ..request, is_guess: request.is_guess or has_choice }
  })
}

fn Replay.names_asked_by(self, asker: Size) -> List<(Text, Manner)> {
  claim asker < @files.size
  claim every asked in result {
    asks_for(@files[asker], @program == asker, @environment.preloads, asked.0, asked.1)
  }

  library = @files[asker].library()
  var names = List<(Text, Manner)>()
  if @program == asker {
    if library?.interpreter is some(path) { names.push((path, :interpreter)) }
    for name in @environment.preloads { names.push((name, :preloaded)) }
  }

  for name in library?.needed else [] { names.push((name, :needed)) }
  names
}

data Found { file: Size, path: Text }

// Returns the first loaded file on the asker's search path.
fn Replay.search(self, asker: Size, name: Str, file_at: fn(Str) -> Size?) -> Found? {
  var loaders: List<Opened> = [@opened(asker)], current = asker
  while (@loaded_for.get(current) else @program) is some(parent) and parent != current {
    loaders.push(@opened(parent))
    current = parent
  }

  for path in @environment.paths_for(name, loaders) {
    if file_at(path) is some(file) { return Found { file, path } }
  }

  none
}

fn Replay.search_everywhere(
  edit self,
  file_at: fn(Str) -> Size?,
  list_folder: fn(Str) -> List<Text>?,
) {
  var opened = List<Opened>(), names = Set.of(@environment.preloads)
  for index, file in @files {
    opened.push(@opened(index))
    names.extend(file.library()?.needed else [])
  }

  names.retain(name => not name.has('/'))
  folders = @environment.all_folders(opened, @program)
  for name in names {
    @reachable[name] = @environment.system_paths(name).filter_map(path => file_at(path))
  }

  // With hundreds of plug-ins, trying every name in every folder would take seconds.
  for folder in folders {
    for name in list_folder(folder) else names.keys() {
      if names.has(name) and file_at("{folder}/{name}") is some(file) {
        @reachable[name].push(file)
      }
    }
  }
}

fn Replay.opened(self, index: Size) -> Opened {
  Opened { file: @files[index], path: @opened_as.get(index) else @files[index].path }
}

// The loader knows a file by its soname, and by every name that it has been asked for by.
fn Replay.known_from_startup(self, name: Str) -> Size? {
  @answered.get(name) else @startup.first_where(file => has_soname(@files[file], name))
}

// Returns the files that are likeliest to have answered to a name, and whether that's a guess even
// if nothing has changed since.
fn Replay.choose(self, name: Str, found: Size?, is_startup: Bool) -> (List<Size>, Bool) {
  // Two files are never both said to be the one that answered.
  claim result.1 or result.0.size == 1

  var answers = List<Size>()
  if @known_from_startup(name) is some(loaded) {
    // The loader doesn't search for a name that it has already, unless dlmopen was used.
    answers = [loaded]
    if found is some(file) and not is_startup { answers.push_unique(file) }
  } else if found is some(file) {
    answers = [file]
  } else {
    answers = @files_where(file => has_soname(file, name))
    if answers.is_empty() { return (@candidates(name), true) }
  }

  // The soname of a file that's left out is unknown, but libfoo.so.1.2 was probably libfoo.so.1.
  left_out = @files_where(file => not file.was_read() and is_called(file, name))
  for file in left_out { answers.push_unique(file) }
  (answers, answers.size > 1)
}

// Returns the files that the loader may know by this name.
fn Replay.candidates(self, name: Str) -> List<Size> {
  claim every index, file in @files {
    if has_soname(file, name) or is_called(file, name) { result.has(index) }
  }

  claim if @reachable.get(name) is some(found) {
    every file in found { result.has(file) }
  }

  var files = @files_where(
    file => has_soname(file, name) or is_called(file, name) or may_hide_soname(file, name)
  )
  for file in @reachable.get(name) else [] { files.push_unique(file) }
  files
}

fn Replay.files_where(self, test: fn(LoadedFile) -> Bool) -> List<Size> {
  var indexes = List<Size>()
  for index, file in @files {
    invariant every earlier in 0..index { indexes.has(earlier) or not test(@files[earlier]) }

    if test(file) { indexes.push(index) }
  }

  indexes
}

fn has_soname(file: LoadedFile, name: Str) -> Bool { file.library()?.soname == name }

fn is_called(file: LoadedFile, name: Str) -> Bool {
  file.name() == last_part(name) or file.name().starts_with("{last_part(name)}.")
}

// A file that's left out may have had any version in its soname: libcuda.so.535 is libcuda.so.1.
fn may_hide_soname(file: LoadedFile, name: Str) -> Bool {
  not file.was_read() and families.stem(file) == families.without_version(last_part(name))
}
