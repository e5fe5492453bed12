// Finds the program in a process that was started as `ld.so [OPTION]... PROGRAM [ARGUMENT]...`.
// The kernel only knows that it ran the loader.
must only panic explicitly

import system
import ./snapshot { LoadedFile, last_part }

// Returns none if `executable`, which the kernel ran, isn't the loader, or if there isn't exactly
// one program among the files that were read.
pub fn program_behind_loader(files: [LoadedFile], executable: Size) -> Size? {
  require executable < files.size

  // A library is never called the program, and nor is one of two programs.
  claim if result is some(program) {
    program < files.size and every index, file in files { is_program(file) == (index == program) }
  }

  // An ordinary start keeps its program.
  claim if files[executable].contents is :library(run)
      and (run.is_program or run.interpreter is not none) {
    result is none
  }

  // Otherwise the only program is always found.
  claim if files[executable].contents is :library(run)
      and not run.is_program
      and run.interpreter is none {
    every only in 0..files.size {
      if every index, file in files { is_program(file) == (index == only) } { result == only }
    }
  }

  program = try files.find_where(file => is_program(file))
  if files.find_last_where(file => is_program(file)) != program { return none }
  if is_loader(files, executable, files[program]) { program } else { none }
}

fn is_program(file: LoadedFile) -> Bool { file.library()?.is_program == true }

fn is_loader(files: [LoadedFile], executable: Size, program: LoadedFile) -> Bool {
  require executable < files.size

  // Whatever it's called, the loader is a library that runs with no loader of its own.
  if files[executable].library() is some(run) {
    return not run.is_program and run.interpreter is none
  }

  // It's left out, as after an upgrade. Had it been a program, the loader would be another file.
  path = program.library()?.interpreter else return false
  name = last_part(path)
  for index, file in files {
    if index != executable and (file.name() == name or file.library()?.soname == name) {
      return false
    }
  }

  true
}

pub data LoaderArguments {
  library_path: Text? = none,
  program_path: Text? = none,
  program_name: Text? = none,  // the first word of the command line that the program gets
}

const options_with_values: Set<Text> = Set.of([
  "--library-path", "--inhibit-rpath", "--audit", "--preload", "--argv0", "--glibc-hwcaps-prepend",
  "--glibc-hwcaps-mask",
])

// Takes the contents of /proc/PID/cmdline. The loader's options end at the program's path.
pub fn LoaderArguments.parse(command_line: [u8]) -> LoaderArguments {
  var arguments = LoaderArguments {}, option: Text? = none
  for bytes in (command_line.cut(0).1 else []).split(0) {
    word = system.decode_file_name(bytes)
    if option.take() is some(name) {
      if name == "--library-path" { arguments.library_path = word }
      if name == "--argv0" { arguments.program_name = word }
    } else if options_with_values.has(word) {
      option = word
    } else if not word.starts_with("--") {
      if word.has('/') { arguments.program_path = word }  // A bare name is searched for.
      if arguments.program_name is none { arguments.program_name = word }
      break
    }
  }

  arguments
}

// Returns the name that the program was started by, which is what the loader's log calls it.
pub fn program_name(command_line: [u8], is_through_loader: Bool) -> Text? {
  if is_through_loader { return LoaderArguments.parse(command_line).program_name }
  system.decode_file_name(command_line.cut(0).0)
}
