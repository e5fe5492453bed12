// twocopies [--all] [--bindings LOG] [--accept NAMES]... PID
import cli
import io
import system
import ./accept_list
import ./binding_log
import ./clashes
import ./process
import ./ranking { Group }
import ./report
import ./snapshot { Snapshot }

// Looking does no harm: no file is changed, and no process is started or signaled.
claim never uses files except [files.read]
claim never uses programs

// Finds rival versions of a library loaded in a process, and the names over which they could
// collide. Exits with 1 if a clash is likely, and 2 on an error. Otherwise it exits with 3 if any
// file was left out or is unsure (too new to rule out a rewrite), and with 0 if none is.
// NAMES is a list such as libz.so.1,libz.so.2, with each file's soname, or else its file name.
// A group isn't accepted while LOG leaves one of its bindings crossed, missing, a guess or outside
// it. LOG only clears a group, or lets it be accepted, if the process was started with
// LD_BIND_NOW=1.
data Options {
  pid: process.Pid,     // the process to examine, or any of its threads
  all: Bool,            // show every name and every chain, and don't cut long lists short
  bindings: cli.File?,  // say which copy each call went to, by the process's LD_DEBUG=bindings log
  accept: List<Text>,   // make a HIGH or MEDIUM group LOW, if this list names all of its files
}

Options is cli.Cli {
  pid as "PID", all as "-a --all", bindings as "--bindings LOG", accept as "--accept NAMES"
}

fn report_error(message: Str) -> u8 { io.report(2, "twocopies: {system.unquoted_line(message)}") }

fn exit_code(snapshot: Snapshot, groups: [Group]) -> u8 {
  claim (result == 1) == any group in groups { group.risk() is :crossed | :high | :medium }

  // The all-clear is only given if every file's symbols are known to be the ones that were loaded.
  claim if result != 1 {
    result
      == if every file in snapshot.files { file.contents is :library(_) and not file.is_unsure } {
        0
      } else {
        3
      }
  }

  if groups.any(group => group.risk().is_likely) { return 1 }
  if snapshot.is_complete() and not snapshot.files.any(file => file.is_unsure) { 0 } else { 3 }
}

fn main() -> u8 {
  // Unless there's an error, the report and the exit code both come from all of the snapshot's
  // groups.
  claim result == 2 or any process.take_snapshot(_, _) returned taken {
    any clashes.find(files, requests, log, _) returned found {
      identical(files, taken.files)
        and identical(requests, taken.requests)
        and identical(log, taken.log)
        and result == exit_code(taken, found)
        and any report.render(shown, listed, _) returned text {
          identical(shown, taken)
            and identical(listed, found)
            and io.write_stdout(text.bytes) called
        }
    }
  }

  options = cli.read<Options>("twocopies") catch e { return cli.report(e) }
  lists = options.accept.map(names => accept_list.parse(names)) catch e {
    return report_error(e.message())
  }

  snapshot = {
    log_file = options.bindings.map(file => binding_log.open(file.path()))
    process.take_snapshot(options.pid, log_file)
  } catch e {
    return match e {
      binding_log.Problem(problem) => report_error(problem.message())
      process.Problem(problem) => report_error("process {options.pid}: {problem.message}")
      io.Error(failure) => report_error(failure.unquoted())
    }
  }

  groups = clashes.find(snapshot.files, snapshot.requests, snapshot.log, lists)
  io.write_stdout(report.render(snapshot, groups, shows_all: options.all)) catch e {
    // A reader such as `head` may leave early, and that doesn't change the verdict.
    if e.reason is not :closed { return report_error("the report is incomplete: {e}") }
  }

  exit_code(snapshot, groups)
}
