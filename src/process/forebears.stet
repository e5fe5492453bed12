// Finds when a process started, going back through the forks that it came from.
part of process

// The unit of times in /proc, which is also the most that a file's time can lag the clock.
const tick = 10ms

// A forked process has files that were loaded before the fork, so it's judged by its forebears.
fn read_start(pid: Pid) -> Start {
  var first = read_birth(pid)
  while first.is_forked and forker(first.parent, pid) is some(earlier) { first = earlier }

  booted = Clock.now() - 1us * (Process.read_clock(:since_boot) / 1000)
  started = booted + tick * first.ticks
  Start {
    earliest: FileTime.of((if first.is_forked { booted } else { started }) - tick),
    latest: FileTime.of(started + tick),
    is_known: not first.is_forked,
  }
}

fn read_birth(pid: Int) -> Birth {
  proc_stat.birth(io.read("/proc/{pid}/stat")) else fail Problem.unknown_format
}

// Returns none unless `pid` can be seen to run the program that `descendant` inherited. It may have
// only adopted an orphan, or have started another program since the fork.
fn forker(pid: Int, descendant: Pid) -> Birth? {
  birth = read_birth(pid) catch _ { return none }
  addresses = try read_addresses(pid)
  if read_addresses(descendant) == addresses { birth } else { none }
}

// The main thread may have exited, and any other may do so while we look.
fn read_addresses(pid: Int) -> Addresses? {
  threads = io.list_names("/proc/{pid}/task") catch _ { return none }
  for thread in threads {
    stat = io.read("/proc/{pid}/task/{thread}/stat") catch _ { continue }
    if proc_stat.addresses(stat) is some(addresses) { return addresses }
  }

  none
}
