import system { Disk, FakeDisk }
import unix { FakeProcess }
import ../fake_process { Stat, write_stat }

with Fs, Disk, FileInfo, FileControl = FakeDisk.new(), Process = FakeProcess.new()

table Parent       | is_seen: Bool {
  alive            | true
  lost_main_thread | true
  gone             | false
  hidden           | false
  runs_other       | false
}

// Process 42 was forked from 41, and that from 40. Each started at a hundred ticks times its id.
test "a forked process is judged from its oldest forebear that still runs its program" {
  (parent, grandparent) = (each(Parent.all), each(Parent.all))
  has_started_program = each(40, 41, 42)
  for (pid, state) in [(40, grandparent), (41, parent), (42, Parent.alive)] {
    if state is :gone { continue }
    stack = if state is :hidden { 0 } else if state is :runs_other { 8 } else { 7 }
    main_thread = Stat {
      ticks: pid * 100,
      parent: pid - 1,
      is_forked: pid > has_started_program,
      stack: if state is :lost_main_thread { 0 } else { stack },
    }

    write_stat("{pid}", main_thread)
    write_stat("{pid}/task/{pid}", main_thread)
    write_stat("{pid}/task/99", Stat { ticks: 9900, parent: pid - 1, is_forked: true, stack })
  }

  oldest = max(
    has_started_program,
    if not parent.is_seen { 42 } else if grandparent.is_seen { 40 } else { 41 },
  )
  found = read_start(42)
  expect found.is_known == (oldest == has_started_program)

  (earliest, latest) = (found.earliest.moment(), found.latest.moment())
  booted = Clock.now() - 1us * (Process.read_clock(:since_boot) / 1000)
  expect latest == booted + 1s * oldest + 10ms
  expect earliest == if found.is_known { latest - 20ms } else { booted - 10ms }
}
