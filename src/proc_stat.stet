// Reads /proc/PID/stat, for when a process started and where it came from.
must only panic explicitly

pub data Birth {
  parent: Int,      // If the process that forked it is gone, this is one that adopted it.
  ticks: Int,       // from the machine's start to the fork
  is_forked: Bool,  // It hasn't started another program since, so it has its parent's files.
}

// Where the kernel put the program and its stack. A fork keeps these, and a new program gets
// others.
pub data Addresses { code: u64, code_end: u64, stack: u64 }

const pf_forknoexec = 0x40

pub fn birth(stat: [u8]) -> Birth? {
  Birth {
    parent: try Int.of(try field(stat, 4)),
    ticks: try Int.of(try field(stat, 22)),
    is_forked: ((try field(stat, 9)) & pf_forknoexec) != 0,
  }
}

// The kernel shows none for a thread that has exited, or for another user's.
pub fn addresses(stat: [u8]) -> Addresses? {
  stack = try field(stat, 28)
  if stack == 0 { return none }
  Addresses { code: try field(stat, 26), code_end: try field(stat, 27), stack }
}

// Fields are numbered as in proc(5). Field 2 is the command's name in parentheses, which may
// contain anything.
fn field(stat: [u8], number: u8) -> u64? {
  (_, fields) = stat.cut_last(')')
  (try (try fields).words().get(Int(number) - 3)).to_u64()
}
