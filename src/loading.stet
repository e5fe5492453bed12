// Decides whether a file that's mapped counts as loaded, and so belongs in the report.
must only panic explicitly

import ./snapshot { Contents }

// What the map shows of how a file is used.
pub data Signs {
  has_code: Bool = false,
  has_written_pages: Bool = false,
  has_segments: Bool = false,  // One part was mapped to be written and another wasn't.
}

pub fn Signs.union(self, other: Signs) -> Signs {
  Signs {
    has_code: @has_code or other.has_code,
    has_written_pages: @has_written_pages or other.has_written_pages,
    has_segments: @has_segments or other.has_segments,
  }
}

// A file with no sign never counts, so it isn't opened.
pub fn Signs.has_any(self) -> Bool { @has_code or @has_written_pages or @has_segments }

// Which signs are enough depends on what was found on disk.
pub fn counts_as_loaded(signs: Signs, found: Contents) -> Bool {
  // Opening only the files that have a sign misses none.
  claim if result { signs.has_any() }

  // One with code always counts, so it's either compared or listed as left out.
  claim if signs.has_code { result }

  match found {
    // A library that's only mapped to be read, as by a debugger, has no code or relocated pages.
    :library(_) | :left_out(:changed_meanwhile | :unreadable(_) | :damaged(_)) =>
      signs.has_code or signs.has_written_pages

    // It isn't ELF now, and new data may well have been written to. But data has neither of these.
    :left_out(:doubted(:lost_header)) => signs.has_code or signs.has_segments

    // It can't be looked into, and an overwritten library loses its relocated pages.
    :left_out(:deleted | :doubted(:replaced | :overwritten | :modified)) => signs.has_any()
  }
}
