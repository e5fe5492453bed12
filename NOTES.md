# Notes

## Rules that always hold
1. A file is never its own rival, however many times it's mapped and under however many names.
2. Two exports with different explicit version tags are never called a collision, and any other
   name that two files export always is.
3. If the file on disk isn't the one that's mapped, none of its symbols is used, and I'm told so.
   Forking never makes such a file pass without a warning.
4. Every step of a chain is something that a file really asks for, and a guess is marked as one.
5. A likelier clash is never listed below a less likely one.
6. Looking does no harm: nothing is written, the process isn't stopped or traced, and a damaged
   library doesn't cost me the rest of the report. The report never needs the process's memory, which
   the tool may only read where the system allows that without stopping or tracing it.
7. Exit code 0 means that no clash is likely, no file was left out, and none is unsure.
8. A name is only called looked up if some loaded file's lookup could be answered by two of the
   group's files.
9. A group is CROSSED only if this process's log shows a binding that missed its asker's own copy.
10. With a log, no group is cleared while a binding that counts is crossed, is a guess, is missing from
    the log, is still to be bound, or isn't known to have landed in the group. Accepting a group counts
    as clearing it.
11. A group is only accepted if one list names every one of its files, so a further copy is never
    hidden. Accepting it changes no other group's rank, and takes no group out of the report.

## Other rules

### Which files are read
- A file counts as loaded if it's a little-endian ELF program or library, and has a private mapping
  that's executable or has been written to.
- A file is mapped in segments if one private mapping of it is or was writable, and another never was.
- A deleted or changed file is listed as left out if it has code or written pages, or is mapped in segments.
  One that's only mapped for reading is ignored. A file that would be UNSURE, but isn't ELF, is left out
  if it has code or is mapped in segments.
- Where `stat` gives another device than the map, the file is only trusted if its mount has the map's
  device (btrfs), or is an overlay.
- A file that has changed since the process started is always left out if the process has no relocated
  pages of it. A change within a clock tick (10 ms) of the start only leaves a file out in that case.
  Otherwise that file is UNSURE, unless it has been read since.
- A forked process's parent is taken for the one that forked it if both have their code and stack at the
  same addresses. One that we may not look at counts as gone. That goes on back through each fork, and
  the one that counts is that of the oldest forebear that's left.
- A file that changes or is unloaded while the tool reads it is left out, and isn't read again.
- A file counts as damaged if its symbols' names add up to over 32 times the size of its symbol and
  string tables.
- A left-out file's name may still be used, for a guess in a chain or a hint of a rival. A request for
  any version of that name is a guess.

### Groups
- Exports are the visible definitions in the dynamic symbol table, without the linker's own names
  (`_init`, `_end`), version markers, or a program's copies of its libraries' variables (`stdout`).
- Two files are rivals if they share an export and have the same name apart from its version. They
  also are if they share at least 5 strong exports that make up half of the smaller file's, and
  either a tenth of the larger's or 50 names. A rival's rival is in the same group.
- A name's version is what follows `.so`, and a number after a hyphen before that. Unless the name
  begins with `lib`, that number needs a dot, so UTF-16.so isn't a version of UTF-32.so.
- A lookup with a tag can be answered by an export with that tag or with none, and one with no tag by any
  export. A file's lookup of its own tagged export asks for that tag.
- Within a rank, more looked-up collisions come first, and then more collisions.

### The program and the chains
- A file is a program if it has a fixed address, is marked as a position-independent program, or, for
  older linkers, has DT_DEBUG and no soname. A library that can be run, such as libc, isn't one.
- The file that the kernel ran is the loader if it's a library with no interpreter. If it's left out, it's
  taken for the loader unless another loaded file has the name of the program's interpreter.
- A start through the loader is reported as an ordinary one. Its last `--library-path`, even if that's
  empty, takes the place of LD_LIBRARY_PATH. The program's $ORIGIN is the folder that the loader was
  given, if that path still leads to the program.
- Startup is replayed in the loader's order, to find the likeliest answer to each name. Any answer is
  a guess if another loaded file has that name as a soname or a file name, or is found by it on any
  loaded file's search path.
- A chain with no guess is preferred, then one from the program, then the shortest.

### The log
- Only whole lines with the process's id count. A log that has none, or can't be read, is an error.
- Only a group that would be HIGH or MEDIUM gets a Bindings paragraph, and not if it's accepted.
- A tagged binding of a name that tags keep apart counts if it landed in one of the group's files that its
  tag rules out. It also counts if an export of the name is weak or unique, and the binding went to a path
  that leads to no file that was read, unless that's the asker's own path. No other counts.
- In the log, the program's name is the first word of its command line. After a start through the
  loader it's the loader's `--argv0`, or else the word that named the program. That name means the
  program even if it's also a path to another file.
- In the log, a path in /proc/self or /dev/fd is the process's own.
- An asker has no own copy if it wasn't read, needs none of the copies, or needs two in as few steps.
- An own copy is a guess if every shortest way to it has a step that's a guess. So is a tie, if that's
  true of any file in it. A line is marked if any of its names is, but `not in the log` never is.
- A preload isn't a need. So a program's call that lands in a preloaded rival of the copy that it needs
  is crossed.
- Where one needed name may be either of two copies, that's a tie. The line is never crossed, and it's
  marked as a guess.
- LD_BIND_NOW is read from the environment that the process was started with, and if it's there twice the
  last one counts. It mustn't be empty. Linking with `-z now` or opening with RTLD_NOW doesn't take its
  place. CROSSED doesn't need it.

### Accepting
- Names have to match exactly, and lists aren't joined together. Spare names do no harm, and nor does a list
  that accepts nothing. A list with an empty name, or without two different names, is an error.
- An accepted group is ordered and shown like any LOW group, and the summary counts it, as in
  `found 0 likely clashes (2 accepted).`
- For `--accept`, the last part of a path is as the report gives it, without ` (deleted)`. A file's
  other paths don't count. Spaces in a list are part of a name, and a name with a comma can't be given.

### The report
- Without `--all`, a list shows ten names or three other askers. A LOW group has no chains, and nor does a
  KEPT APART one whose files aren't rivals. Only ten lines of bindings that aren't crossed are shown, apart
  from `not cleared`.
- An UNSURE file is marked `(unsure)` in each of its groups.
- If the report's reader leaves early, the exit code is unchanged. Any other failure to write it is an error.
