# Reviews
Bugs 1 to 5 have since been fixed, as has the first point for the owner, as far as `--accept` goes. The owner
chose to keep the rest as it is.

## 2027-01-08, at 0c986c4
Tried on live processes, with glibc 2.36 on ext4: `--accept` with odd lists and with a third copy that's
renamed, tagged or deleted; logs with lazy and deep binding, `dlsym`, `dlmopen` and copied variables; a log
from a pipe; libraries rewritten before a fork; gold's output; python and gdb; and 300 libraries with long
search paths. 1,000 plug-ins with 400 shared names took at most 4 s, even with a tag each or with random
subsets of the names. Containers, overlays, btrfs and other users' processes weren't tried.

### Bug 1: a forked process gets the all-clear from a library that was overwritten before the fork
**Input.** libcodec.so.1 and libcodec.so.2 both export `f` and `g`, and `g` calls `f`. new.so has the soname
libcodec.so.2, and exports only `other`. viewer needs libcodec.so.1, and does what a server with workers does:

    dlopen("./libcodec.so.2", RTLD_NOW); sleep(2); fork(); sleep(2); _exit(0);

At first it's HIGH, with exit code 1. During the first sleep, run `cp new.so libcodec.so.2`. After the fork,
examine the parent and the child, which have the same files loaded.

**Right answer.** For both, libcodec.so.2 is LEFT OUT, and the exit code is 3. SPEC.md says that a file's
symbols are never evidence if it's no longer the one mapped, and so do NOTES.md's rules 3 and 8. README.md's
limits on noticing a rewrite didn't include this one.

**What it did.** The parent's report is right. The child's uses new.so's symbols, and says `Compared 5 of 5
loaded files, and found 0 likely clashes.`, with no LEFT OUT or UNSURE, and exit code 0. It's the same after
`dd conv=notrunc`. After `: > libcodec.so.2`, the library vanishes from the child's report, which says
`Compared 4 of 4`, with exit code 0.

### Bug 2: a `dlsym` clears a clash whose real binding isn't in the log, and will be crossed
**Input.** libcodec.so.1 and libcodec.so.2 each export `f`, which returns 1 and 2. driver.so needs
libcodec.so.2, and its `draw` returns `f()`. viewer needs libcodec.so.1, and runs this under
`LD_DEBUG=bindings LD_DEBUG_OUTPUT=run`, without `LD_BIND_NOW`:

    void *driver = dlopen("./driver.so", RTLD_LAZY);
    dlsym(driver, "f");  // Only asks whether there's an f.
    int (*draw)(void) = dlsym(driver, "draw");
    sleep(1); printf("%d\n", draw());

During the sleep, run `twocopies --bindings run.PID PID`.

**Right answer.** HIGH, with exit code 1, as it is without the `dlsym` of `f`, when the line is `driver.so
not in the log (1): f`. The driver's own lookup hasn't been bound, and rule 11 says that no clash is cleared
while a binding is missing. README.md only warns that a later `dlopen` or `dlsym` can cross such a group.

**What it did.** BOUND APART, with `driver.so => [2] (1): f`, and exit code 0. `draw` then returns 1, from
the wrong copy, and a second run says CROSSED, though nothing more was opened or passed to `dlsym`. With
`LD_BIND_NOW=1` it's CROSSED from the start.

Two more inputs give the same false BOUND APART. In one, viewer opens libcodec.so.2 itself, and has `dlsym`
find `f` and `g` in it, where `g` calls `f`. In the other, there's no `dlsym`: the driver is opened lazily, and
then again with `dlmopen` and `RTLD_NOW`.

### For the owner to decide
Each of these follows README.md and NOTES.md, but could hurt a user.
1. **A call that reaches the wrong copy by way of the program isn't crossed, and can be accepted.** Both
   copies export `int level`, and viewer and the driver both read it. The driver gets [1]'s value, through
   viewer's copy of the variable. The line is `driver.so => viewer`, the group is HIGH, and with `--accept`
   and the log the exit code is 0. If viewer doesn't use `level`, the driver gets the same wrong variable,
   but that's CROSSED and can't be accepted. A function whose address a non-PIE program takes gives the same
   line and exit code, if the driver was built with `-fno-plt`. Should these count as crossed?
2. **With a log, a deliberate override can't be accepted.** This is NOTES.md's first open question, and it
   departs from the ticket. Debian's gdb has three such MEDIUM groups. A list that accepts two of them with no
   log accepts none with one, so a nightly check with `--bindings` always exits with 1.
3. **A small, renamed third copy doesn't bring an accepted clash back, if it has the same tag.** With
   libcodec.so.1 and libcodec.so.2 accepted, a plug-in brings libcodec-0a1b2c3d.so.1. All three export just
   `f` and `g`, tagged V1. The log shows that the plug-in's calls land in libcodec.so.1. The third copy isn't a
   rival, so it's only in a LOW group, and the exit code stays 0. README.md says that a further copy brings
   the clash back. With no tags it does.
4. **KEPT APART can hide a crossed call.** With all of [1] tagged V1 and all of [2] tagged V2, an untagged
   driver's calls land in [1], as the log shows. The exit code is 0, and the names aren't even marked as
   looked up. The ticket settled the rank, but the mark would at least be a hint.
5. **Two files with one name can never be accepted.** Python modules a/_utils.so and b/_utils.so share only
   `PyInit__utils`. They're MEDIUM rivals, so that process always exits with 1.

## 2027-01-08, at 8851600
A second review of the same code, so its bugs and questions are numbered on from the first one's.

Tried on live processes, with glibc 2.36: C++'s unique symbols; libraries with no code; a preload that
fails; logs after a `chdir`, a changed link or a `dlclose`; ten compiler and linker options; paths with
spaces, newlines and bytes that aren't UTF-8; odd arguments and a full output device; and a stopped process.
Java, Perl, Mesa, LLVM 14 with 15, and 398 system libraries at once were all read in full, the last in under a
second. 6,000 damaged libraries gave no panic, and 500 runs beside threads that kept loading and unloading
all gave exit code 1, as they should. 3,000 needed libraries took 1 s, and 30,000 mapped data files 6 s.
2,000 libraries with a search folder each took 8 s, or 20 s once they were deleted. Containers, overlays,
btrfs, 32-bit processes and other users' processes weren't tried.

### Bug 3: a group is BOUND APART though the log shows one copy bound to the other's C++ static
**Input.** Build this with `g++ -O2 -shared -fPIC -DN=1` as libcodec.so.1, with the version script
`V1 { global: f; _Z*; };`, and with 2 for each 1 as libcodec.so.2. So only `g` has no tag.

    inline int &version() { static int v = N; return v; }
    extern "C" int f() { return version(); }
    extern "C" int g() { return N; }

driver.so needs libcodec.so.2, and calls `f` and `g`. viewer needs libcodec.so.1, and opens the driver with
`RTLD_NOW | RTLD_DEEPBIND`, which is README.md's fix. Run it under `LD_DEBUG=bindings LD_DEBUG_OUTPUT=run
LD_BIND_NOW=1`, and then `twocopies --bindings run.PID PID`.

**Right answer.** A likely clash, with exit code 1. The driver's call of `f` returns 1, which is the other
copy's value. g++ makes such a static a unique symbol, and the loader shares those by name, whatever their
tags. The log says so, in this line, whose paths are shortened:

    binding file libcodec.so.2 [0] to libcodec.so.1 [0]: normal symbol `_ZZ7versionvE1v' [V2]

Rule 11 says that no clash is cleared while any of its bindings is crossed, and README.md's table says that
BOUND APART means that every binding landed in its asker's own copy. The finer rule that a tagged binding only
counts if its name collides allows this report, so the two rules disagree.

**What it did.** BOUND APART, with only `driver.so => [2] (1): g`, and exit code 0. With no log it's HIGH.

### Bug 4: `--accept` hides a crossed binding once the log's path for the wrong copy is out of date
**Input.** r1/libcodec.so.1 and drv/libcodec.so.2 each export just `f`. viewer needs the first, and opens
drv/driver.so by its full path. The driver needs the second, and both call `f`. Start viewer with
`LD_LIBRARY_PATH=r1`, the log and `LD_BIND_NOW=1`, and have it call `chdir("/")`, as a daemon does. Run this
before and after the `chdir`:

    twocopies --accept libcodec.so.1,libcodec.so.2 --bindings run.PID PID

**Right answer.** Exit code 1 both times, by rule 11. The driver's `f` is bound to libcodec.so.1 throughout,
and the log hasn't changed. README.md says that a path that leads nowhere is shown as the log spells it.

**What it did.** CROSSED before. Afterwards it says `found 0 likely clashes (1 accepted).`, with exit code 0,
and the binding isn't shown. Without `--accept` it's HIGH, with `driver.so => r1/libcodec.so.1 (1): f`. The
same happens with no `chdir`, if the library was found through a link `current`, which a new release then
points at another folder.

### Bug 5: a library with no code vanishes from the report when it's overwritten
**Input.** Build `const int table[] = {1};` with `cc -shared -fPIC -nostdlib` as libtable.so.1, and with 2 as
libtable.so.2. driver.so needs the second, and reads `table`. A program opens libtable.so.1 with `RTLD_GLOBAL`,
and then the driver. All of the files are older than the process. It's HIGH, or CROSSED with a log. A second
later, run `cp new.so libtable.so.2`, where new.so may be an exact copy of it.

**Right answer.** libtable.so.2 is LEFT OUT, with exit code 3, by rules 3 and 8. README.md says that a file
that's older than the process is left out after any change. That's what happens after `rm` or
`dd conv=notrunc`, or after the same `cp` if the library was built without `-nostdlib`.

**What it did.** `Compared 5 of 5 loaded files, and found 0 likely clashes.`, with exit code 0, with or without
the log. Before, it was 6 of 6. The file is still in the process's map, but the report doesn't mention it.

### Bug 6: a preload that failed is shown as a sure step of a chain
**Input.** The files of bug 4, with no log. Start viewer with `LD_PRELOAD=libcodec.so.2`, as someone might to
work around the clash. Only the driver's own search path has that file, so the loader prints `cannot be
preloaded ... ignored`, and the file comes in later, for the driver.

**Right answer.** The chain is from driver.so, which `needs libcodec.so.2`, or at least the preload is marked as
a guess (rule 4). README.md's cases of a wrong unmarked step don't include this one.

**What it did.** `from viewer (the program)`, then `preloads libcodec.so.2 => this file`, with no mark. That's
the same chain as when the preload works, though `f` returns 1 in one process and 2 in the other. The rank and
the exit code are right.

### Two more inputs for bug 2, with no `dlsym` of the name and no `dlmopen`
Each has bug 2's two libraries, and no `LD_BIND_NOW`. Each gives BOUND APART and exit code 0 after the last
`dlopen`, and `draw` then returns 1, from the wrong copy. viewer needs neither library.
- The driver also has `f` in a table, as in `int (*ops[])(void) = {f};`. viewer opens the driver lazily, and then
  libcodec.so.1 with `RTLD_GLOBAL`. The log has the table's binding, and the call's is yet to be made.
- viewer opens the driver with `RTLD_NOW` and closes it. Then it opens libcodec.so.1 with `RTLD_GLOBAL`, and the
  driver again, lazily. README.md does say that lines from before a `dlclose` count.

### For the owner to decide
Each of these follows README.md and NOTES.md, but could hurt a user.

6. **Different tags don't keep C++'s unique symbols apart.** Take bug 3's libraries without `g`, so that every
   name is tagged. The driver's `f` still returns the other copy's value, and doesn't with `-fno-gnu-unique`. The
   group is KEPT APART, with exit code 0, even with the log. SPEC.md and rule 2 ask for that, and README.md only
   warns of calls with no tag. Should a unique symbol be an exception, or at least be marked?
7. **A changed link can turn CROSSED into BOUND APART.** A program opens libcodec.so, a link to libcodec.so.1,
   with `RTLD_GLOBAL`, and then a driver that needs libcodec.so.2. It's CROSSED. After `ln -sfn libcodec.so.2
   libcodec.so`, the same log gives `driver.so => [2]`, no mark of a guess, and exit code 0, even with
   `LD_BIND_NOW=1`. Should a path through a link that's newer than the process clear anything?
8. **Two kinds of rewrite get a file's new symbols used,** which SPEC.md says never happens. A library that's
   newer than the process is left out after `dd conv=notrunc`, but once `cat` has read it, it's compared again,
   as UNSURE, with exit code 3. And on tmpfs, renaming an export through a shared mapping turns MEDIUM into exit
   code 0, with no warning. On ext4 that one was noticed.
9. **A hard link hides a clash.** After `ln libcodec.so.2 backup`, as some backup tools and package managers do,
   a HIGH group is gone for the life of the process. The file is LEFT OUT, and the exit code goes from 1 to 3, so
   a check that only fails on 1 passes.
