# Reviews

## 2027-01-08, at 0c986c4
Tried on live processes, with glibc 2.36 on ext4: `--accept` with odd lists and with a third copy that's
renamed, tagged or deleted; logs with lazy and deep binding, `dlsym`, `dlmopen` and copied variables; a log
from a pipe; libraries rewritten before a fork; gold's output; python and gdb; and 300 libraries with long
search paths. 1,000 plug-ins with 400 shared names took at most 4 s, even with a tag each or with random
subsets of the names. Containers, overlays, btrfs and other users' processes weren't tried.

### Bug 1: a forked process gets the all-clear from a library that was overwritten before the fork
**Input.** libcodec.so.1 and libcodec.so.2 both export `f` and `g`, and `g` calls `f`. new.so has the soname
libcodec.so.2, and exports only `other`. viewer needs libcodec.so.1, and does what a server with workers does:

    dlopen("./libcodec.so.2", RTLD_NOW); sleep(2); fork(); sleep(2); _exit(0);

At first it's HIGH, with exit code 1. During the first sleep, run `cp new.so libcodec.so.2`. After the fork,
examine the parent and the child, which have the same files loaded.

**Right answer.** For both, libcodec.so.2 is LEFT OUT, and the exit code is 3. SPEC.md says that a file's
symbols are never evidence if it's no longer the one mapped, and so do NOTES.md's rules 3 and 8. README.md's
limits on noticing a rewrite didn't include this one.

**What it did.** The parent's report is right. The child's uses new.so's symbols, and says `Compared 5 of 5
loaded files, and found 0 likely clashes.`, with no LEFT OUT or UNSURE, and exit code 0. It's the same after
`dd conv=notrunc`. After `: > libcodec.so.2`, the library vanishes from the child's report, which says
`Compared 4 of 4`, with exit code 0.

### Bug 2: a `dlsym` clears a clash whose real binding isn't in the log, and will be crossed
**Input.** libcodec.so.1 and libcodec.so.2 each export `f`, which returns 1 and 2. driver.so needs
libcodec.so.2, and its `draw` returns `f()`. viewer needs libcodec.so.1, and runs this under
`LD_DEBUG=bindings LD_DEBUG_OUTPUT=run`, without `LD_BIND_NOW`:

    void *driver = dlopen("./driver.so", RTLD_LAZY);
    dlsym(driver, "f");  // Only asks whether there's an f.
    int (*draw)(void) = dlsym(driver, "draw");
    sleep(1); printf("%d\n", draw());

During the sleep, run `twocopies --bindings run.PID PID`.

**Right answer.** HIGH, with exit code 1, as it is without the `dlsym` of `f`, when the line is `driver.so
not in the log (1): f`. The driver's own lookup hasn't been bound, and rule 11 says that no clash is cleared
while a binding is missing. README.md only warns that a later `dlopen` or `dlsym` can cross such a group.

**What it did.** BOUND APART, with `driver.so => [2] (1): f`, and exit code 0. `draw` then returns 1, from
the wrong copy, and a second run says CROSSED, though nothing more was opened or passed to `dlsym`. With
`LD_BIND_NOW=1` it's CROSSED from the start.

Two more inputs give the same false BOUND APART. In one, viewer opens libcodec.so.2 itself, and has `dlsym`
find `f` and `g` in it, where `g` calls `f`. In the other, there's no `dlsym`: the driver is opened lazily, and
then again with `dlmopen` and `RTLD_NOW`.

### For the owner to decide
Each of these follows README.md and NOTES.md, but could hurt a user.
1. **A call that reaches the wrong copy by way of the program isn't crossed, and can be accepted.** Both
   copies export `int level`, and viewer and the driver both read it. The driver gets [1]'s value, through
   viewer's copy of the variable. The line is `driver.so => viewer`, the group is HIGH, and with `--accept`
   and the log the exit code is 0. If viewer doesn't use `level`, the driver gets the same wrong variable,
   but that's CROSSED and can't be accepted. A function whose address a non-PIE program takes gives the same
   line and exit code, if the driver was built with `-fno-plt`. Should these count as crossed?
2. **With a log, a deliberate override can't be accepted.** This is NOTES.md's first open question, and it
   departs from the ticket. Debian's gdb has three such MEDIUM groups. A list that accepts two of them with no
   log accepts none with one, so a nightly check with `--bindings` always exits with 1.
3. **A small, renamed third copy doesn't bring an accepted clash back, if it has the same tag.** With
   libcodec.so.1 and libcodec.so.2 accepted, a plug-in brings libcodec-0a1b2c3d.so.1. All three export just
   `f` and `g`, tagged V1. The log shows that the plug-in's calls land in libcodec.so.1. The third copy isn't a
   rival, so it's only in a LOW group, and the exit code stays 0. README.md says that a further copy brings
   the clash back. With no tags it does.
4. **KEPT APART can hide a crossed call.** With all of [1] tagged V1 and all of [2] tagged V2, an untagged
   driver's calls land in [1], as the log shows. The exit code is 0, and the names aren't even marked as
   looked up. The ticket settled the rank, but the mark would at least be a hint.
5. **Two files with one name can never be accepted.** Python modules a/_utils.so and b/_utils.so share only
   `PyInit__utils`. They're MEDIUM rivals, so that process always exits with 1.
