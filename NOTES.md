# Notes

## Open questions
- When a mapped file has been deleted or replaced, root could still read the old one through
  /proc/PID/map_files. Does "its symbols are never used" forbid that too? We take it that it does:
  neither file's symbols are used, and the report lists the file as left out.

## Rules that always hold
1. A file is never its own rival, however many times it's mapped and under however many names.
2. Two exports with different explicit version tags are never called a collision, and any other
   name that two files export always is.
3. If the file on disk isn't the one that's mapped, none of its symbols is used, and I'm told so.
4. Every step of a chain is something that a file really asks for, and a guess is marked as one.
5. A likelier clash is never listed below a less likely one.
6. Looking does no harm: nothing is written, the process isn't stopped, and a damaged library
   doesn't cost me the rest of the report.
