# Notes

## Open questions
There are none.

## Rules that must always hold
1. Every function appears in the new image exactly once, with its name and its instructions.
2. Every reference still reaches the same target: calls, branches, addresses in the code, pointers
   in the data, and the entry point.
3. Page counts are exact for the supplied traces, including functions that straddle pages.
4. The original order is kept unless the weighted total goes down.
5. An input that breaks its format is refused with a message, and nothing is written. That includes
   an image that's larger than the machine's addresses or refers into its symbols, and a trace file
   that has no traces or doesn't end with LF. Any refusal leaves `--out` as it was, and a failed
   save never loses the file that it names.
6. No comment hides a trace, unless files were joined without an LF between them.
7. No command mixes two differing readings of a file. So what `order` saves is the relinking, or the
   copy, of the very bytes that it checked and counted, however the image was written to.
8. The saved image begins with the function that `--first` names, or else the original was kept and
   there's a warning. A name that the image lacks is refused, even if it would have been kept.
9. `order` and `pages` accept, with NEW, whatever `carry` writes. It has the same traces, names and
   weights. A kept function is in a trace exactly when it was before, and a trace only ever gains
   added functions.
10. `carry` never matches two functions to one, and the order of either image's functions never
    changes a match or the report.
11. `carry` refuses traces if more than `--max-gone` percent of the functions that they list are
    gone.
12. `sample` destroys nothing without `--force`.
13. A hundred thousand functions take seconds. So does carrying 1,000 traces between two such images,
    even if every function is renamed or all have one shape.

## Other rules

### Saving
- `--out` may not be one of the inputs, or the file or pipe that the report is printed to.
- `--out` may be a device such as /dev/null or a terminal, by its name or as `/dev/fd/N`, even if
  the report is printed there too.
- The only pipe that `--out` takes is the one that standard error goes to, named as `/dev/stderr` or
  `/dev/fd/N`. Even that is refused if `--first`'s warning is due, since the warning would become
  part of the image. Any other pipe is refused, whether it's a named pipe, `/dev/fd/3` or a shell's
  `>(…)`. All these refusals exit with 2.
- An ordinary file that `--out` reaches through /dev is refused even if it's empty, and as
  `/dev/fd/N/NAME` too. That's found when it's time to save, so anything that's wrong with the
  inputs is reported first.
- `--out` is saved first, then any warning is printed, and then the report.
- `sample` saves each of its two files whole, one after the other. If they're the same file it fails,
  even with `--force`, and leaves that as it was, unless it's new. That's reported before a need for
  `--force`, and IMAGE before TRACES. If TRACES only appears during the run, IMAGE is still written.

### Reading
- An input of 64 KB or more counts as changed even if its times only move for its names or
  permissions. If `carry`'s two images are one ordinary file, of any size, it has to read the same
  both times.
- Up to 2^48 bytes, a file that doesn't begin with `WREN` is reported as no image, even if it's
  larger than 4 GiB.
- In a trace, the order of the functions doesn't matter, and nor does naming one twice. Traces may
  share a name. Blank lines are ignored, and so is a byte-order mark at the start of the file.
- A damaged image is reported first, then the first mistake on a line, even the last line, then a
  lack of traces, then a missing last LF, and then an unknown name for `--first`.
- `carry` reports a damaged OLD, then a damaged NEW, then what's wrong with TRACES, then "too
  different". A file that can't be read is reported in its turn, and an image that changed before
  "too different".

### Ordering
- `--first` takes the next argument as the name, even if it begins with a dash, and drops no space
  around it.
- Functions that no weighted trace uses keep their order among themselves, apart from `--first`'s.
- The report's percentage is rounded down.
