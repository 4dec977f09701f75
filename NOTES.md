# Notes

## Open questions
SPEC.md is a brief, so these were decided here. The owner may want to decide otherwise.

- **What if `--first` needs its warning, and `--out` is the pipe that standard error goes to?** The
  warning would become part of the image and damage it. So just that case is refused, with exit code
  2, though a pipe is otherwise written to and a kept original otherwise exits with 0.
- **What is the machine?** None was supplied, so README.md invents one, with its image and a text
  format for traces.
- **What is the weighted total?** Each trace has a whole-number weight, such as how often that launch
  happens. The total is the sum of each trace's weight times the pages that it touches.
- **Which pages does a trace touch?** Every page that holds a byte of a function that it lists. Data
  isn't counted, since traces list only functions.
- **What if a trace names a function that the image lacks?** It's refused, since a count that
  skipped it wouldn't be exact for the supplied trace.
- **May one launch get slower?** Yes, if the weighted total goes down. The report shows each launch.

## Rules that must always hold
1. Every function appears in the new image exactly once, with its name and its instructions.
2. Every reference still reaches the same target: calls, branches, addresses in the code, pointers
   in the data, and the entry point.
3. Page counts are exact for the supplied traces, including functions that straddle pages.
4. The original order is kept unless the weighted total goes down.
5. A damaged image or trace file is refused with a message, and nothing is written. A refusal leaves
   `--out` as it was.
6. A hundred thousand functions take seconds. So does carrying 1,000 traces between two such images,
   even if every function is renamed or all have one shape.
7. `order`, `pages` and `carry` never succeed with no traces, or with a trace file that doesn't end
   with LF. No comment hides a trace, unless files were joined without an LF between them.
8. An image that's larger than the machine's addresses is refused with a message.
9. An image that refers into its symbols is refused, since the machine loads them and they move.
10. `order` and `pages` accept, with NEW, whatever `carry` writes. It has the same traces, names and
    weights, and a kept function is in a trace exactly when it was before.
11. `carry` never matches two functions to one, and the order of either image's functions never
    changes a match or the report.
12. A trace only ever gains added functions.
13. `carry` refuses traces if more than `--max-gone` percent of the functions that they list are gone.
14. The saved image begins with the function that `--first` names, or else the original was kept and
    there's a warning. A name that the image lacks is refused, even if it would have been kept.
15. When `order` succeeds, it has saved the relinking, or the copy, of the very bytes that it checked
    and counted, however the image was written to. No command mixes two differing readings of a file.
16. `sample` destroys nothing without `--force`.
17. A refusal or a failed save never loses the file that `--out` names.

## Other rules
- `--out` may not be one of the inputs, a named pipe, or the file or pipe that the report is printed
  to. It's replaced whole or not at all, before the report is printed.
- An ordinary file can't be replaced through /dev, as `/dev/fd/N`, `/dev/fd/N/NAME`, `/dev/stdin` or
  `/dev/stderr`, so that `--out` is refused, even if the file is empty. That's found when it's time
  to save, so anything that's wrong with the inputs is reported first.
- `sample` saves its two files whole too, one after the other. If they're the same file it fails,
  even with `--force`, and leaves that as it was, unless it's new. That's reported before a need for
  `--force`, and IMAGE before TRACES. If TRACES only appears during the run, IMAGE is still written.
- An input of 64 KB or more is read in pieces, and more than once. If two readings differ, or the
  file's size or times move, even just for its names or permissions, the command exits with 2 and
  writes nothing. That goes for trace files too, and for `pages` and `list`. If `carry`'s two images
  are one ordinary file, of any size, it has to read the same both times.
- An input of more than 2^48 bytes is refused as too large, with exit code 2. Up to that size, a
  file that doesn't begin with `WREN` is reported as no image, even if it's larger than 4 GiB.
- A page size is a power of two from 4 to 2^30, and a weight is from 0 to 2^63 - 1.
- In a trace, the order of the functions doesn't matter, and nor does naming one twice. Traces may
  be empty or share a name.
- Blank lines, space around a line, CR LF and a byte-order mark are ignored in a trace file. Only its
  first mistake is reported.
- A damaged image is reported first, then a mistake on a line, even the last, then a lack of traces,
  and then a missing last LF. `carry` reports a damaged OLD, then a damaged NEW, then what's wrong
  with TRACES, then "too different". A file that can't be read is reported in its turn, and an image
  that changed before "too different".
- `--first` takes the next argument as the name, even if it begins with a dash, and drops no space
  around it. An unknown name is reported after anything that's wrong with the image or the traces.
- `--first`'s warning is printed after the image is saved, and before the report.
- `sample --launches 0` writes an empty trace file, though the other commands refuse it.
- Functions that no weighted trace uses keep their order among themselves, apart from `--first`'s.
- The report's percentage is rounded down.
