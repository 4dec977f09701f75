# Reviews

## 2027-01-07, at 75ccbab

One minor bug. No wrong image, count or carried trace came from inputs that held still.

### Bug: a failed save to `--out /dev/fd/N` loses the old file and leaves part of the new one

In bash, with a limit on file size to make the write fail:

    fnorder sample app.img app.traces --functions 2000 --launches 3
    fnorder order app.img app.traces --out fast.img
    (ulimit -f 100; fnorder order app.img app.traces --out /dev/fd/3 3<>fast.img)

**Right:** fast.img keeps its 635,087 bytes, since NOTES.md says that `--out` is "replaced whole or
not at all". It does with `--out fast.img`, and `--out /proc/self/fd/3` is refused.

**Seen:** exit code 2, and fast.img is cut to 102,400 bytes. `list` says "the image is cut short".
A kill during the save also leaves part of an image, and `carry` leaves part of a trace file. It's
minor because few users name an ordinary file in this way, and the command does fail.

### For the owner to decide

Each of these was seen, and could hurt a user. The likeliest come first.

1. **`--first` often does nothing, and exits with 0** (the first question in NOTES.md). Take `main`
   (8 bytes), `cold` (8,192) and `crash` (8), and one trace of `main`. `--first crash` leaves
   `crash` at 8,224, though putting it first would cost no page. On samples that were already
   ordered by the same traces, the function stayed where it was in 12 of 20. The report doesn't
   mention it. Should a tie be reordered, or the command warn or fail?
2. **A trace file that's cut short can pass, even in the middle of a line.** README.md warns only of
   cuts between lines. `trace home 70` cut to `trace home 7` is accepted. So is `load_config` cut to
   `load`, if the image has both, and the wrong function is counted. Should the last line need an
   LF?
3. **A comment can hide a trace in joined files,** as README.md warns, though rule 7 of NOTES.md
   says that none does. If one file ends with `# end` and no LF, and the next begins with `trace b
   99`, then b vanishes and its functions join the trace before it, with exit code 0.
4. **`sample` overwrites a real image and its traces without asking,** and takes the same two
   arguments as `pages`. If the traces can't be written, the image has been replaced all the same.
5. **A write through a memory mapping can go unnoticed,** as README.md says. When the image was
   changed in that way after it was checked, `order` exited with 0 and saved a damaged image.
6. **`carry` can take an unrelated function for a renamed one,** as README.md warns. A one-call
   `get_price` became `wipe_cache`. The report gives only counts, so a user can't check the guesses.
7. **Some addresses go stale without warning,** as README.md says: an address of code in the
   constants, and a pointer just past a function's end, which follows the next function.
8. **Very large inputs cost more than README.md suggests.** Relinking a function of nearly 4 GiB
   takes 8.4 GB, which its list of what's held in memory leaves out. With 10 million functions,
   `carry` takes 64 s where `order` takes 4.5 s. A 5 GiB pipe is read to its end before it's
   refused.

### What was tried, and held

- About 9,400 random runs each of `order` and `carry`, against a separate linker, page counter and
  `carry`. They had up to 9,000 functions and 300 traces, pages of 4 bytes to 2^30, weights of 0 and
  2^63 - 1, CR LF, and `--first` with names such as `--help`, `trace` and one of 5,000 bytes.
- 4,000 mutated or cut images: no crash, and `list`, `order` and `carry` agreed on which are
  damaged.
- Every Unicode character in a name. Besides spaces and controls, only marks of direction and
  U+10FE80 to U+10FEFF are refused. Odd headers and weights, and line numbers near each 4 MiB of a
  file.
- The same image came out on 1 to 4 cores, without AVX-512, from 8 runs at once to one `--out`, with
  a trace's lines shuffled and doubled, and with traces of weight 0 added.
- Traces built from a known best order came within about a page each of it.
- 100,000 functions with up to a million traces, in chains, stars and dense sets, took under 3 s.
  So did wildly uneven sizes. A 4 GiB image with references from end to end was relinked correctly.
- `--out` as an input by a link, a hard link or `/dev/stdin`, and as a folder, a pipe or a full
  device. An image that was cut, overwritten or replaced during `order` or `carry` was refused.

Running out of memory wasn't tried.
