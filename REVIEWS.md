# Reviews

## 2027-01-07, at 75ccbab

One minor bug. No wrong image, count or carried trace came from inputs that held still.

### Bug: a failed save to `--out /dev/fd/N` loses the old file and leaves part of the new one

In bash, with a limit on file size to make the write fail:

    fnorder sample app.img app.traces --functions 2000 --launches 3
    fnorder order app.img app.traces --out fast.img
    (ulimit -f 100; fnorder order app.img app.traces --out /dev/fd/3 3<>fast.img)

**Right:** fast.img keeps its 635,087 bytes, since NOTES.md says that `--out` is "replaced whole or
not at all". It does with `--out fast.img`, and `--out /proc/self/fd/3` is refused.

**Seen:** exit code 2, and fast.img is cut to 102,400 bytes. `list` says "the image is cut short".
A kill during the save also leaves part of an image, and `carry` leaves part of a trace file. It's
minor because few users name an ordinary file in this way, and the command does fail.

### For the owner to decide

Each of these was seen, and could hurt a user. The likeliest come first.

1. **`--first` often does nothing, and exits with 0** (the first question in NOTES.md). Take `main`
   (8 bytes), `cold` (8,192) and `crash` (8), and one trace of `main`. `--first crash` leaves
   `crash` at 8,224, though putting it first would cost no page. On samples that were already
   ordered by the same traces, the function stayed where it was in 12 of 20. The report doesn't
   mention it. Should a tie be reordered, or the command warn or fail?
2. **A trace file that's cut short can pass, even in the middle of a line.** README.md warns only of
   cuts between lines. `trace home 70` cut to `trace home 7` is accepted. So is `load_config` cut to
   `load`, if the image has both, and the wrong function is counted. Should the last line need an
   LF?
3. **A comment can hide a trace in joined files,** as README.md warns, though rule 7 of NOTES.md
   says that none does. If one file ends with `# end` and no LF, and the next begins with `trace b
   99`, then b vanishes and its functions join the trace before it, with exit code 0.
4. **`sample` overwrites a real image and its traces without asking,** and takes the same two
   arguments as `pages`. If the traces can't be written, the image has been replaced all the same.
5. **A write through a memory mapping can go unnoticed,** as README.md says. When the image was
   changed in that way after it was checked, `order` exited with 0 and saved a damaged image.
6. **`carry` can take an unrelated function for a renamed one,** as README.md warns. A one-call
   `get_price` became `wipe_cache`. The report gives only counts, so a user can't check the guesses.
7. **Some addresses go stale without warning,** as README.md says: an address of code in the
   constants, and a pointer just past a function's end, which follows the next function.
8. **Very large inputs cost more than README.md suggests.** Relinking a function of nearly 4 GiB
   takes 8.4 GB, which its list of what's held in memory leaves out. With 10 million functions,
   `carry` takes 64 s where `order` takes 4.5 s. A 5 GiB pipe is read to its end before it's
   refused.

### What was tried, and held

- About 9,400 random runs each of `order` and `carry`, against a separate linker, page counter and
  `carry`. They had up to 9,000 functions and 300 traces, pages of 4 bytes to 2^30, weights of 0 and
  2^63 - 1, CR LF, and `--first` with names such as `--help`, `trace` and one of 5,000 bytes.
- 4,000 mutated or cut images: no crash, and `list`, `order` and `carry` agreed on which are
  damaged.
- Every Unicode character in a name. Besides spaces and controls, only marks of direction and
  U+10FE80 to U+10FEFF are refused. Odd headers and weights, and line numbers near each 4 MiB of a
  file.
- The same image came out on 1 to 4 cores, without AVX-512, from 8 runs at once to one `--out`, with
  a trace's lines shuffled and doubled, and with traces of weight 0 added.
- Traces built from a known best order came within about a page each of it.
- 100,000 functions with up to a million traces, in chains, stars and dense sets, took under 3 s.
  So did wildly uneven sizes. A 4 GiB image with references from end to end was relinked correctly.
- `--out` as an input by a link, a hard link or `/dev/stdin`, and as a folder, a pipe or a full
  device. An image that was cut, overwritten or replaced during `order` or `carry` was refused.

Running out of memory wasn't tried.

## 2027-01-07, a second review, at b019b71

This one looked where the first didn't. It found one more minor bug, and again no wrong image or
count from inputs that held still. The first review's bug and questions are still open.

### Bug: an input that's overwritten by one long write goes unnoticed, and `order` saves a bad image

Make two valid builds of the same size, and a trace, in Python:

    import struct
    ids = range(100_000)
    for path, order in ("old.img", ids), ("new.img", ids[::-1]):
        open(path, "wb").write(b"WREN" + struct.pack("<5I", 24, 250 * len(ids), 0, 0, len(ids))
            + b"".join(struct.pack("<I", 4 * i) * 249 + bytes(4) for i in order)
            + b"".join(struct.pack("<II", 1000, 6) + b"f%05d" % i for i in order))
    open("t", "w").write("trace a 1\n" + "".join("f%05d\n" % i for i in ids[::200]))

Then, in bash, start `order` just after one has begun to overwrite the other (this was on ext4):

    cp old.img app.img; touch -r old.img app.img
    dd if=new.img of=app.img bs=1G conv=notrunc status=none &
    until [ app.img -nt old.img ]; do :; done
    fnorder order app.img t --out fast.img
    fnorder pages fast.img t

**Right:** exit code 2 and no fast.img. NOTES.md says that if an input of 64 KB or more changes
while it's read, "the command exits with 2 and writes nothing", and README.md excepts only a write
through a memory mapping. With `bs=1M` that's what happens, in 20 runs of 20.

**Seen:** exit code 0 in 20 runs of 20. The report says that the total fell from 618 to 123, but
`pages` counts 621 for the image that was saved. With functions of 900 to 1,100 bytes, and only the
last 999 reversed, 2 runs of 40 exited with 0 and saved a damaged image ("f99800 doesn't end with a
return"). `pages` also accepted a trace file that was overwritten in this way, and printed a report
that fitted neither version, in 3 runs of 60.

It's minor because the write has to be in place, in a single call, and already under way.

### For the owner to decide

Each of these was seen, and could hurt a user. The likeliest come first.

1. **What the crash handler calls still goes to the far end.** Take `main`, `cold` (40,000 bytes),
   `crash`, `log` and `hot`, where `crash` calls `log`, and one trace of `main` and `hot`. `--first
   crash` puts `crash` at 24 and `log` at 40,048. That's what the ticket asks, but the handler then
   needs another page after all. Should README.md warn of it, or the option take several functions?
2. **`carry` can empty the only trace that matters, and exit with 0.** `--max-gone` ignores weights,
   as README.md says. With `home` (weight 99) listing one function that's gone, and `rare` (weight
   0) listing two that are kept, `home` comes out empty. `order` then succeeds with a total of 0.
3. **A rare launch can get much slower** (the last question in NOTES.md). One of weight 1 went from
   5 pages to 68, beside eight of weight 100. Its row shows that, but the last line says only that
   the total fell by 43.9%. Should there be a warning, or a limit?
4. **Commenting out a `trace` line gives its functions to the trace before it.** After `trace a 1`,
   `main`, `# trace b 99` and `b`, trace a counts `b`'s page too, with exit code 0.
5. **"No better one was found" can miss an easy gain,** as README.md allows. Take functions a, b, c
   and d of 2,000, 8, 3,000 and 6,000 bytes, and traces of a and b (weight 10), c and d (1), and b
   and c (100). The total stays at 213, though b, c, a, d gives 123. On 2,823 larger random inputs,
   20 came out more than 10% worse than listing the traces' functions heaviest trace first, and the
   worst was 83% worse.
6. **Joined trace files are refused if a later one has a byte-order mark,** though each passes
   alone. The message is "expected one function, or `trace NAME WEIGHT`", of a line that looks just
   so.
7. **A new `--out` doesn't take the image's permissions.** An image of mode 700 gave one of 644,
   which anyone can read and nobody can run.
8. **`--out /dev/fd/3 3>> all.traces` erases what the file had,** and exits with 0, while `--out
   /dev/stderr 2>> log` adds to it.
9. **A named pipe that's given as two inputs waits for ever,** with no message, as README.md says.
10. **A message quotes a bad line whole.** 50 MB of zeros after a `trace` line gave 200 MB of error.

### What was tried, and held

- Running out of memory, at limits from 4 MB up, and out of open files. `order` and `carry` exited
  with 102 or 2, and left `--out` as it was.
- 320 runs that were sent SIGINT, SIGTERM, SIGHUP, or SIGSTOP and SIGCONT. `--out` was always the
  old file or the whole new one. A hidden part file may stay until the next save.
- Standard output as a socket, a terminal, a deleted file, a pipe that doesn't block, closed and
  full. Traces from slow pipes and deleted files. A socket as `/dev/stdin` is refused with a
  message.
- `--out` through `..`, a linked folder or a dangling link, and with odd names. No input was lost.
- A trace file that was emptied, renamed over or removed in use.
- 4,056 random runs of `order` with up to 70,000 functions and 9,000 traces, many at the sizes where
  the fast version changes its method. None crashed, and the totals, the percentage, `--first` and
  the place of unused functions matched a separate model.
- `list` against a model on 500 images, and `sample` with few functions and extreme seeds.
- Wide characters and terminal escapes in traces' names and in messages.
- With 100,000 functions, names of 300 to 544 bytes that hardly differ, and shapes that differ in
  one word, took under 2 s, and so did carrying a million traces. Ordering 200,000 traces of 100
  took 7 s. Carrying a million traces over a million functions took 14 s.
