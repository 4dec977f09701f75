# fnorder

Orders a program's functions so that its launches touch few pages. Give it an image and lists of
the functions that various launches used. It writes a relinked image, and prints exact page counts.

    stet build -o fnorder
    ./fnorder sample app.img app.traces --launches 8    # makes up an app of 100,000 functions
    ./fnorder order app.img app.traces --out fast.img

```text
trace           weight  before  after
home-1              40    3483    327
search-1            20    3433    316
listing-1           15    4031    416
push-1              10    3654    375
messages-1           7    3896    413
checkout-1           5    4225    452
sell-1               2    4430    505
first_run-1          1    4091    453
weighted total          366333  36004
reordered: the weighted total fell by 90.1%
```

If the weighted total wouldn't go down, the output is a byte-for-byte copy of the input.

    ./fnorder pages fast.img app.traces --page-size 16384    # only counts
    ./fnorder list fast.img | head                           # functions and references, by name

Pages are 4,096 bytes unless `order` or `pages` is given `--page-size`. The exit code is 1 for an
invalid image or trace file, and 2 for a wrong option or a file that can't be read or written.

## Traces

    # A line that begins with # is a comment.
    trace cold-start 70
    main
    load_config

A `trace` line gives a name and a weight, such as how often that launch happens. Each line after it
names a function. A trace touches every page that holds a byte of one of its functions, and the
weighted total is the sum of each trace's weight times its pages. A trace of weight 0 is counted but
doesn't affect the order, so it shows how well the order suits a launch that it wasn't made for.

Lines end at LF. The space around a line is dropped, with any CR in it, so CR LF works too. A CR
that's left inside a line is a mistake, even in a comment, which could otherwise swallow the lines
that end with CR alone. If you join files, end each with LF, or a comment on its last line takes in
the next file's first line.

A file with no `trace` line is refused. One is enough, even if that trace is empty or has weight 0.
Nothing marks the end of the file, so one that's cut between lines after its first `trace` line
can't be told from a whole one, and is accepted. If you pipe traces in, check that the program that
wrote them succeeded.

## The machine and its images

Wren is an invented machine with 32-bit addresses. An image is mapped at address 0, so an address is
also an offset in the file. Every number is 32 bits, with its lowest byte first.

So an image has at most 4 GiB (4,294,967,296 bytes), with its symbols, and a larger one is refused.
If it's an ordinary file, that's done at once and in little memory.

| Part | Contents |
|-|-|
| header, 24 bytes | `WREN`, the entry point, and the counts of instructions, pointers, bytes of constants, and functions |
| code | the functions' instructions, with no gaps |
| pointers | addresses, as in a table of methods |
| constants | any bytes |
| symbols | for each function, in the code's order: its size in bytes, its name's size, and its name |

An instruction is one word. Its operand is that word with the low two bits cleared.

| Low bits | Instruction | Refers to |
|-|-|-|
| 0 | plain, such as arithmetic. The word 0 is `return` | nothing |
| 1 | call | its own address plus the operand, modulo 2^32 |
| 2 | branch | the same |
| 3 | load an address | the operand |

A reference may lead into the middle of any function. Calls, branches and the entry point have to
lead into the code, and every function has to end with `return`. A loaded address or a pointer may
lead to the end of the constants, but not past it into the symbols, since those are reordered too.
Names are unique and UTF-8, have no spaces or control characters, and don't begin with `#`. A
program mustn't keep an address of code in its constants, or work out one function's address from
another's, since no relinker could see that.

## How it orders

Functions that no weighted trace uses go last. The rest are sorted by which traces use them, and cut
into two halves of about the same size. Functions are swapped between the halves while that gathers
traces on one side (src/plain/split.stet). Then each half is divided in the same way, in parallel, until
it lies in one page or no trace tells its functions apart. It's a heuristic, so a better order may
exist. The same input always gives the same output.

There are two versions of the reading, ordering, counting and relinking, and they give the same
answers. The plain one (src/plain and src/relink.stet) is the one to read first, and only the tests
run it. The command runs the fast one, which reads its files in pieces and keeps traces as bits. To
change the ordering, change both.

| Functions | Traces | Lines of traces | Time on 4 cores | Memory |
|-:|-:|-:|-:|-:|
| 100,000 | 200 | 1.1 million | 0.1 s | 42 MB |
| 100,000 | 1,000 | 5.6 million | 0.2 s | 45 MB |
| 500,000 | 1,000 | 31 million | 1.1 s | 103 MB |
| 1,000,000 | 200 | 12 million | 1.1 s | 166 MB |

Those are on a processor with AVX-512. With AVX2 the third, which slow/large_app.sh runs, takes about
a third longer.

An input that's a pipe or a device is held in memory whole, however large it is. A damaged image of
up to 4 GiB may be too, and so are one line of a trace file, an image's symbols, and any image that
`list` prints. If one doesn't fit, the command stops with exit code 102.

A named pipe that's given as two inputs is opened once for each, so the command waits for a second
writer, and never ends if none comes. An unnamed pipe is refused, since it has nothing left.

## What's proved, and what's tested

This is proved of the code that the command runs, from the bytes that it reads to the bytes that it
saves. It holds for every run of `order` or `pages` that succeeds, if neither input changes
meanwhile.
- The new image has every function exactly once, with its name, its size and its plain instructions,
  and with no gap or overlap. The constants are unchanged.
- Every call, branch, loaded address and pointer, and the entry point, reaches the same offset in
  the same function. One that led outside the code still leads to the same address, and none leads
  into the symbols.
- Each launch has the name and the weight that the trace file gives it. Its page count and the
  weighted total are exact for the functions listed there, including those that straddle pages. That
  holds before, for the old image, and after, for the one that's saved.
- If the weighted total doesn't go down, what's saved is the old image, byte for byte. A proposed
  order that lowers it is always used.
- The proposed order has each function exactly once.
- Both inputs are valid, so no comment or other line has a CR inside it. The new image is valid too,
  so it can be read back.

This is proved of every run:
- The command's checker of images and the plain decoder, which `list` uses, call an image damaged
  only if it is, and accept no damaged one, as long as the file doesn't change. No file can crash
  either of them, short of running out of memory. An image of more than 4 GiB counts as damaged.
- `order` and `pages` never succeed with no traces.
- `order` saves only to `--out`, and not until it has accepted both inputs. `pages` writes no file.

The claims are on `reorder_image` and `count_pages` in src/main.stet, `choose` in src/reorder.stet
and `read_from` in src/layout.stet. src/promises.stet has their words, which rest on
src/format.stet, src/trace_format.stet and src/relinking.stet. Those restate the formats above, and
a reader has to judge that they do. It's also proved that `list` decodes and `sample` encodes an
image as the format says, and that the plain version relinks, counts and chooses correctly for an
image in memory.

The proofs stop here, and the rest is only tested:
- **Saving.** They end at the bytes that are handed to the file's writer. That those reach the file,
  whole or not at all, is tested, with kills, power cuts and a failing disk. That `--out` is never
  an input, or where the report goes, is only tested too.
- **Printing.** They end at the numbers. The report, the listing, the messages and the exit codes
  are tested.
- **Finishing.** Only the readers of images are proved not to crash, and nothing is proved to end.
  That a valid trace file is accepted, and that reading, ordering and relinking succeed, is tested.
- **Memory.** That an oversized file is refused without being read into memory is tested.
- **A changing input.** Its size and the time of its last change are checked at run time, after
  it's read. A write that doesn't move that time, as one through a memory mapping may not, can go
  unnoticed.
- **How good and fast the ordering is,** and that it's the plain version's, on generated apps and
  traces.

The tests also compare whole runs with a separate plain linker and page counter (src/model.tests),
and test/large.sh checks a run on 100,000 functions.
