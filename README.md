# fnorder

fnorder makes a program start faster by reordering its functions. A program's file is loaded one
page at a time, so a launch is slow if the functions that it uses are scattered over many pages.

You give fnorder two files. The **image** is the program, for an invented machine called Wren. The
**traces** list the functions that various launches used, and give each launch a weight, such as how
often it happens. fnorder writes a new image in which functions that are used together lie together,
and prints how many pages each launch touches before and after.

## Ordering an app

These commands build the tool, make up an app of 100,000 functions with eight traces, and order it:

    stet build -o fnorder
    ./fnorder sample app.img app.traces --launches 8
    ./fnorder order app.img app.traces --out fast.img

The last one saves fast.img, and prints this report:

```text
trace           weight  before  after
home-1              40    3483    327
search-1            20    3433    316
listing-1           15    4031    416
push-1              10    3654    375
messages-1           7    3896    413
checkout-1           5    4225    452
sell-1               2    4430    505
first_run-1          1    4091    453
weighted total          366333  36004
reordered: the weighted total fell by 90.1%
```

So the launch named home-1 touched 3,483 pages, and now touches 327. The **weighted total** is the
sum of each trace's weight times its pages. If the new order wouldn't lower that total, fast.img is a
byte-for-byte copy of app.img, and the report says so.

Two more commands only look at an image. `pages` counts its pages, and `list` prints its functions
and references by name:

    ./fnorder pages fast.img app.traces --page-size 16384
    ./fnorder list fast.img | head

There's also `carry`, which adapts the traces of an older release to today's build. The
[reference](#reference) describes it, along with the options and the file formats. Read the
[limits](#limits) before you rely on a result.

## What's proved, and what's only tested

The proofs cover the code that the command runs, from the bytes that it reads to the bytes that it
hands over for saving and the numbers that it hands over for printing. They assume that all the
readings of a file agree. The command checks that as it reads, and the check is only tested.

When `order` succeeds, this is proved. What's said of the inputs and counts holds for `pages` too.
- The new image has every function exactly once, with its name, its size and its plain instructions,
  and with no gap or overlap. The constants are unchanged.
- Every call, branch, loaded address and pointer, and the entry point, reaches the same offset in
  the same function. One that led outside the code still leads to the same address, and none leads
  into the symbols.
- Each trace has the name and the weight that its file gives it. Its page count and the weighted
  total are exact for the functions listed there, including those that straddle pages. That holds
  before, for the old image, and after, for the one that's saved.
- The order that the command works out is used if it lowers the weighted total. Otherwise what's
  saved is the old image, byte for byte.
- With `--first NAME`, the image has a function of exactly that name, and a reordered image begins
  with it. A warning is handed over for printing exactly if the saved image doesn't begin with NAME,
  and only after the save.
- Both inputs follow the formats below, so the trace file ends with LF. The new image follows its
  format too, so it can be read back.

When `carry` succeeds, this is proved:
- All three inputs are valid, and what's saved is a valid trace file for the new image. It has the
  same traces in the same order, with their names and weights.
- Each trace has just the functions that the rules below give it. So a kept function is in a trace
  exactly when it was before, and only added functions are gained.
- No two functions are matched to one.
- No more than `--max-gone` percent of the listed functions are gone.

This is proved of every run:
- An image is called damaged exactly when it breaks the format below, as one of more than 4 GiB
  does. No file can crash that check, short of running out of memory.
- `order`, `pages` and `carry` never succeed with no traces.
- `order` and `carry` save only to `--out`, and not until they've accepted their inputs. `pages`
  writes no file.
- `--out` is only written in place after a look at it has found no ordinary file there.

It's also proved that `list` decodes and `sample` encodes an image as the format says, and that the
plain version in src/plain relinks, counts and chooses correctly for an image in memory.

The proofs stop here, and the rest is only tested:
- Nothing proves that a better **order** is ever found. How good and fast the ordering is, that
  unused functions go last, and that the fast and plain versions agree, is tested on generated apps.
- **Saving** is tested with kills, power cuts and a failing disk, to see that the bytes reach the
  file whole or not at all. That `--out` is never an input, or where the report goes, is only tested
  too. So is that `sample` destroys nothing without `--force`.
- **Printing** is tested. That covers the reports, with their "kept the original order" line, the
  listing, the messages, the warning's words and the exit codes. It also covers the counts in
  `carry`'s report, that the order of an image's functions doesn't change them, and the exact layout
  of the file that it writes.
- Nothing is proved to **finish**, and only the readers of images are proved not to crash. That a
  valid trace file is accepted, even one that `carry` wrote, and that reading, ordering, relinking
  and carrying succeed, is tested.
- That an oversized file is refused without being read into **memory** is tested.
- Noticing a **changing input** is tested by overwriting an image before each file operation in
  turn, and through a real memory mapping.
- Reading the **options** is tested. So is that the last `--first` counts, and that an unknown name
  is reported after the inputs' mistakes.

The tests also compare whole runs with a separate plain linker and page counter (src/model.tests),
and with a plain `carry` (src/carry_model.tests). test/large.sh and test/carry.sh check runs on
100,000 functions.

## Where the code and the claims are

Start with src/commands, which has a file for each command. The paths in this table are all in src.

| Job | Where it's done |
|-|-|
| Reading the command line, and choosing the exit code | main.stet |
| Reading the inputs, and saying what's wrong with them | commands/inputs.stet |
| Noticing that an input has changed | input.stet |
| Checking an image | layout.stet, and image_file.stet for the reason that one is refused |
| Reading traces | traces.stet, which looks up names in names.stet |
| Proposing an order | partition.stet, group.stet and split.stet |
| Counting pages, and deciding whether to use the order | pages.stet and reorder.stet |
| Relinking | placement.stet and linker.stet |
| Carrying traces | matching.stet and carry.stet |
| Guarding and saving `--out` | output.stet |

There are two versions of the reading, ordering, counting and relinking, and they give the same
answers. The plain one, in src/plain, is the one to read first, and only the tests run it. The
command runs the fast one, which reads its files in pieces and keeps traces as bits. To change the
ordering, change both.

The main claims are on `reorder_image` in src/commands/order.stet, `count_pages` in
src/commands/pages.stet and `carry_traces` in src/commands/carry.stet. Others are on `choose` in
src/reorder.stet, `read_from` in src/layout.stet, `open` and `load` in src/image_file.stet,
`Matching` in src/matching.stet and `save` in src/output.stet. src/promises.stet has their words,
which rest on src/format.stet, src/trace_format.stet, src/relinking.stet and src/carrying.stet. Those
restate the formats and rules below, and a reader has to judge that they do. The lemmas are in
src/proofs.

A module's tests are beside it, in a .tests file, and src/commands/tool.tests has the helpers for
running whole commands. The scripts in test/ try the built program, and one of them needs Python 3.
Those in slow/ need gigabytes of disk, so they're run by hand. To check a change, run
`stet prove --thorough`, and then `stet test --thorough --scripts`.

## Limits

### The order
- The ordering is a heuristic, so a better order may exist, even if the original was kept.
- Only the weighted total has to go down. A rare launch may get much slower, and only its row in the
  report shows that.
- `--first` doesn't move the functions that NAME calls. If no weighted trace uses them, they still
  go last.

### Traces
- Commenting out a `trace` line gives its functions to the trace before it.
- Nothing marks the end of a trace file, so one that's cut between lines after its first `trace`
  line is accepted. If you pipe traces in, check that the program that wrote them succeeded.
- Files that were joined without an LF between them can't be told from one file, and a comment on
  the last line of one then takes in the first line of the next.
- A byte-order mark in the middle of joined files is refused, though each file passes alone.
- `carry`'s renamed and added functions are guesses. Unrelated functions may share a shape, and a
  launch may never make a call that's in its code. Page counts are exact for the carried traces, but
  those only estimate what the new build's launches will use. Record fresh ones when you can.
- `--max-gone` ignores weights, so it can pass while the heaviest trace is emptied.

### Images
- A program mustn't keep an address of code in its constants, or work out one function's address
  from another's, since no relinker could see that.
- A pointer just past a function's end follows the next function, since that's what it points to.

### Files
- A half-written input that's valid, and reads the same whenever it's read, can't be told from a
  whole one. So let a build finish before you order it.
- A change to a large input is noticed by xxHash checksums, so one that's crafted to match them
  would pass.
- A named pipe that's given as two inputs is opened once for each, so the command waits for a second
  writer, and never ends if none comes. An unnamed pipe is refused, since it has nothing left.
- A new `--out` doesn't take the image's permissions.
- Even without `--force`, `sample` could replace an empty file, or a link's missing target, that
  another program fills just as it's being saved.
- If standard error can't be written, `--first`'s warning is lost.

### Sizes and memory
- An image has at most 4 GiB (4,294,967,296 bytes), with its symbols. A larger ordinary file is
  refused at once, and in little memory.
- Any input of more than 2^48 bytes is refused as too large, with exit code 2.
- A page size is a power of two from 4 to 2^30, and a weight is from 0 to 2^63 - 1.
- An input that's a pipe or a device is held in memory whole, however large it is. A damaged image
  of up to 4 GiB may be too, and so are an image's symbols and any image that `list` prints.
- One huge function is held in memory whole, and so is one line of a trace file. A message quotes a
  bad line whole.
- `carry` holds its old and new traces, the new image's calls, and the code of the functions that
  aren't kept.
- A large file's checksums take 1/128 of its size, and briefly twice that.
- If something doesn't fit in memory, the command stops with exit code 102.

## Reference

### Options, files and exit codes

Pages are 4,096 bytes unless `order` or `pages` is given `--page-size`. The exit code is 1 for an
invalid image or trace file, or builds that are too different, and 2 for a wrong option or a file
that can't be read or written.

`--out` is replaced whole or not at all, which takes the file's own name. An ordinary file that's
named as `/dev/fd/N`, `/dev/stdin` or `/dev/stderr` is refused, with exit code 2. NOTES.md has the
finer rules, such as which pipes and devices `--out` takes.

`sample` writes neither of its files if one is already an ordinary file that isn't empty, even
through a link. It exits with 2, unless `--force` tells it to replace them. With `--launches 0` its
trace file is empty, so the other commands refuse that.

If an input is written to during a run, by any means, the command either answers for the bytes that
it first read, or exits with 2, says that the file changed, and leaves `--out` as it was. To notice
that, it first reads through an ordinary file of 64 KB or more for a 64-bit checksum of each 1 KB,
and every later reading has to match those. The file's size and times have to stay the same too.
Smaller files and pipes are read once.

### Putting one function first

The first page holds the header, so it's always loaded, which suits a crash handler. `--first NAME`
begins the new order with any one function, at address 24, whether or not a trace lists it:

    ./fnorder order app.img app.traces --out fast.img --first feature283.routine6.f99999
    ./fnorder list fast.img | head -n 2

```text
entry feature173.routine22.f0+0
function feature283.routine6.f99999 24 104
```

The rest follow with no gap, grouped as usual. NAME's pages count only for the traces that list it,
and a large function runs on past the first page. The name has to match exactly, and one that the
image lacks exits with 2. If the option is given twice, the last one counts.

**The original is still kept unless the weighted total goes down,** and then NAME stays where it
was. The command succeeds, and the report ends with "kept the original order". Unless NAME was
already first, there's also a warning on standard error:

```text
fnorder: warning: --first: crash stays at address 104, since the original order was kept
```

### Traces

A trace file looks like this:

    # A line that begins with # is a comment.
    trace cold-start 70
    main
    load_config

A `trace` line gives a name and a weight, which is a whole number. Each line after it names a
function, and one that the image lacks is refused. A trace touches every page that holds a byte of
one of its functions, and data isn't counted. A trace of weight 0 is counted but doesn't affect the
order, so it shows how well the order suits a launch that it wasn't made for.

Lines end at LF. The space around a line is dropped, with any CR in it, so CR LF works too. A CR
that's left inside a line is a mistake, even in a comment, which could otherwise swallow the lines
that end with CR alone.

The file has to end with LF, whatever its last line holds, or it's refused as possibly cut short. A
file with no `trace` line is refused too. One is enough, even if that trace is empty or has weight 0.

### From last release's traces to an ordered build

Traces come from the release that people are running, and `order` refuses them if they name a
function that today's build lacks. So carry them over first:

    ./fnorder carry release.img today.img release.traces --out today.traces
    ./fnorder order today.img today.traces --out fast.img

```text
trace  weight  kept  renamed  gone  added
home       70     2        1     1      1
idle        0     0        0     0      0
functions: 3 kept, 1 renamed, 1 gone, 4 added
```

That's the kind of report that `carry` prints. A row counts each of a trace's functions once, and
the last line counts over the whole images.

- A function whose name is in both images is **kept**, whatever its instructions.
- Two functions have the same shape if they're the same size and, at each offset, have the same
  plain instruction or the same kind of reference, wherever that leads. Among the functions that
  aren't kept, if exactly one in each image has some shape, that function was **renamed**.
- The rest of the old image's are **gone**, and the rest of the new one's are **added**.

A trace keeps its kept functions, has its renamed ones under their new names, and loses those that
are gone. Then it gains each added function that one of its functions calls or branches into. That
step is done `--depth N` times, from 0 to 1000 and 1 by default, each time from the functions that
the trace had when the step began. Loaded addresses and pointers don't count.

The new file has every trace in its old order, with its name and weight, and then each of its
functions once, in the new image's order. Comments and blank lines are dropped.

So that the wrong app's traces don't pass, `carry` refuses them as "too different" if more than
`--max-gone PERCENT` of the functions that they list are gone. That's from 0 to 100, and 50 by
default. Each function counts once, at any weight, and traces that list nothing pass. The inputs and
`--out` have the same rules as for `order`, and the two images may be the same ordinary file.

### The machine and its images

Wren is an invented machine with 32-bit addresses. An image is mapped at address 0, so an address is
also an offset in the file. Every number is 32 bits, with its lowest byte first. The whole file, with
its symbols, has to fit in those addresses.

| Part | Contents |
|-|-|
| header, 24 bytes | `WREN`, the entry point, and the counts of instructions, pointers, bytes of constants, and functions |
| code | the functions' instructions, with no gaps |
| pointers | addresses, as in a table of methods |
| constants | any bytes |
| symbols | for each function, in the code's order: its size in bytes, its name's size, and its name |

An instruction is one word. Its operand is that word with the low two bits cleared.

| Low bits | Instruction | Refers to |
|-|-|-|
| 0 | plain, such as arithmetic. The word 0 is `return` | nothing |
| 1 | call | its own address plus the operand, modulo 2^32 |
| 2 | branch | the same |
| 3 | load an address | the operand |

A reference may lead into the middle of any function. Calls, branches and the entry point have to
lead into the code, and every function has to end with `return`. A loaded address or a pointer may
lead to the end of the constants, but not past it into the symbols, since those are reordered too.
Names are unique and UTF-8, have no spaces or control characters, and don't begin with `#`.

### How it orders

The function that `--first` names goes first, and takes no part in what follows. Functions that no
weighted trace uses go last. The rest are sorted by which traces use them, and cut into two halves
of about the same size. Functions are swapped between the halves while that gathers traces on one
side (src/plain/split.stet). Then each half is divided in the same way, in parallel, until it lies
in one page or no trace tells its functions apart. The same input always gives the same output.

### Speed

These are the times and the memory that `order` takes on sample apps:

| Functions | Traces | Lines of traces | Time on 4 cores | Memory |
|-:|-:|-:|-:|-:|
| 100,000 | 200 | 1.1 million | 0.1 s | 44 MB |
| 100,000 | 1,000 | 5.6 million | 0.2 s | 45 MB |
| 500,000 | 1,000 | 31 million | 0.9 s | 111 MB |
| 1,000,000 | 200 | 12 million | 0.8 s | 172 MB |

Those are on a processor with AVX-512. With AVX2 the third, which slow/large_app.sh runs, takes about
a third longer.

Carrying 1,000 traces of 5.6 million lines between images of 100,000 functions takes about a second
and 130 MB, even if nearly all are renamed. If each trace gains all 100,000, through 70 calls in
every function, it takes 7 s and 500 MB.
