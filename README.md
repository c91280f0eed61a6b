# calibrate

Turns the raw margins of an old linear scorer, written in C, into probabilities. `fit` has the C
code score a labeled sample, pools adjacent blocks that violate order (isotonic regression), and
writes a table of the blocks' endpoints. `apply` calibrates new margins from that table.

## Running it
Build it with `stet release -o out/calibrate`, which needs a C compiler. Keep the folder out/
together, since the C scorer is beside the program.

    $ printf '%s\n' 'bias 0.5' 2 -1 > weights.txt
    $ printf '%s\n' 1,2,1.5 0,0,1.5 0,0.25,0 1,1,2.5 > sample.csv
    $ out/calibrate fit --weights weights.txt --out table.csv sample.csv
    $ cat table.csv
    margin,probability
    -1,0
    0,0.5
    1,0.5
    3,1
    $ printf '%s\n' -7 -0.5 2 9 | out/calibrate apply --table table.csv
    0
    0.25
    0.75
    1

Without `--out`, `fit` prints the table. `apply` reads its margins from a file if you name one. One
pipe or file can't give both the table and the margins, though a terminal can.

The exit code is 1 if a file is bad or can't be read or written, and 2 for a wrong command line, or
for weights in a place that the sandbox refuses, such as /dev/shm.

| File | What it holds |
|-|-|
| Weights | The line `bias NUMBER`, and then one weight on each line. A line that begins with `#` is skipped. |
| Sample | On each line, a label of 0 or 1 and then the features, with commas between them. It has no header. |
| Table | The line `margin,probability`, and then the lowest and the highest margin of each block. |
| Margins | One number on each line. |

Each of them may begin with one UTF-8 byte-order mark, as some Windows editors write. The weights
must be an ordinary file, and the name that you give for it has to be UTF-8. The other inputs may
be pipes.

A table's last endpoint has to end in a line feed (LF or CR LF), even if you wrote it by hand.
Otherwise `apply` refuses the table, since it may have been cut short. **A cut that falls just after
a line feed isn't noticed,** because what's left can't be told from a shorter table. Nor is one in
the spaces that begin a line, since blank lines are skipped. The other files need no final line break.

The scorer is in legacy/. It runs in a sandbox, where the weights are the only file of yours that
it can read. A sample of 3 million rows of 20 features takes about 10 seconds and 60 MB.

## What's proved
**Calibrating**
- A table's margins rise and its probabilities never fall, whether it was fitted or read from a file.
- Every finite margin gets an answer, without a panic, and that's from 0 to 1.
- Of any two margins, the higher never gets the lower probability, even by a rounding error.
- A margin at or beyond either end of the table gets that end's value.
- A margin at an endpoint gets its value, and one between two endpoints stays between their values.
- Between two endpoints, the answer is on the straight line to within about 1e-14, if they're
  within ±1e12 and at least 1e-12 apart. More extreme endpoints are only tested.

**Fitting**
- Once it's scored, any sample of one example or more gets a table, unless memory runs out. Every
  probability in it is from 0 to 1.
- Every example lies in a block of the table. A block's probability is the share of positives among
  all the examples whose margins lie in it. The table has that value at both of the block's ends,
  which are margins from the sample, and it has no other rows.
- Of the sample's examples that the table gives some probability, just that share are positive.
- Two blocks are only pooled if the lower one's probability is at least the upper one's, and no two
  blocks of the table have the same probability.
- No block could be cut, between two margins, into parts whose exact shares rise. This is proved for
  up to 30 million examples. In a far larger sample, shares that round to one float count as a tie.

**Reading a table**
- A file only gives a table if there's nothing but blank space after its last line feed, as long as
  it doesn't change while it's read. That a whole table is accepted is only tested.

**The commands.** These proofs start at the parsed lines, so they rely on the reading being right.
- C isn't asked to load the weights until the system has said that they're an ordinary file with a
  UTF-8 name, or else a folder or missing, which C refuses.
- A row whose length isn't the count that the C scorer gave for its weights never reaches C.
- Each row that's parsed from the sample reaches the fit, with its label and the margin that C gave
  for its features. No table is saved or printed until all of them have been fitted.
- No table or answer is saved or printed until the system has said that it isn't going into one of
  the run's inputs. A terminal, a socket or a device like /dev/null may be both input and output.
- `apply` doesn't open its margins until the system has said that they aren't the table's own pipe
  or file. A terminal or a device like /dev/null may be both.
- `fit` saves at most once, to `--out`, and nothing else in the Stet code saves a file. Without
  `--out`, it prints just the text that was made from the fitted table. That this text is right, and
  that `--out` gets the same, is only tested.
- `apply` prints no answer until it has read all its input. If it succeeds, it has printed just one
  line for each margin that it parsed, in order, with that margin's probability.

## What's checked as it runs
- Every margin is finite as it arrives from C. The scorer reports an overflow itself, and that row
  is refused. If it did return a margin that isn't finite, the program would stop with a panic.
- A table that's read from a file is refused if it's out of order, or a probability in it isn't from
  0 to 1.

## What's only tested
- All of the C code. Its margins are compared, to the last bit, with a plain sum in Stet, and a sum
  that overflows on the way is refused.
- Reading and writing the files, including that a table reads back exactly.
- That the fit is the best monotone one, by comparing it with a formula that does no pooling.
- That a save which fails or is killed leaves the old table or the new one, whole.
- That the system knows an input by its other names, such as a link or redirected standard output.
