# calibrate

Turns the raw margins of an old linear scorer, written in C, into probabilities. `fit` has the C
code score a labeled sample, pools adjacent blocks that violate order (isotonic regression), and
writes a table of the blocks' endpoints. `apply` calibrates new margins from that table, and `check`
says how well it matches a fresh labeled sample.

## Running it
Build it with `stet release -o out/calibrate`, which needs a C compiler. Keep the folder out/
together, since the C scorer is beside the program.

    $ printf '%s\n' 'bias 0.5' 2 -1 > weights.txt
    $ printf '%s\n' 1,2,1.5 0,0,1.5 0,0.25,0 1,1,2.5 > sample.csv
    $ out/calibrate fit --weights weights.txt --out table.csv sample.csv
    $ cat table.csv
    margin,probability
    -1,0
    0,0.5
    1,0.5
    3,1
    $ printf '%s\n' -7 -0.5 2 9 | out/calibrate apply --table table.csv
    0
    0.25
    0.75
    1

Without `--out`, `fit` prints the table. `apply` reads its margins from a file if you name one. One
pipe or file can't give both the table and the margins, or the table and the sample, though a
terminal can. /dev/stdin reads a redirected file from its top, even if another command has already
read part of it. A repeated option takes its last value.

The exit code is 1 if a file is bad or can't be read or written, or if no table can keep to
`--floor`. It's 2 for a wrong command line or a failure to start, and 3 for `check`'s alarm. Root
can't start the program from another user's private folder, so keep out/ where everyone may enter.

If standard error goes into one of the run's inputs or the table at `--out`, as by `2>> table.csv`,
the message is left out. The output and the exit code stay the same. A terminal, a socket or a device
like /dev/null still gets it. **A wrong command line, a crash and a failure to start are exempt,**
so their messages go wherever you send standard error. An input isn't protected either if the
program isn't allowed to look up its name.

| File | What it holds |
|-|-|
| Weights | The line `bias NUMBER`, and then one weight on each line. A line that begins with `#` is skipped. |
| Sample | On each line, a label of 0 or 1 and then the features, with commas between them. It has no header. |
| Table | The line `margin,probability`, and then the lowest and the highest margin of each block. |
| Margins | One number on each line. |

Each of them may begin with one UTF-8 byte-order mark, as some Windows editors write. The weights
may be any ordinary file that you can read, but not a pipe. The other inputs may be pipes.

A table's last endpoint has to end in a line feed (LF or CR LF), even if you wrote it by hand.
Otherwise the table is refused, since it may have been cut short. **A cut that falls just after
a line feed isn't noticed,** because what's left can't be told from a shorter table. Nor is one in
the spaces that begin a line, since blank lines are skipped. The other files need no final line break,
so **weights or a sample that were cut short may go unnoticed.**

The scorer is in legacy/. It runs in a sandbox, and is handed the contents of the weights and each
row's features. It can open none of your files, unless you keep them among the system's, such as in
/usr, or in out/calibrate.foreign. out/calibrate.needs lists the system's files that it can read.

A sample of 3 million rows of 20 features takes about 10 seconds and 60 MB to fit, and about as long
and 90 MB to check. Loading the weights takes about twice their file's size in memory.

## A flat table
A table with just one probability tells no margins apart. `fit` still writes it and exits with 0,
and then warns of it on standard error. Any other successful fit prints nothing there. The likely
causes are:
- The scorer is backwards, as when its weights' signs are flipped, or it says nothing of the labels.
- The sample is very small, or its labels or its margins are all the same.
- `--floor` has pooled everything. Even the smallest floor can, if the scorer all but separates the
  labels.

**A nearly flat table gets no warning,** and like a flat one it can pass `--max-error`. So compare
`brier` with `baseline_brier` in `check`'s report. The warning is also left out if it would go into
a file that holds just the printed table, as by `> table.csv 2>&1`, since it would spoil that table.

## Keeping a table away from 0 and 1
A table's lowest block often holds only negatives, and its highest only positives. It then calls
some margins impossible and others certain, and one surprise makes `check`'s `log_loss` `inf`. If
you rely on that loss, or take the logarithm or the odds of a probability, fit with `--floor P`.

    $ out/calibrate fit --weights weights.txt --floor 0.01 sample.csv
    margin,probability
    -1,0.5
    3,0.5
    calibrate: warning: the table is flat, and gives every margin the probability 0.5

P is from 0 to 0.5, and is 0 if it's left out. The lowest block is pooled with the one above it
until its probability is at least P, and then the highest with the one below it until its
probability is at most 1 − P. The blocks between are left alone. Nothing is clipped, so each
probability is still its block's share of positives. A small sample, as here, may end up flat.

Any P above 0 rules out 0 and 1, so choose a small one. A larger one tells fewer of the extreme
margins apart. **If the whole sample's share of positives is below P or above 1 − P,** even a flat
table would be too, so `fit` exits with 1 and writes nothing. If positives are rare, keep P well
below their share.

## Checking a table
`check` scores a labeled sample as `fit` does, and gives each example the probability that `apply`
would. It prints a report, and saves nothing.

    $ printf '%s\n' 1,2,0.5 0,0,0 0,0,2.5 1,1,0.5 1,0,0.5 > fresh.csv
    $ printf '%s\n' 0,0,1 1,0.25,0 1,2,1.5 0,0.75,0 1,0,0.25 >> fresh.csv
    $ out/calibrate check --weights weights.txt --table table.csv --bins 5 fresh.csv
    examples,10
    positives,6
    below_table,1
    above_table,1
    certain_and_wrong,0
    brier,0.168750
    baseline_brier,0.240000
    log_loss,0.473425
    calibration_error,0.175000

    lowest,highest,examples,positives,predicted,observed
    0.000000,0.250000,2,0,0.125000,0.000000
    0.500000,0.500000,4,3,0.500000,0.750000
    0.750000,0.750000,2,1,0.750000,0.500000
    1.000000,1.000000,2,2,1.000000,1.000000

**A table always looks calibrated on the sample that it was fitted to.** Its `calibration_error`
there is `0.000000`, however poor it is. So check it on examples that `fit` hasn't seen.

| Line | How to read it |
|-|-|
| `examples`, `positives` | How many the sample has. |
| `below_table`, `above_table` | Margins strictly beyond the table's ends. They get the nearest end's value, and count in everything else. If there are many, the margins have moved since the fit. |
| `certain_and_wrong` | Positives that got exactly 0, and negatives that got exactly 1. |
| `brier` | The mean of (probability − label)². Lower is better. |
| `baseline_brier` | The same, had every example been given this sample's share of positives. A useful table's `brier` is below it. |
| `log_loss` | The mean of −ln of the probability that was given to the true label. Lower is better. Nothing is clipped, so it's `inf` just when `certain_and_wrong` isn't 0. |
| `calibration_error` | The mean, over the examples, of the distance between `predicted` and `observed` in their bin. Lower is better. |

Each line after the header is a bin, with its lowest and highest probability, its counts, its mean
probability (`predicted`) and its share of positives (`observed`). In a good table those two are
close. Above, the examples that got 0.5 were positive 75% of the time, but there were only four.
Small bins differ by chance, so more bins tend to give a larger error. Errors within a bin cancel, so
a few large bins can hide a poor table.

The bins aim at equal counts. `--bins N` is from 1 to 1000, and 10 if it's left out. Among n
examples, one that has r others with a strictly lower probability goes into bin r × N / n, rounded
down. So equal probabilities share a bin, and there may be fewer than N, since empty ones aren't shown.

For a nightly job, add `--max-error E`, with E from 0 to 1. If `calibration_error`, as printed, is
above E, `check` prints the whole report, says so on standard error and exits with 3. Otherwise a
report exits with 0, however poor the table is.

## What's proved
**Calibrating**
- A table's margins rise and its probabilities never fall, whether it was fitted or read from a file.
- Every finite margin gets an answer, without a panic, and that's from 0 to 1.
- Of any two margins, the higher never gets the lower probability, even by a rounding error.
- A margin at or beyond either end of the table gets that end's value.
- A margin at an endpoint gets its value, and one between two endpoints stays between their values.
- Between two endpoints, the answer is on the straight line to within about 1e-14, if they're
  within ±1e12 and at least 1e-12 apart. More extreme endpoints are only tested.

**Fitting**
- A scored sample of one example or more is refused if its share of positives or of negatives is
  below the floor, which never happens with a floor of 0. Otherwise it gets a table, unless memory
  runs out. Every probability in the table is from 0 to 1.
- A table with a floor of P gives no margin a probability below P, or above 1 − P by more than a
  rounding error of 1e-15. If P is above 0, it gives none exactly 0 or 1.
- Every example lies in a block of the table. A block's probability is the share of positives among
  all the examples whose margins lie in it. The table has that value at both of the block's ends,
  which are margins from the sample, and it has no other rows.
- The table is true to its own sample: of the examples that it gives 0.25, exactly a quarter are
  positive, and likewise for every other probability.
- Two blocks are only pooled if the lower one's probability is at least the upper one's, or one of
  them is beyond the floor. No two blocks of the table have the same probability.
- No block could be split at a margin so that its upper part has a larger share of positives than
  its lower part. With a floor above 0, this leaves out the two end blocks. It's proved for up to 30
  million examples. In a far larger sample, shares that round to one float count as a tie.

**Checking**
- Once it's scored, any sample of one example or more gets its counts, losses and bins, unless
  memory runs out. The counts of examples and positives are right.
- Every example is counted in exactly one bin, and examples with the same probability are in the
  same bin. Each bin's counts, and its lowest and highest probability, are those of its examples.
- The bins follow the rule in "Checking a table". The lowest comes first, and none is empty.
- A fitted table's calibration error is exactly 0 on the examples that it was fitted to, with any
  floor and any number of bins. That its file reads back as the same table is only tested.
- The order of the scored examples changes no number in the report, even by a rounding error.

**Reading a table**
- A file only gives a table if there's nothing but blank space after its last line feed, as long as
  it doesn't change while it's read. That a whole table is accepted is only tested.

**The commands.** These proofs start at the parsed options and lines, and stop short of the exit
code. Reading the options, reading every line of the right file, and the exit codes are only tested.
- Weights that the system says are a pipe, a socket or a device are never read. C is only asked to
  load just what was read from the weights, and is granted no file. That any ordinary file is
  accepted, and what the kernel then opens to the sandbox, are only tested.
- A row whose length isn't the count that the C scorer gave for its weights never reaches C.
- Each row that's parsed from the sample reaches the fit or the check, with its label and the margin
  that C gave for its features. No table or report is saved or printed until all of them have.
- No table, answer or report is saved or printed until the system has said that it isn't going into
  one of the run's inputs. A terminal, a socket or a device like /dev/null may be both input and output.
- Apart from a wrong command line's, the Stet code prints no message until the system has said that
  it isn't going into an input or the table at `--out`, or has failed to look up the name. The same
  devices are let off. That a message is printed everywhere else is only tested.
- `apply` doesn't open its margins, nor `check` its sample, until the system has said that it isn't
  the table's own pipe or file. A terminal or a device like /dev/null may be both.
- `fit` saves at most once, to `--out`, and nothing else in the Stet code saves a file. Without
  `--out`, it prints just the text that was made from the fitted table. That this text is right, and
  that `--out` gets the same, is only tested.
- A fit that succeeds has a warning just when its table gives every margin the same probability,
  unless it has found that the warning would spoil the printed table. Finding that, the warning's
  words, and that it's printed, are only tested.
- `apply` prints no answer until it has read all its input. If it succeeds, it has printed just one
  line for each margin that it parsed, in order, with that margin's probability.
- Unless it fails, `check` prints the whole text that was made from its report and nothing else, even
  when it raises the alarm. It raises the alarm exactly when its comparison finds the error above
  `--max-error`. That the text and the comparison are right, and that the alarm comes out as exit
  code 3, is only tested.

## What's checked as it runs
- Every margin is finite as it arrives from C. The scorer reports an overflow itself, and that row
  is refused. If it did return a margin that isn't finite, the program would stop with a panic.
- A table that's read from a file is refused if it's out of order, or a probability in it isn't from
  0 to 1.

## What's only tested
- All of the C code. Its margins are compared, to the last bit, with a plain sum in Stet, and a sum
  that overflows on the way is refused.
- Reading and writing the files, including that a table reads back exactly.
- That the fit is the best monotone one, by comparing it with a formula that does no pooling.
- That a floor gives just the table that's described above, by comparing it with a plain model that
  works in whole numbers.
- The rest of the report: `below_table`, `above_table`, `certain_and_wrong`, the three losses,
  `predicted`, `observed` and the size of `calibration_error`. They're compared with their plain
  definitions, on generated samples and on one of 3 million rows.
- That a save which fails or is killed leaves the old table or the new one, whole.
- That the system knows an input by its other names, such as a link or redirected standard output.
