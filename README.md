# calibrate

This program turns the scores of an old linear scorer, written in C, into probabilities.

The scorer multiplies each of an example's features by a weight, and adds them all to a bias. That
sum is the example's **margin**. A higher margin should mean that the example is more likely to be
positive, but it doesn't say how likely. `calibrate` works that out from a **sample** of examples
whose labels you know: 1 for a positive and 0 for a negative. It has three commands:

- `fit` scores a sample, and writes a **table** of margins and their probabilities.
- `apply` looks up the probabilities of new margins in that table.
- `check` reports how well the table matches a fresh sample.

## Fitting a table and using it
Build the program, which needs a C compiler. Keep the folder out/ together, since the scorer is in it.

    stet release -o out/calibrate

These weights make the margin 0.5 + 2a − b, for the features a and b. Each line of the sample has a
label and then those two features, so its margins are 3, −1, 1 and 0.

    $ printf '%s\n' 'bias 0.5' 2 -1 > weights.txt
    $ printf '%s\n' 1,2,1.5 0,0,1.5 0,0.25,0 1,1,2.5 > sample.csv
    $ out/calibrate fit --weights weights.txt --out table.csv sample.csv
    $ cat table.csv
    margin,probability
    -1,0
    0,0.5
    1,0.5
    3,1

`fit` sorts the examples by margin and groups them into **blocks**, which are runs of neighboring
margins. A block's probability is its share of positives. Wherever that share doesn't rise from one
block to the next, the two are **pooled** into one, which is known as isotonic regression. Here the
positive at 0 was pooled with the negative at 1. The table lists each block's **endpoints**, which
are its lowest and highest margins. Without `--out`, `fit` prints the table.

    $ printf '%s\n' -7 -0.5 2 9 | out/calibrate apply --table table.csv
    0
    0.25
    0.75
    1

A margin between two endpoints gets the value on the straight line between them, and one beyond the
table gets the nearest end's value. `apply` reads its margins from a file if you name one.

## The files
| File | What it holds |
|-|-|
| Weights | The line `bias NUMBER`, and then one weight on each line. A line that begins with `#` is skipped. |
| Sample | On each line, a label of 0 or 1 and then the features, with commas between them. It has no header. |
| Table | The line `margin,probability`, and then one endpoint on each line. |
| Margins | One number on each line. |

Each of them may begin with one UTF-8 byte-order mark, as some Windows editors write. The weights
may be any ordinary file that you can read, but not a pipe, a socket or a device. The other inputs
may be pipes.

A table's last endpoint has to end in a line feed (LF or CR LF), even if you wrote it by hand.
Otherwise the table is refused, since it may have been cut short. **A cut that falls just after
a line feed isn't noticed,** and nor is one in the spaces that begin a line. The other files need no
final line break, so **weights or a sample that were cut short may go unnoticed.**

## Checking a table
`check` scores a labeled sample as `fit` does, and gives each example the probability that `apply`
would. It prints a report, and saves nothing. Give it examples that `fit` hasn't seen, because
**a table always has a `calibration_error` of 0 on its own sample,** however poor it is.

    $ printf '%s\n' 1,2,0.5 0,0,0 0,0,2.5 1,1,0.5 1,0,0.5 > fresh.csv
    $ printf '%s\n' 0,0,1 1,0.25,0 1,2,1.5 0,0.75,0 1,0,0.25 >> fresh.csv
    $ out/calibrate check --weights weights.txt --table table.csv --bins 5 fresh.csv
    examples,10
    positives,6
    below_table,1
    above_table,1
    certain_and_wrong,0
    brier,0.168750
    baseline_brier,0.240000
    log_loss,0.473425
    calibration_error,0.175000

    lowest,highest,examples,positives,predicted,observed
    0.000000,0.250000,2,0,0.125000,0.000000
    0.500000,0.500000,4,3,0.500000,0.750000
    0.750000,0.750000,2,1,0.750000,0.500000
    1.000000,1.000000,2,2,1.000000,1.000000

Each line after the header is a **bin** of examples that got similar probabilities. It has their
lowest and highest probability, their counts, their mean probability (`predicted`) and their share of
positives (`observed`). In a good table those last two are close.

| Line | How to read it |
|-|-|
| `examples`, `positives` | How many the sample has. |
| `below_table`, `above_table` | Margins strictly beyond the table's ends. They get the nearest end's value, and count in everything else. If there are many, the margins have moved since the fit. |
| `certain_and_wrong` | Positives that got exactly 0, and negatives that got exactly 1. |
| `brier` | The mean of (probability − label)². Lower is better. |
| `baseline_brier` | The same, had every example been given this sample's share of positives. A useful table's `brier` is below it. |
| `log_loss` | The mean of −ln of the probability that was given to the true label. Lower is better. Nothing is clipped, so it's `inf` just when `certain_and_wrong` isn't 0. |
| `calibration_error` | The mean, over the examples, of the distance between `predicted` and `observed` in their bin. Lower is better. |

`--bins N` is from 1 to 1000, and 10 if it's left out. The bins aim at equal counts: among n
examples, one that has r others with a strictly lower probability goes into bin r × N / n, rounded
down. Empty bins aren't shown. Small bins differ by chance, so more bins tend to give a larger error.
Errors within a bin cancel, so **a few large bins can hide a poor table.**

For a nightly job, add `--max-error E`, with E from 0 to 1. If `calibration_error`, as printed, is
above E, `check` prints the whole report, raises an alarm on standard error and exits with 3.
Otherwise a report exits with 0, however poor the table is.

## Keeping a table away from 0 and 1
A table's end blocks often have the probabilities 0 and 1, and one surprise there makes `log_loss`
`inf`. If you rely on that loss, or take the logarithm or the odds of a probability, fit with
`--floor P`. P is from 0 to 0.5, and is 0 if it's left out.

    $ out/calibrate fit --weights weights.txt --floor 0.01 sample.csv
    margin,probability
    -1,0.5
    3,0.5
    calibrate: warning: the table is flat, and gives every margin the probability 0.5

The lowest block is pooled with the one above it until its probability is at least P, and then the
highest with the one below it until its probability is at most 1 − P. The blocks between are left
alone, and nothing is clipped. Any P above 0 rules out 0 and 1, and a larger one tells fewer margins
apart, so choose a small one. **If the whole sample's share of positives is below P or above 1 − P,
`fit` exits with 1 and writes nothing.** So if positives are rare, keep P well below their share.

## A flat table
A table with just one probability tells no margins apart. `fit` still writes it and exits with 0,
but warns of it on standard error, where a successful fit prints nothing else. The likely causes are:
- The scorer is backwards, as when its weights' signs are flipped, or it says nothing of the labels.
- The sample is very small, or its labels or its margins are all the same.
- `--floor` has pooled everything. Even the smallest floor can, if the scorer all but separates the
  labels.

**A nearly flat table gets no warning,** and like a flat one it can pass `--max-error`. So compare
`brier` with `baseline_brier` in `check`'s report.

## Exit codes and other details
| Code | When it's given |
|-|-|
| 1 | A file is bad or can't be read or written, or no table can keep to `--floor`. |
| 2 | The command line is wrong, or the program couldn't start. |
| 3 | `check` has raised its alarm. |

- **Options.** A repeated option takes its last value.
- **Time and memory.** A sample of 3 million rows of 20 features takes about 10 seconds and 60 MB to
  fit, and about as long and 90 MB to check. Loading the weights takes about twice their file's size.
- **The sandbox.** The scorer is handed only the weights' contents and each row's features. It can open
  none of your files, unless you keep them in out/calibrate.foreign or among the system's, such as in
  /usr. out/calibrate.needs lists those.
- **Root** can't start the program from another user's private folder, so keep out/ where everyone
  may enter.
- **Shared inputs.** One pipe or file can't give both the table and the margins or the sample, though
  a terminal can. /dev/stdin reads a redirected file from its top, even if part has been read already.
- **Redirected messages.** A message is left out if it would go into an input or the table at `--out`,
  as by `2>> table.csv`. So is the flat warning, if it would go into a file that holds just the printed
  table, as by `> table.csv 2>&1`. The output and the exit code stay the same. A terminal, a socket or
  a device like /dev/null still gets the message. **Nothing is protected from the messages of a wrong
  command line, a crash or a failure to start,** and an input isn't if its name can't be looked up.

## What's proved
The compiler proves these for every input, taking the C scorer's and the system's answers as given.

**A table,** whether it was fitted or read from a file:
- Its margins rise, and its probabilities never fall.
- Every finite margin gets an answer from 0 to 1, and a higher margin never gets a lower one.
- A margin at an endpoint gets its value, and one beyond the table gets the nearest end's.
- Between two endpoints, the answer stays between their values. It's within about 1e-14 of the
  straight line, if they're within ±1e12 and at least 1e-12 apart.
- A file with more than blank space after its last line feed gives no table, unless it changes while
  it's read.

**A fit,** given a scored sample of one example or more, and enough memory:
- It's refused just when the sample's share of positives or of negatives is below the floor.
- Every example lies in one block, whose probability is its share of positives. No two blocks have
  the same one, so of the examples that get 0.25, exactly a quarter are positive.
- The table's rows are just the blocks' endpoints, which are margins from the sample.
- Blocks are pooled only if their probabilities don't rise, or one is beyond the floor.
- No block could be split into two whose shares rise. This holds for up to 30 million examples, and
  with a floor above 0 it leaves out the two end blocks.
- With a floor of P, no margin gets less than P, or more than 1 − P + 1e-15. If P is above 0, none
  gets 0 or 1.

**A report,** given the same:
- It's always made, and its counts of examples and positives are right.
- The bins follow the rule above, lowest first and with none empty. Each example is in exactly one,
  and equal probabilities share one. A bin's counts and range are those of its examples.
- The order of the examples changes no number, even by a rounding error.
- A fitted table's calibration error is exactly 0 on its own examples, with any floor and any bins.

**The commands,** from the parsed options and lines up to the text that's written:
- C loads just what was read from the weights, is granted no file, and never gets a row whose length
  isn't its count of weights. Weights that are a pipe, a socket or a device are never read.
- Every parsed row of a sample is used, with its label and its own margin, before anything is saved or printed.
- No output goes into an input, and no message into an input or `--out`, apart from the exceptions
  under "Redirected messages". A terminal, a socket or a device like /dev/null may get either.
- The table's own pipe or file is never opened as the margins or the sample.
- Only `fit` saves a file, once at most, and only to `--out`. Without that, it prints just the table's
  text. If it succeeds, it has a warning just when the table is flat, unless it has found that the
  warning would spoil the printed table.
- `apply` prints nothing until it has read all its input. If it succeeds, it has printed just each
  margin's probability, in order.
- Unless it fails, `check` prints just its report's whole text. It raises the alarm just when its
  comparison finds the error above `--max-error`.

## What's checked as it runs
- Every margin is finite as it arrives from C. The scorer reports an overflow itself, and that row
  is refused. If it did return a margin that isn't finite, the program would stop with a panic.
- A table file is refused if it's out of order, or a probability in it isn't from 0 to 1.

## What's only tested
- **All of the C code** is only tested. Its margins are compared, to the last bit, with a plain sum in Stet.
- **The fit** is compared with a formula for the best monotone fit, and a floor's table with a plain
  model. In a sample far beyond 30 million examples, shares that round to one float count as a tie.
- **The straight line** is only tested between endpoints that are more extreme than those above.
- **The rest of the report** is compared with its plain definitions, on generated samples and one of 3
  million rows. That's `below_table`, `above_table`, `certain_and_wrong`, the three losses,
  `predicted`, `observed` and the size of `calibration_error`.
- **Reading** is tested: that the options and every line of the right file are read rightly, that any
  ordinary weights file and any whole table are accepted, and that a table reads back exactly.
- **Writing** is tested: that the table's and the report's text is right, that `--out` gets that text,
  and that a save which fails or is killed leaves the old table or the new one, whole.
- **Messages and exit codes** are tested: their words, that they're given when they should be, the
  alarm's comparison, and finding that a warning would spoil a printed table.
- **The system** is tested to know a file by its other names, such as a link or a redirection, and to
  open none of your files to the sandbox.
