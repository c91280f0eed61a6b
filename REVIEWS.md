# Reviews

## 2027-01-07, of 48eb021
Three bugs, all to do with the C scorer's sandbox. None gives a wrong number or loses data.

**Tried**
- 4,000 generated fits against a model with exact fractions, with ties, floors from 0 to 0.5, and
  subnormal and near-overflow margins. Each was refused when it should be, or gave the same table.
  Each table then went through `--out`, `apply` and `check`, whose numbers all agreed with the model.
- Odd values of `--floor`, `--bins` and `--max-error`. Odd names, links, CR line endings, UTF-16, zero
  bytes, a file given twice over, and each kind of file in another's place.
- Closed and non-blocking streams, a full disk, a pipe that stalls for 100 seconds, a killed run, a
  killed scorer, 40 fits saving to one table at once, and weights that change during a run.
- 3 million rows in several orders, a table of 3 million rows, and a row of 40 million features.
  README.md's times and memory hold.

### Bugs
These use README.md's weights.txt, sample.csv and table.csv. Each was seen in a release build.

**1. The C scorer can read the sample and the table, as well as the weights.**

    strace -f -y -e trace=landlock_add_rule \
      out/calibrate check --weights weights.txt --table table.csv sample.csv

- Right: of the three files, only weights.txt is opened to the sandbox. README.md says that "the
  weights are the only file of yours that it can read".
- Seen: all three get `LANDLOCK_ACCESS_FS_READ_FILE`. In a scratch copy with an `fopen` added to
  `linear_load`, C read the sample with its labels, `check`'s table, and the old table at `fit`'s
  `--out`. It was refused the files that weren't on the command line. Today's C code opens only the
  weights, so the harm is that the promised protection isn't there.

**2. Good weights that are redirected from a file are refused with an untrue message.**

    out/calibrate fit --weights /dev/stdin sample.csv < weights.txt

- Right: a refusal that gives the true reason, since NOTES.md rules out weights in /dev, or else the
  table. The owner has already had this very message mended for a pipe (the ticket in 34940b9).
- Seen: `/dev/stdin: there are no weights`, and exit code 1. `check` and a link to /dev/stdin do the
  same. `--weights /dev/fd/7 … 7< weights.txt` says `No such file or directory`, and so does an
  existing file with U+10FE80 in its name.

**3. Weights in a place that the sandbox refuses exit with 1, and not 2.**

    cp weights.txt /dev/shm/weights.txt
    out/calibrate fit --weights /dev/shm/weights.txt sample.csv

- Right: exit code 2, which README.md gives for "weights in a place that the sandbox refuses, such
  as /dev/shm".
- Seen: exit code 1, from `check` too, and in /proc. The message is `Permission denied`, though the
  user can read the file, and a sample in the same folder is accepted.

### For the owner to decide
- **The smallest floor can flatten a very good scorer's table, with no warning.** Take 20,000
  examples whose lower half is negative and upper half positive, apart from one swapped pair in the
  middle. With `--floor 1e-20`, every margin gets 0.5, and `check --max-error 0` passes on that sample.
  That's the ticket's rule, but README.md only warns of it for a small sample, and suggests that a
  small P costs little. Should `fit` say when a floor has left a flat table?
- **A table that's cut just after a line feed gives wrong answers,** as README.md warns. The first
  two lines of its table give 0 for margin 9, where the whole table gives 1, and `apply` succeeds.
- **Weights or a sample that were cut short aren't noticed,** even in the middle of the last number.
  A last weight of `1.5e-3` that's cut to `1.5` counts 1,000 times too much. If the program that pipes
  a sample stops early, `fit --out` replaces the old table with one from the rows that it got.
- **A bin's errors cancel, so a few bins can hide a table that's backwards.** With the table `1,0.1`
  and `10,0.9`, and margins 1 to 10 of which just the lower five are positive, `--bins 1` gives an
  error of `0.000000` and no alarm. Only the losses show it.
- **Two rare failures give the wrong reason,** though both leave the old table alone. Weights that are
  replaced by a rename just as a run starts get `Permission denied`. Under `ulimit -f 100`, `fit`
  panics with "too many open files", and under `ulimit -f 1000` it works.
- NOTES.md's open question still stands: a sample that's too uneven for the floor is refused.

## 2027-01-07, of 3a7001b
A second review of the same code, which looked where the one above didn't. One more bug, again a
refusal that comes from the sandbox. No wrong number was found. The bugs above are still open.

**Tried,** in a release build
- 1,500 generated samples against a build from before `--floor`, with ties, -0 and shuffled rows.
  The tables were the same, byte for byte.
- Rows of 1 to a million features, around each power of two. Every margin was right to its last bit.
  Numbers with 60 decimals, subnormal ones and ones halfway between two floats aren't slow to read.
- Inputs that arrive a few bytes at a time, named pipes, sockets, and odd endings at a terminal.
- `--out` through `..`, a linked folder, /proc and open descriptors. It never replaced an input.
- 16,000 runs of `apply` and `check` while two fits kept replacing their table. Each answered from
  one whole table. A sample that's replaced during a run is read whole, and an emptied one is refused.
- `nohup`, Ctrl-C, Ctrl-Z, one core, a busy machine, an empty environment, a removed working folder,
  a moved or linked program, and files that belong to another user.

### Bugs
**4. Root can't use weights that are private to another user, or run the program from such a folder.**
That's what happens under `sudo`, or in a container with an analyst's folder mounted. As root, with
README.md's files and out/ in the folder home:

    chown -R 1234:1234 home; chmod 750 home; cd home
    cat weights.txt                                        # works
    /elsewhere/out/calibrate fit --weights weights.txt sample.csv
    out/calibrate apply --table table.csv margins

- Right: the table and the answers, or else a refusal that gives the true reason. These weights are
  an ordinary file that the caller can read, in none of the places that README.md or NOTES.md rules out.
- Seen: `fit` and `check` say `weights.txt: Permission denied`, and exit with 1. So do another user's
  weights of mode 600, in any folder. A sample or a table that's just as private is accepted.
- Seen: the copy in home/out can't run at all, even for `apply` or `--help`, which score nothing. It
  says `the system couldn't run …/run (error 13)` and exits with 2, which README.md gives for a wrong
  command line. After `chmod 755 home`, that copy fits these weights.

### For the owner to decide
- **A scorer that's backwards gets a flat table with no warning, and passes the alarm.** With every
  weight's sign flipped, 30,000 examples gave 0.502 for every margin. On 30,000 fresh ones,
  `check --max-error 0.01` exited with 0. Only `brier`, at `baseline_brier`, shows it. So the question
  above, of whether `fit` should say that a table is flat, matters without a floor too.
- **A busy machine slows scoring far more than its share.** Beside 16 busy processes on 4 cores, a
  fit of 3 million rows took 163 seconds instead of 10, while `apply` was only 4.5 times slower. And
  16 fits of 300,000 rows took 28 seconds together, though one alone takes under a second.
- **An error message can go into an input.** `fit --weights weights.txt sample.csv >> sample.csv 2>&1`
  is refused, but the refusal is added to the sample, so the next fit fails on line 5. `check`'s alarm
  does the same with `2>>`. Should rule 7 in NOTES.md cover standard error?
- **/dev/stdin starts a redirected file again from its top.** In
  `{ head -n 4 > /dev/null; calibrate check … /dev/stdin; } < all.csv`, the four skipped rows are
  counted, which hid an alarm. `cat /dev/stdin` does the same on Linux, but `fit` and `check` have no
  other way to read standard input, since `-` is refused.
- **A repeated option silently takes its last value.** `--max-error 0 --max-error 1` raises no alarm,
  and `--floor 0.1 --floor 0` gives a table with 0 and 1 in it.
