# Notes

## Open questions
- Should `fit … > table.csv 2>&1` add a flat table's warning to that file? `apply` would then refuse
  the table, against rules 9 and 15. For now the warning is left out if the file holds just the table.
  A pipe still gets it, and so does a log that already had something in it.

## What must always hold
1. In a table, a higher margin never has a lower probability, and every probability is from 0 to 1.
2. A margin between two endpoints gets the value on the straight line between them.
3. A margin beyond either end of the table gets the value of the nearest endpoint.
4. A margin from the C scorer is never used unless it's finite.
5. A row with the wrong number of features never reaches the C scorer.
6. A block's probability is the share of positives among the examples whose margins lie in it, and
   no example is left out.
7. A fit that fails leaves the old table alone. No output, warning or error message goes into one of
   the run's own inputs, and no message into the table at `--out`. Only the messages of a wrong
   command line, a crash and a failure to start are exempt.
8. Neither `apply` nor `check` answers from a table that ends partway through an endpoint's line.
9. Every table that `fit` writes, or has ever written, is accepted whole and gives the same answers
   as before.
10. A byte-order mark at the start of an input changes no answer.
11. `check` counts every example in exactly one bin, and examples with the same probability are always
    in the same bin.
12. A table that's checked against the weights and sample that it was fitted from shows a
    `calibration_error` of `0.000000`, with any number of bins.
13. The order of the sample's rows never changes the report.
14. A table that was fitted with `--floor P` never gives any margin a probability below P or above
    1 − P.
15. Without `--floor`, or with a floor of 0, `fit` writes the same table as it did before it had that
    option, byte for byte.
16. The C scorer is given the contents of the weights, and none of the user's files.
17. If the whole sample's share of positives is below P or above 1 − P, `fit --floor P` is refused,
    with exit code 1.

## Other rules
- One bad line refuses the whole run, with its file and line number. Nothing is printed or saved.
- Blank lines are skipped, except among margins, where line N of the output answers line N. A
  file that holds only a byte-order mark is empty, but a mark and then a line feed is a blank line.
- A margin starts as the bias, and each weight times its feature is added in the file's order. Each
  product and each sum is rounded to a 64-bit float.
- A row is refused if its sum overflows at any point, even if later terms would have canceled that.
- The weights and the bias may be hexadecimal, as in `0x1p-3`. The other files' numbers may not.
- A block's share isn't smoothed, so without a floor a probability can be exactly 0 or 1.
- A block is above 1 − P if its share of negatives is below P, so both ends round alike. Digits of P
  past about the 16th don't count, but a P that's too near 0 for a 64-bit float keeps its sign:
  `1e-400` rules out 0 and 1, and `-1e-400` exits with 2.
- Neighboring blocks with the same probability are pooled too. A block whose examples all have one
  margin gets one line in the table.
- A sample needs at least one example. If its labels are all the same, the table is flat, and any
  floor above 0 is refused.
- A table that was written by hand is accepted, if its margins strictly rise and it keeps rule 1.
- An endpoint's missing line feed is reported before anything else that's wrong with that line. A
  table that's cut within its header is refused for having no header, or no endpoints.
- Weights from a socket or a device are refused just as a pipe is. A file that's still open but has
  been removed, as some shells pass a here-document, is an ordinary one.
- A run is refused if the shell sends its output to one of its inputs. With `>`, the shell has
  already emptied that file by then.
- A pipe or a disk that's both standard error and one of the run's files gets no message, just as a
  file doesn't. A name that can't be looked up, as in a private folder, is taken to be another file.
  So is a link that leads out of a folder that was given as `--out`, which Stet refuses to follow.
- `apply` with no margins prints nothing and succeeds.
- `check` reads the weights, then the table and then the sample, and reports the first fault.
- Probabilities share a bin for certain only if they're exactly equal, so two bins can print the
  same six decimals. A table's `-0` is the same probability as 0.
- `--max-error` is read as a 64-bit float, like every other number, so digits past about the 16th
  don't count.
