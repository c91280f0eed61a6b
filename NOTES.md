# Notes

## What must always hold
1. In a table, a higher margin never has a lower probability, and every probability is from 0 to 1.
2. A margin between two endpoints gets the value on the straight line between them. One beyond either
   end of the table gets the value of the nearest endpoint.
3. A margin from the C scorer is never used unless it's finite.
4. A row with the wrong number of features never reaches the C scorer.
5. The C scorer is given the contents of the weights, and none of the user's files.
6. A block's probability is the share of positives among the examples whose margins lie in it, and
   no example is left out.
7. A table that was fitted with `--floor P` never gives any margin a probability below P or above
   1 − P. If the whole sample's share of positives is outside that range, the fit is refused with
   exit code 1.
8. A fit that fails leaves the old table alone.
9. No output goes into one of the run's inputs. Such a run is refused, though with `>` the shell has
   already emptied that file by then.
10. No warning or error message goes into one of the run's inputs or the table at `--out`, whether
    that's a file, a pipe or a disk. Nor does a flat table's warning go into a file that holds just
    the printed table. The exceptions are:
    - a terminal, a socket or a device like /dev/null, which may also get the output;
    - the messages of a wrong command line, a crash and a failure to start;
    - a name that can't be looked up, which is taken to be another file. That may be one in a private
      folder, or a link that leads out of a folder that was given as `--out`.
11. Every table that `fit` writes, or has ever written, is accepted whole and reads back exactly.
12. Neither `apply` nor `check` answers from a table that ends partway through an endpoint's line.
13. A byte-order mark at the start of an input changes no answer. So a file that holds only the mark
    is empty, and a mark and then a line feed is a blank line.
14. `check` counts every example in exactly one bin, and examples with the same probability are always
    in the same bin.
15. A table that's checked against the weights and sample that it was fitted from shows a
    `calibration_error` of `0.000000`, with any number of bins.
16. The order of the sample's rows never changes the report.

## Other rules
**Inputs**
- One bad line refuses the whole run, with its file and line number. Nothing is printed or saved.
- `check` reads the weights, then the table and then the sample, and reports the first fault.
- Blank lines are skipped, except among margins, where line N of the output answers line N.
- A sample needs at least one example. `apply` with no margins prints nothing and succeeds.
- The weights and the bias may be hexadecimal, as in `0x1p-3`. The other files' numbers may not.
- Weights in a file that's still open but has been removed, as some shells pass a here-document,
  count as an ordinary file.
- A table that was written by hand is accepted, if its margins strictly rise and it keeps rule 1.
- An endpoint's missing line feed is reported before anything else that's wrong with that line. A
  table that's cut within its header is refused for having no header, or no endpoints.

**Arithmetic**
- A margin starts as the bias, and each weight times its feature is added in the file's order. Each
  product and each sum is rounded to a 64-bit float. A row is refused if its sum overflows at any
  point, even if later terms would have canceled that.
- `--floor` and `--max-error` are 64-bit floats too, so digits past about the 16th don't count. But a
  floor that's too near 0 for a float keeps its sign: `1e-400` rules out 0 and 1, and `-1e-400` exits
  with 2.
- A block is above 1 − P if its share of negatives is below P, so both ends round alike.
- Probabilities share a bin for certain only if they're exactly equal, so two bins can print the
  same six decimals. A table's `-0` is the same probability as 0.

**Output**
- A block whose examples all have one margin gets one line in the table.
- A flat table's warning does follow the printed table into a pipe, or into a log that already had
  something in it.
