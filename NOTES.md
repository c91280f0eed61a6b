# Notes

## Open questions
- **What do the old scorer's files look like?** SPEC.md gives no formats, so README.md's are our own
  choice. If real weights files differ, only the loader in C has to change.
- **Should a probability ever be exactly 0 or 1?** A block's probability is its plain share of
  positives, with no smoothing, so the lowest and highest blocks often are. That would make a log
  loss infinite on new data.

## What must always hold
1. In a table, a higher margin never has a lower probability, and every probability is from 0 to 1.
2. A margin between two endpoints gets the value on the straight line between them.
3. A margin beyond either end of the table gets the value of the nearest endpoint.
4. A margin from the C scorer is never used unless it's finite.
5. A row with the wrong number of features never reaches the C scorer.
6. A block's probability is the share of positives among the examples whose margins lie in it, and
   no example is left out.
7. A fit that fails leaves the old table alone, and no fit writes over its own inputs.

## Other rules
- One bad line refuses the whole run, with its file and line number. Nothing is printed or saved.
- Blank lines are skipped, except among margins, where line N of the output answers line N.
- A margin starts as the bias, and each weight times its feature is added in the file's order. Each
  product and each sum is rounded to a 64-bit float.
- A row is refused if its sum overflows at any point, even if later terms would have canceled that.
- Neighboring blocks with the same probability are pooled too. A block whose examples all have one
  margin gets one line in the table.
- A sample needs at least one example. If its labels are all the same, the table is flat.
- `apply` accepts a table that was written by hand, if its margins strictly rise and it keeps rule 1.
- The weights have to be an ordinary file with a UTF-8 name, since the C code opens it by name in
  its sandbox. The other inputs may be pipes.
