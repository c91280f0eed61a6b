# Notes

## Open questions
- **What do the old scorer's files look like?** SPEC.md gives no formats, so README.md's are our own
  choice. If real weights files differ, only the loader in C has to change.
- **Should a probability ever be exactly 0 or 1?** A block's probability is its plain share of
  positives, with no smoothing, so the lowest and highest blocks often are. That would make a log
  loss infinite on new data.

## What must always hold
1. In a table, a higher margin never has a lower probability, and every probability is from 0 to 1.
2. A margin between two endpoints gets the value on the straight line between them.
3. A margin beyond either end of the table gets the value of the nearest endpoint.
4. A margin from the C scorer is never used unless it's finite.
5. A row with the wrong number of features never reaches the C scorer.
6. A block's probability is the share of positives among the examples whose margins lie in it, and
   no example is left out.
7. A fit that fails leaves the old table alone, and no fit writes over its own inputs.
