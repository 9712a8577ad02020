# Notes

## Open questions
- Is `time.Sleep` a way to let a fixture settle? The spec speaks of calls made on an object, so only
  method calls are mined, and a bare sleep is not seen.
- Should a call on one branch count? Calls are read in source order, whatever `if` or loop they are
  in, so a call that only some paths make counts as present.

## Rules that must always hold
1. A rule's supporting and breaking counts match the places listed for it, and no place is listed
   twice.
2. A call made through a helper on the same object counts as present.
3. No exception is reported for a rule below my support and confidence thresholds.
4. I'm never told that a call is missing when it is there, where the rule wants it.
5. Dropping a rule that a stronger one implies never hides an exception.
6. If some of my code couldn't be understood, I'm told, and the run doesn't pass as clean.
