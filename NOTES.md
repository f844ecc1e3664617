# Notes

## Open questions
- Is a "last-digit" tolerance counted in the last printed digit, or in neighboring doubles? The spec
  suggests both, so there are both: `digits` and `ulps`.
- Does a line that only one file has fail the comparison? It does here, whatever the tolerances.

## Rules that must always hold
1. A file always matches itself.
2. Swapping the two files never changes the verdict.
3. Loosening a tolerance never creates a failure.
4. Whole numbers marked as identifiers are compared digit for digit, however long they are.
5. No tolerance hides a changed word, a missing line, or a number that became NaN or infinite.
6. If I give a group the tolerance that it's said to need, the group passes.
