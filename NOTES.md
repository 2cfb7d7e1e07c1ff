# Notes

## Open questions
- **Is a clash an error if the description doesn't have the name?** SPEC.md makes no exception, so
  `x=1&x[y]=2` is an error even if `x` isn't described. Such an error has no path.
- **Is a field that's missing from the description an error?** SPEC.md only keeps it out of the
  record. Forms carry tokens and button names, so it's ignored, and stays among the entries.

## Rules that must always hold
1. A field that I didn't describe never reaches my record, and never makes a row.
2. Rows come in the order of their numbers, with no gaps, and a huge number makes only one row.
3. A name used as both a single value and a group is an error, whichever comes first.
4. A form with no errors has every required value, and each value has the type that I described.
5. Each error points at the input that caused it, even after rows were renumbered.
6. I get back every entry as it was sent, in order, so nobody has to type anything twice.
7. A checkbox that wasn't sent is unchecked.
