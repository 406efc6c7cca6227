# Notes

## Open questions
- SPEC.md gives no bounds, origins or processes. So the package has none of its own, and each
  program declares its record.

## What must always hold
1. Every scaled number lies between 0 and 1.
2. An encoded roast has exactly one 1 among the columns of each choice, and 0 in the others.
3. A roast with a value outside its declared bounds is refused, never pulled into range, and the
   refusal names that field. A value within its bounds isn't refused for them.
4. Every predicted chance is strictly between 0 and 1.
5. The pushes explain the whole prediction: with the baseline, they add up to it.
6. No logged batch is left out of training without my being told.
