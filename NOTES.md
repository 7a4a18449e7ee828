# Notes

## Open questions
None.

## Rules that must always hold
Running a pipeline:

1. The reference is exact. It never rounds or overflows, however long my pipeline is.
2. Each step rounds the way that I asked, and never moves a value by a whole level.
3. For any accepted gamma, `table gamma G` and `table gamma 1/G` undo each other exactly when nothing
   is rounded, in either order and from any input depth.

What I'm told about it:

4. The worst error that I'm shown is the true maximum: no shade and opacity does worse, and the input
   that's shown with it really produces it.
5. A round trip is called lossless only if every value comes back unchanged.
6. An input is said to change even with exact arithmetic only if it would change with nothing but the
   output rounded.
7. The count of surviving shades is the number of different values that come out.
8. The steps' shares of the blame add up to the error.

Fitting:

9. A fit really meets my goal, at every tested shade and opacity, and a report on the printed
   pipeline agrees.
10. No free step can alone be given any smaller depth than its `fitted` one and still meet the goal.
11. A shared depth is listed exactly when it meets the goal.
12. A fit at my sizes keeps rule 9, gives every free step one of my sizes, and leaves every kept step
    at the depth that it has in my file. My sizes are never turned down if one works as a shared depth,
    or if my file already works at them.

Output:

13. Whenever what I asked for can't be written to a full disk, the exit code is 3.

## Other rules
These are the rules that neither SPEC.md nor README.md gives.

### A pipeline's file
- A line, and so a comment, ends at LF, CR, CR LF or any of Unicode's other line breaks.
- A pipeline's size has no limit.
- `input` and `opacity` lines come before the steps.
- A gamma above about 1.8 × 10³⁰⁸ is refused, and so is its reciprocal, with the same message as 0.

### Opacities and round trips
- An `opacity` line or `--opacity` is refused if no step uses the opacity. `shades` and `trace` require
  `--opacity` if more than one is tested.
- A pipeline is a round trip if it ends at the depth that it began with, whatever its steps mean.
- Opacities start at 0 by default, and opacity 0 counts in a round trip. If a pipeline tests a narrower
  range, the verdict names it.
- A range of one opacity reads "5 to 5". A fit's goal doesn't name a full range, even one that's
  written out.

### Blame and ties
- A step is blamed for all the shades that merge at it, also by clipping. The step that's most to
  blame for merged shades is the one that loses the most, added up over all tested opacities.
- If inputs tie for the worst error, the one with the lowest opacity is named, and then the lowest
  shade. If steps tie for blame or for help from extra bits, the earliest is named.
- Mean errors that are within about 2^-59 of white of each other count as a tie, since means are
  rounded. A map's mean drift that's so close to 0.1 of a level counts as within it.

### Reports and `shades`
- Extra bits are tried on each step alone, and then on all but the last together. No step goes past
  32 bits. Errors stay in levels of the original output.
- The table of surviving shades lists the lowest and highest tested opacities, and the powers of two
  between them. `shades` gives the count for any other.
- `shades` lists at most four runs of shades on a row. A band with more continues on the rows below.
- A report or a fit on more than 1,048,576 inputs first warns, on standard error, that it will be slow.
  The warning counts only inputs, and not steps.

### The options of `fit`
- `fit` refuses a bad E or step number, a pipeline with no free step, and the lossless goal on a
  pipeline that isn't a round trip.
- `--within` refuses a percentage, which could be meant as a share of white and not of a level.
- `--keep` and `--sizes` may each be given more than once, and all of their lists count. A repeated
  step or size is harmless, and so is keeping the last step.
- A size that's empty, or isn't a whole number from 1 to 32, is refused.

### The answer of `fit`
- Wherever `fit` says that depths miss the goal, it names the input that a report on them would: the
  first that changes, or with `--within`, the worst. If its error as printed isn't above E, the
  fraction follows in lowest terms, as in "off by 0.498 levels (exactly 127/255)".
- "With one bit fewer" narrows that step alone, from the `fitted` depths and not from the sizes. It's
  blank for a fit of 1 bit, and both it and `size` are blank for a kept step.
- With no fit, `fit` shows the miss at a shared depth of 32. For the lossless goal, it says so if that
  input would change even with exact arithmetic. Sizes aren't mentioned, and the line about untried
  mixes goes by the free steps alone.
- `fit --pipeline` prints an `input` line, an `opacity` line with its range if a step uses the opacity,
  and each step with its depth and rounding. Steps keep the user's words, singly spaced, with all of a
  table's entries and no comments. A `convert` names its new depth.

### Writing numbers
- A number is printed with no trailing zeros only if it's exact: "128" is 128, and "128.000" is close.
  Means and the table of extra bits always have three places. A half rounds away from 0.
- A fit's goal says "1 level" only if E is written as `1`. A printed pipeline says "1 bit".
