# Notes

## Open questions
None.

## Rules that must always hold
1. The worst error that I'm shown is the true maximum: no shade and opacity does worse.
2. The input that's shown with the worst error really produces it.
3. A round trip is called lossless only if every value comes back unchanged.
4. The reference is exact. It never rounds or overflows, however long my pipeline is.
5. Each step rounds the way that I asked, and never moves a value by a whole level.
6. The count of surviving shades is the number of different values that come out.
7. The steps' shares of the blame add up to the error.
8. For any accepted gamma, `table gamma G` and `table gamma 1/G` undo each other exactly when nothing
   is rounded, in either order and from any input depth.
9. Whenever what I asked for can't be written to a full disk, the exit code is 3.
10. A fit really meets my goal, at every tested shade and opacity, and a report on the printed
    pipeline agrees. That goes for a fit at my sizes too.
11. No free step of a fit can alone be given any smaller depth and still meet the goal. That's the
    `fitted` column, and not the fit at my sizes.
12. A shared depth is listed exactly when it meets the goal.
13. In a pipeline printed with `--sizes`, every free step has one of my sizes, and every kept step has
    the depth that it has in my file.
14. My sizes are never turned down if one works as a shared depth, or if my file already works at them.
15. An input is said to change even with exact arithmetic only if it would change with nothing but the
    output rounded.

## Other rules
The owner has decided these:
- A table is its entries joined by straight lines, and its distance from the ideal curve isn't
  rounding error. Built-in tables have 256 entries.
- Opacities start at 0 by default, and opacity 0 counts in a round trip. If a pipeline tests a
  narrower range, the verdict names it, and so does the goal of a fit. One opacity reads "5 to 5". The
  goal doesn't name a full range, even one that's written out.
- A step is blamed for all the shades that merge at it, also by clipping. The "if exact" column shows
  what would merge anyway.
- A pipeline's size has no limit, and the warning about a slow report counts only inputs.
- Means may be approximate, within README.md's bound.
- One channel is tested at a time, so a color is traced as three shades.
- Wherever `fit` says that depths miss the goal, it names the input that a report on them would: the
  first that changes, or with `--within`, the worst. If its error as printed isn't above E, the
  fraction follows in lowest terms, as in "off by 0.498 levels (exactly 127/255)".
- "With one bit fewer" narrows that step alone, and is blank for a kept step or a fit of 1 bit.
- With no fit, `fit` shows the miss at a shared depth of 32. For the lossless goal, it says so if that
  input would change even with exact arithmetic.
- `fit --pipeline` prints an `input` line, an `opacity` line with its range if a step uses the opacity,
  and each step with its depth and rounding. Steps keep the user's words, singly spaced, with all of a
  table's entries and no comments. A `convert` names its new depth.
- `fit` refuses a bad E or step number, a pipeline with no free step, and the lossless goal on a
  pipeline that isn't a round trip. A step that `--keep` repeats, or the last step, is harmless.
- `fit --sizes` searches again at the sizes only if rounding the fit up won't do, even where that
  search would find fewer bits.
- The `size` column is blank for a kept step, and "with one bit fewer" is about the fitted depths.
- With no fit at the sizes, there's no `size` column. With no fit to begin with, sizes aren't
  mentioned, and the line about untried mixes goes by the free steps alone.
- Sizes may be in any order, repeated, or in several `--sizes` lists. An entry that's empty, or isn't
  a whole number from 1 to 32, is refused.

And the program has these too:
- If inputs tie for the worst error, the one with the lowest opacity is named, and then the lowest
  shade. If steps tie for blame or for help from extra bits, the earliest is named.
- The step that's most to blame for an error is the one that pushes furthest in that error's
  direction. For merged shades, it's the one that loses the most, added up over all tested opacities.
- A pipeline is a round trip if it ends at the depth that it began with, whatever its steps mean.
- Extra bits are tried on each step alone, with the others kept at their depths, and then on all but
  the last together. No step goes past 32 bits. Errors stay in levels of the original output.
- Mean errors that are within about 2^-59 of white of each other count as a tie, since means are
  rounded. A map's mean drift that's so close to 0.1 of a level counts as within it.
- The table of surviving shades lists the lowest and highest tested opacities, and the powers of two
  between them. `shades` gives the count for any other.
- `shades` lists at most four runs of shades on a row. A band with more continues on the rows below.
- A number is printed with no trailing zeros only if it's exact: "128" is 128, and "128.000" is close.
  Means and the table of extra bits always have three places. A half rounds away from 0.
- A gamma above about 1.8 × 10³⁰⁸ is refused, and so is its reciprocal, with the same message as 0.
- A line, and so a comment, ends at LF, CR, CR LF or any of Unicode's other line breaks.
- `input` and `opacity` lines come before the steps. An `opacity` line or `--opacity` is refused if
  no step uses the opacity, and `--opacity` is required if more than one is tested.
- A report or a fit on more than 1,048,576 inputs first warns, on standard error, that it will be slow.
- `--within` refuses a percentage, which could be meant as a share of white and not of a level.
- The goal says "1 level" only if E is written as `1`. A printed pipeline says "1 bit".
- If `--keep` is given more than once, all the steps that it lists are kept.
