# Reviews

## 2027-01-08, of f96f5e8

**No bug found.**

What I tried, on the built program:
- About 11,000 random pipelines through `report`, `shades` and `trace`, and 7,900 of them through `fit`,
  with and without `--sizes`, against test/model.py with harsher steps: constants of 0, 1 and
  1/4294967295, flat and jagged tables, a white of 2^63 − 1, and depths from 1 to 32. Six answers
  differed, each at a mean that was printed 0.001 higher. README.md allows that just below a halfway
  point, and the one that I worked out was 2 × 10⁻¹⁰ below it.
- Odd numbers, option values and text, 6,000 garbled pipelines, a file cut short at every byte, the
  same file twice, a link, a pipe, a folder, closed input and output, and `fit --pipeline` piped into
  `fit` and then `report`. Nothing panicked, and I saw nothing misread.
- Tables of 65,536 entries and their inverses on 16-bit shades (under a second), 65,535 opacities, and
  20 blends (7 s to report, 24 s to fit). I didn't run all 16-bit shades at all 16-bit opacities.
- README.md's three bounds on how far `table gamma 1/2.2` strays, worked out in Python. They hold.

### For the owner to decide
Each of these does what a ticket asked, and could still mislead a student.

1. **Should `--sizes` say "No fit found at these sizes." of a file that already works at those sizes?**
   This is NOTES.md's open question, and it also happens with the usual `--sizes 8,10,16`:

       multiply by 0.5, 16 bits
       divide by 0.5, 10 bits, round up
       convert to 8 bits

   The same answer says "As written: met" and "Shared depths that meet it: 9-32", so (16, 10), (10, 10)
   and (16, 16) all work. Only (10, 8), the fit rounded up, is tried, and `--pipeline` exits with 1.
   On random 8-bit round trips with those sizes, 29 of 1,209 fits were turned down although 8, 10 or 16
   was listed as a shared depth that works.
2. **Should `fit` say that "No fit found" covers only the depths that it tried?** README.md says so, but
   the answer doesn't, and an ordinary pipeline gets it:

       table srgb
       inverse table srgb
       convert to 8 bits, round down

   `fit` says "No fit found. At 32 bits, shade 1 comes back as 0." Yet with the first step at 12 bits and
   the second at 8, `report` says that it's lossless.
3. **Should `fit` name a narrowed range of opacities, as a report's verdict does?** On
   examples/faint-layer.txt it gives 16 bits for "a lossless round trip", and doesn't say that opacity 0
   was left out. With opacity 0, there's no fit.

## 2027-01-08, of 25420c8

**No bug found.** I looked where the review above didn't, and its three questions still stand.

What I tried, on the built program:
- 1,393 random pipelines through `report`, `shades` and `trace`, against test/model.py, with shades of
  up to 16 bits (40 had 16), ranges of hundreds of opacities, random constants and tables, and any
  number of extra bits. One answer differed: a mean 4 × 10⁻¹¹ below a halfway point was rounded up, as
  README.md allows.
- 40 gammas from 10⁻³⁰⁸ to 10³⁰⁸, against 50-digit powers, at every 8-bit shade. Those of 1 or more are
  within 10⁻⁷ of a level, and those from 0.1 to 1 within 0.008. Each is undone exactly by its inverse.
- All 16-bit shades at 16-bit opacities from 1 to 65,535, through `fit --pipeline`. It found the 32 bits
  that premultiplying needs, in 7 minutes. Reports on 16.8 million inputs took up to a minute, and 50 MB.
  I didn't run a report on all 4.3 billion, which would take hours.
- 63 table-heavy fits of five steps, written at 32 bits, with `--within` and `--sizes`. They took 5.5 s
  at the median and 10 s at most. The ticket asks for seconds, and README.md says up to about five.
- A writer, a reader and a named pipe that each stall for 400 s, non-blocking pipes, a terminal, a write
  that fails partway, signals, a file rewritten during a report, odd file names, 100 MB of comments, and
  one, two and four cores. Nothing was lost, and no answer changed.
- Text that a student might paste: a byte order mark, UTF-16, decimal commas, `#808080`, `0.5f`, and a
  table with commas or on two lines. Each was read rightly or refused.

### For the owner to decide
Each of these follows README.md and NOTES.md, and could still mislead a student.

1. **Should a shade count as one that "would change even with exact arithmetic" if its reference still
   rounds back to it?** 0.4545 is a common way to write 1/2.2:

       table gamma 2.2, 8 bits
       table gamma 0.4545, 8 bits

   `report` says that 72 shades change, and "Of those, 72 would change even with exact arithmetic", which
   reads as if more bits can't help. But no reference is more than 0.01 of a level from its shade, and
   `fit` makes the same file lossless with 17 bits. It's the wrong lesson that the ticket on reciprocal
   gammas mended for `1/2.2`. Writing `0.45454545` still gives 71.
2. **Should a report warn where a table's straight lines, and not its curve, change a shade?** You've
   decided that this isn't rounding error, but it can be several levels, and the answer doesn't name it:

       table gamma 2, 32 bits
       table gamma 2, 32 bits
       table gamma 1/4, 8 bits

   With a calculator, every shade comes back. Here shade 1 has a reference of 3.994, and `report` says
   that 16 shades "would change even with exact arithmetic".
3. **Should `fit` give a miss's exact fraction, as a report does?** For `multiply by opacity, 16 bits`
   and then `convert to 8 bits`, a report gives a worst error of "0.498 levels (exactly 127/255)".
   `fit --within 0.498` rightly finds no fit, but seems to contradict itself: the goal is "at most 0.498
   levels", and it's "not met, since shade 127 at opacity 1/255 is off by 0.498 levels".
