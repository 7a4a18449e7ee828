# Reviews

## 2027-01-08, of f96f5e8

**No bug found.**

What I tried, on the built program:
- About 11,000 random pipelines through `report`, `shades` and `trace`, and 7,900 of them through `fit`,
  with and without `--sizes`, against test/model.py with harsher steps: constants of 0, 1 and
  1/4294967295, flat and jagged tables, a white of 2^63 − 1, and depths from 1 to 32. Six answers
  differed, each at a mean that was printed 0.001 higher. README.md allows that just below a halfway
  point, and the one that I worked out was 2 × 10⁻¹⁰ below it.
- Odd numbers, option values and text, 6,000 garbled pipelines, a file cut short at every byte, the
  same file twice, a link, a pipe, a folder, closed input and output, and `fit --pipeline` piped into
  `fit` and then `report`. Nothing panicked, and I saw nothing misread.
- Tables of 65,536 entries and their inverses on 16-bit shades (under a second), 65,535 opacities, and
  20 blends (7 s to report, 24 s to fit). I didn't run all 16-bit shades at all 16-bit opacities.
- README.md's three bounds on how far `table gamma 1/2.2` strays, worked out in Python. They hold.

### For the owner to decide
Each of these does what a ticket asked, and could still mislead a student.

1. **Should `--sizes` say "No fit found at these sizes." of a file that already works at those sizes?**
   This is NOTES.md's open question, and it also happens with the usual `--sizes 8,10,16`:

       multiply by 0.5, 16 bits
       divide by 0.5, 10 bits, round up
       convert to 8 bits

   The same answer says "As written: met" and "Shared depths that meet it: 9-32", so (16, 10), (10, 10)
   and (16, 16) all work. Only (10, 8), the fit rounded up, is tried, and `--pipeline` exits with 1.
   On random 8-bit round trips with those sizes, 29 of 1,209 fits were turned down although 8, 10 or 16
   was listed as a shared depth that works.
2. **Should `fit` say that "No fit found" covers only the depths that it tried?** README.md says so, but
   the answer doesn't, and an ordinary pipeline gets it:

       table srgb
       inverse table srgb
       convert to 8 bits, round down

   `fit` says "No fit found. At 32 bits, shade 1 comes back as 0." Yet with the first step at 12 bits and
   the second at 8, `report` says that it's lossless.
3. **Should `fit` name a narrowed range of opacities, as a report's verdict does?** On
   examples/faint-layer.txt it gives 16 bits for "a lossless round trip", and doesn't say that opacity 0
   was left out. With opacity 0, there's no fit.
