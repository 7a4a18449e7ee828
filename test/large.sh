#!/bin/sh
# Runs the built program, $PROGRAM, on the deepest shades and on a long pipeline.
set -eu

# Every 16-bit shade, at the faintest 16-bit opacities. Over a million inputs earn a warning.
cat > deep <<END
input 16 bits
opacity 16 bits, from 1 to 17
multiply by opacity, 32 bits
divide by opacity, 16 bits
END
"$PROGRAM" report deep > out 2> err
grep -q 'trying 1,114,112 inputs will take a while' err
grep -q '^Worst error: 0 levels' out
grep -q '^Round trip: lossless' out

"$PROGRAM" fit deep --pipeline > out 2> err
grep -q 'trying 1,114,112 inputs will take a while' err
grep -q '^multiply by opacity, 32 bits, round nearest$' out

"$PROGRAM" fit deep --sizes 8,16,32 > out 2> err
grep -q '^Worst error at these sizes: 0 levels' out

# This is fitted at 16 bits and is lossy at 20, so the sizes are searched too.
cat > uneven <<END
input 16 bits
opacity 16 bits, from 1 to 17
over 0 at opacity
convert to 16 bits, round down
END
"$PROGRAM" fit uneven --sizes 20,32 --pipeline > out 2> err
grep -q '^over 0 at opacity, 32 bits, round nearest$' out

"$PROGRAM" shades deep --opacity 1 > out
grep -q '^Surviving shades at opacity 1/65535: 65536 of 65536$' out
[ "$(wc -l < out)" -eq 65538 ]

# This table turns every even shade black, so one band has 32,768 separate runs.
awk 'BEGIN {
  printf "input 16 bits\ntable"
  for (shade = 0; shade < 65536; shade++) printf " %d", shade * (shade % 2)
  print " of 65535"
}' > comb
"$PROGRAM" shades comb > out
grep -q '^Surviving shades: 32769 of 65536$' out
[ "$(wc -c < out)" -lt 3000000 ]

# After these 40 steps, the reference's numbers have hundreds of digits, and it's still exact.
for _ in $(seq 20); do echo 'table srgb, 24 bits'; echo 'inverse table srgb, 8 bits'; done > long
"$PROGRAM" report long > out 2> err
[ ! -s err ]
grep -q '^Worst error: 0 levels' out
grep -q '^Round trip: lossless' out

# Five steps on 8-bit shades and opacities take seconds to fit, and not minutes.
cat > five <<END
table gamma 2.2, 32 bits
blend onto 128/255 at opacity, round down
table gamma 1/2.2, round up
table srgb
inverse table srgb, 8 bits
END
timeout 120 "$PROGRAM" fit five --within 1 > out 2> err
[ ! -s err ]
grep -q '^Shared depths that meet it: 15-32$' out
