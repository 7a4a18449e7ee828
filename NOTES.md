# Notes

## Open questions
- **What is the exact value of a brightness curve?** Gamma curves aren't fractions. So a table *is*
  its entries, joined by straight lines, and the reference follows those lines exactly. The distance
  between a table and the ideal curve isn't counted as rounding error.
- **Does opacity 0 count in a round trip?** Yes, since the spec says "every value". A pipeline can
  test a narrower range of opacities, and the verdict then names that range.
- **What is "the tested channel"?** One channel, with every shade at every opacity. Channels don't
  affect each other, so a color is traced as three shades.

## Rules that must always hold
1. The worst error that I'm shown is the true maximum: no shade and opacity does worse.
2. The input that's shown with the worst error really produces it.
3. A round trip is called lossless only if every value comes back unchanged.
4. The reference is exact. It never rounds or overflows, however long my pipeline is.
5. Each step rounds the way that I asked, and never moves a value by a whole level.
6. The count of surviving shades is the number of different values that come out.
7. The steps' shares of the blame add up to the error.
