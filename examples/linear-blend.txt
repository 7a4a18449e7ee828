# Blend onto a dark gray in linear light, for a display with 6 bits in each channel.
input 8 bits
opacity 8 bits

table srgb, 10 bits, round nearest
multiply by opacity, round down
over 1% at opacity, round down
inverse table srgb, 8 bits, round nearest
convert to 6 bits, round nearest
