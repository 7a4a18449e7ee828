# Why dark gradients develop bands: keep linear light in 8 bits, and then go back to sRGB.
# Change the first step to 12 bits, and the round trip becomes lossless.
input 8 bits

table srgb, 8 bits, round nearest
inverse table srgb, 8 bits, round nearest
