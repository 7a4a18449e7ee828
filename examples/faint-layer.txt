# Why faint layers turn gray: store a color premultiplied, and then ask for it back.
input 8 bits
opacity 8 bits, from 1 to 255

multiply by opacity, round nearest
divide by opacity, round nearest
