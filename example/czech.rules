// Numbers are in font units. This font has 2048 to the em, and 64 to a pixel.
clearance 64
tolerance 32

// Pairs that look right as they are.
reference n n
reference n o
reference o o

// An editor wants this one left alone, though it's under the clearance.
lock ď ? 64

sample loďka lať Ťava loď¹ teď? Tak.
