# ITU-R BT.709, with a D65 white
red   0.640  0.330
green 0.300  0.600
blue  0.150  0.060
white 0.3127 0.3290
