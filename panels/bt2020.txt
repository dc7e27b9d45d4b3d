# ITU-R BT.2020, with a D65 white
red   0.708  0.292
green 0.170  0.797
blue  0.131  0.046
white 0.3127 0.3290
