# DCI-P3, with the cinema's own white
red   0.680 0.320
green 0.265 0.690
blue  0.150 0.060
white 0.314 0.351
