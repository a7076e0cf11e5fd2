# A made-up preamplifier. A gain is negative.
scale,log
MHz,dB
100,-21
1000,-19
