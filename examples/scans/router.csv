# Made up: a clock harmonic right on the step.
MHz,dBuV
30,8
100,6
200,5
229,7
230,19
231,7
450,3
900,-2
