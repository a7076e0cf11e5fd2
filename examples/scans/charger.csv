# Made up: a peak under the limit's slope.
MHz,dBuV
30,8
60,22.5
100,6
150,9
200,5
230,4
450,3
900,-2
