# Made up: well under the limit.
MHz,dBuV
30,8
60,12.5
100,6
150,9
200,5
230,4
450,7.5
900,-2
