# Made up: well over the limit.
MHz,dBuV
30,20
60,31
100,18
150,24
200,12
450,3
900,-2
