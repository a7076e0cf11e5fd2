# Made up: a peak between two rows of the antenna table.
MHz,dBuV
30,8
100,6
150,9
200,5
230,4
450,18.5
900,-2
