# Made up: quiet, but it goes beyond the cable table.
MHz,dBuV
30,8
100,6
150,9
200,5
450,3
900,-2
1000,-3
