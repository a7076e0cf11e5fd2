MHz,dBuV
30,9
120,14.5
230,7
