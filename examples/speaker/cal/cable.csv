# Made-up cable losses.
scale,linear
MHz,dB
30,0.5
1000,3.8
