# Made-up antenna factors, in dB/m.
scale,log
MHz,dB
30,18
100,10
200,11
1000,24
2000,28
