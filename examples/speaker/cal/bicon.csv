# Made-up antenna factors, in dB/m.
scale,log
MHz,dB
30,16
100,10
300,18
