# Made-up antenna factors, with a cable included.
scale,log
MHz,dB
30,19
100,11
1000,27
