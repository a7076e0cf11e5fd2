# Made-up antenna factors, in dB/m.
scale,log
MHz,dB
200,12
1000,23
