# Made-up cable losses. They stop short of the limit line's end.
scale,linear
MHz,dB
30,0.5
230,1.5
930,3.6
