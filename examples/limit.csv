# A made-up limit in dBuV/m, with a slope and a step. It's from no standard.
scale,log
from_MHz,to_MHz,from_dB,to_dB
30,100,45,30
100,230,30,30
230,1000,37,37
