# A made-up 1.8 m dish for 7 GHz.
GAIN 40.5
# degrees  dB below boresight
0     0
0.8   3
2     18
5     26
20    38
60    46
100   64
180   66
