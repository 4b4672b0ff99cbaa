# A made-up 0.6 m dish for 7 GHz.
GAIN 31
# degrees  dB below boresight
0     0
2.3   3
6     16
20    27
60    36
100   54
180   56
