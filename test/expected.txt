      km  event        loss dB  refl dB  dB/km  since baseline
   3.102  splice          0.12        -  0.200  -
   6.504  reflection      0.45    -42.0  0.200  -
  10.201  group           0.70    -38.6  0.200  -
  14.001  splice          0.08        -  0.200  -
  21.000  splice          0.15        -  0.200  -
  26.007  end           >12.06    -14.0  0.200  -
The fiber ends at 26.007 km.
The total loss is 6.71 dB.
      km  event        loss dB  refl dB  dB/km  since baseline
   3.103  splice          0.12        -  0.200  same
   6.504  reflection      0.45    -42.0  0.200  same
  10.201  group           0.70    -38.6  0.200  same
  14.002  splice          0.62        -  0.200  worse (+0.54 dB)
  16.403  splice          0.90        -  0.201  new
  18.733  end           >11.97        -  0.200  new
The fiber is BROKEN at 18.733 km.
The baseline reached 26.007 km.
The total loss is 6.55 dB.
The cable up to 18.733 km is worse (+1.44 dB).
      km  event        loss dB  refl dB  dB/km  since baseline
   6.504  reflection      0.41    -41.9  0.228  same
  10.282  reflection      0.67    -38.6  0.196  same
  19.360  out of range       -        -  0.220  -
The trace is out of range at 19.360 km.
The baseline reached 26.007 km.
Baseline events that weren't seen: 2.
The total loss is 5.31 dB.
      km  event        loss dB  refl dB  dB/km  since baseline
   3.102  splice          0.12        -  0.200  same
   6.504  reflection      0.45    -35.7  0.200  same
  10.201  group           0.70    -38.6  0.200  same
  14.000  splice          0.08        -  0.200  same
  21.004  reflection      0.15    -46.3  0.343  same
  26.007  end           >12.06    -14.0  0.200  same
The fiber still ends at 26.007 km.
The baseline reached 26.007 km.
The total loss is 7.71 dB.
The cable up to 26.007 km is worse (+1.00 dB).
The reflection at 6.504 km is worse (+6.34 dB).
The section that leads to 21.004 km is worse (+1.00 dB).
The reflection at 21.004 km is worse.
      km  event        loss dB  refl dB  dB/km  since baseline
   3.102  splice          0.12        -  0.200  same
   6.504  reflection      0.45    -42.0  0.200  same
  10.201  group           0.70    -38.6  0.200  same
  14.001  splice          0.08        -  0.200  same
  21.000  splice          0.15        -  0.200  same
  26.007  end           >12.06    -14.0  0.200  same
The fiber still ends at 26.007 km.
The baseline reached 26.007 km.
The total loss is 6.71 dB.
The cable up to 26.007 km is better (-1.00 dB).
The reflection at 6.504 km is better (-6.34 dB).
The section that leads to 21.000 km is better (-1.00 dB).
The reflection at 21.000 km is better.
      km  event        loss dB  refl dB  dB/km  since baseline
   0.000  reflection      0.45    -42.0  0.000  -
   3.701  group           0.70    -38.6  0.200  -
   7.501  splice          0.08        -  0.200  -
  14.500  splice          0.15        -  0.200  -
  19.507  end           >12.06    -14.0  0.200  -
The fiber ends at 19.507 km.
The total loss is 5.28 dB.
      km  event        loss dB  refl dB  dB/km  since baseline
   0.000  reflection      0.45    -42.0  0.000  same
   3.701  group           0.70    -38.6  0.200  same
   7.502  splice          0.62        -  0.200  worse (+0.54 dB)
   9.903  splice          0.90        -  0.201  new
  12.233  end           >11.97        -  0.200  new
The fiber is BROKEN at 12.233 km.
The baseline reached 19.507 km.
The total loss is 5.12 dB.
The cable up to 12.233 km is worse (+1.44 dB).
