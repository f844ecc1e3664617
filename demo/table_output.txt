Numbers that differ, worst first:
lines  rel      abs     number
5:5    3.1e-05  0.0023  energy@2: -76.0268 -> -76.0291

To pass, a group needs its tolerance with any one limit raised to:
group     failures  tolerance  abs     rel      digits  ulps
energy@2  1         abs=0.001  0.0023  3.1e-05  23      161848111609

DIFFER: 5 numbers compared, 1 tolerated, 1 failed, 0 lines unpaired, 3 numbers ignored
