Lines only in the new report:
7: warning: step was halved

Numbers that differ, worst first:
lines  rel         abs      number
1:1    identifier  -        job@1: 90071992547409920001 -> 90071992547409920002
8:9    0.24        3.2e-09  residual@3: 9.99E-09 -> 1.31E-08
7:8    0.0006      0.06     pressure@2: 101.410 -> 101.470

To pass, a group needs its tolerance with any one limit raised to:
group       failures  tolerance  abs      rel     digits  ulps
job@1       1         digits=1   -        -       -       -
residual@3  1         digits=1   3.2e-09  0.24    320     1879879649500748
pressure@2  1         digits=1   0.06     0.0006  60      4222124650660

DIFFER: 12 numbers compared, 3 tolerated, 3 failed, 1 line unpaired
