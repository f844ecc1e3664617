job 90071992547409920001
total energy = -76.0267603 Ha
drift = 1.0e-17

step  pressure  residual
   1   101.325  1.25E-03
   2   101.410  4.10E-06
   3   101.412  9.99E-09
