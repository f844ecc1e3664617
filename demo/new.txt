job 90071992547409920002
total energy = -76.0267604 Ha
drift = -2.0e-17

step  pressure  residual
   1   101.326  1.25E-03
warning: step was halved
   2   101.470  4.10E-06
   3   101.412  1.31E-08
