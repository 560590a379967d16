grade,step,2027,2028,2029,2030
Custodian,1,18.40,18.91,19.76,20.40
Custodian,2,18.95,19.47,20.32,20.98
Custodian,3,19.52,20.06,20.91,21.58
Custodian,4,20.11,20.66,21.51,22.21
Custodian,5,21.12,21.70,22.55,23.28
Clerk II,1,22.15,22.76,23.61,24.38
Clerk II,2,22.81,23.44,24.29,25.08
Clerk II,3,23.49,24.41,24.99,25.80
Clerk II,4,24.19,24.86,25.71,26.55
Clerk II,5,25.40,26.10,26.95,27.82
Mechanic,1,28.73,29.52,30.37,31.36
Mechanic,2,29.59,30.41,31.26,32.27
Mechanic,3,30.48,31.32,32.17,33.21
Mechanic,4,31.39,32.26,33.11,34.18
Mechanic,5,32.96,33.87,36.00,37.17
Engineer,1,37.90,38.94,39.79,41.09
Engineer,2,39.04,40.11,40.96,42.29
Engineer,3,40.21,41.32,42.17,43.54
Engineer,4,41.42,42.56,43.41,44.82
Engineer,5,43.49,44.69,45.54,47.02
Trainee,1,16.50,16.95,17.80,18.70
Trainee,2,16.75,17.21,18.06,18.96
Trainee,3,17.00,17.47,18.32,19.22
