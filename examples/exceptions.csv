grade,step,year,proposed,by rule,difference,note
Clerk II,3,2028,24.41,24.14,0.27,
Mechanic,5,2029,36.00,34.72,1.28,later wages build on this
