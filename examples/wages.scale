wage-scale 1
years 2027 2028 2029 2030
round nearest 0.01
apply raises to every-step
build steps on rounded
build raises on unrounded
steps 1 2 3 4 5
grade Custodian base 2027 18.40
grade "Clerk II" base 2027 22.15
grade Mechanic base 2027 28.73
grade Engineer base 2027 37.90
steps 1 2 3
grade Trainee base 2027 16.50
step 3%
step 5% at 5
step 1.5% for Trainee
raise 2.75% at 2028
raise 0.85 at 2029
raise 3.25% at 2030
raise 0.90 at 2030 for Trainee
except "Clerk II" 3 2028 24.41
except Mechanic 5 2029 36.00 onward
