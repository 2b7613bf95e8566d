Tonight's tags
  D4  Turtle 1
  X8  Turtle 2
  C3  Turtle 1
  Z0  no sightings

Turtle 1: green turtle, 4 nests, tagged A1, B2, C3, D4
  Night       Activity  Interval               Beach        Shell     Tags                          Record
  2019-07-01  nest                             Playa Sur    101.0 cm  A1 FL applied, B2 FR applied  south/1
  2022-07-03  nest      1098 days (3.0 years)  Playa Norte  102.2 cm  A1 FL, C3 FR applied          north/1
  2022-07-15  nest      12 days                Playa Norte            A1 FL, C3 FR                  north/2 = south/2
  2025-08-02  nest      1114 days (3.0 years)  Playa Sur    103.5 cm  D4 FL applied, C3 FR          south/3

Turtle 2: green turtle, 1 nest, tagged X8, Y9
  Night       Activity  Interval  Beach        Shell  Tags                          Record
  2025-08-09  nest                Playa Norte         X8 FL applied, Y9 FR applied  north/3
