Tonight's tags
  B2  Turtle 1 or Turtle 2

Turtle 1: green turtle, 3 nests, tagged A1, B2
  Night       Activity  Interval                 Beach        Shell     Tags                          Record
  2019-07-01  nest                               Playa Norte  101.0 cm  A1 FL applied, B2 FR applied  north/1 = south/1
  2022-07-03  nest      1098 days (3.0 years)    Playa Norte            A1 FL, B2 FR                  north/2
  2022-07-03  nest      1098 days (3.0 years)    Playa Norte            B2 FR                         south/3
  2052-07-27  nest      10982 days (30.1 years)  Playa Norte            B2 FR                         north/4

Turtle 2: green turtle, 1 nest, tagged A1, B2
  Night       Activity  Interval  Beach        Shell  Tags          Record
  2022-07-15  nest                Playa Norte         A1 FR, B2 FL  north/3

Turtle 3: leatherback, 1 nest, tagged A1
  Night       Activity  Interval  Beach      Shell  Tags   Record
  2021-04-11  nest                Playa Sur         A1 FL  south/2

Contradictions for the projects to review
  - Turtles 1 and 3 share A1, but they're of different species:
      north/1  2019-07-01  nest  Playa Norte  green turtle  101.0 cm  A1 FL applied, B2 FR applied
      south/2  2021-04-11  nest  Playa Sur    leatherback             A1 FL
  - Turtles 1 and 2 share A1, B2, but A1 would have moved to another flipper:
      north/1  2019-07-01  nest  Playa Norte  green turtle  101.0 cm  A1 FL applied, B2 FR applied
      north/3  2022-07-15  nest  Playa Norte  green turtle            A1 FR, B2 FL
  - south/1 is a copy of north/1, but they differ in: night, shell. north/1 was used.
      north/1  2019-07-01  nest  Playa Norte  green turtle  101.0 cm  A1 FL applied, B2 FR applied
      south/1  2019-07-02  nest  Playa Norte  green turtle  110.0 cm  A1 FL, B2 FR
  - north/2 and south/3 give one turtle two nests in a night. They were counted as one.
  - north/4 is dated 2052-07-27, which is in the future.

Likely misreadings (not applied)
  - A1 and B2 on north/3 may have their flippers swapped: 6 readings have them the other way around, and 2 this way.
      To accept: --approve north/3:flipper:A1:FR=FL --approve north/3:flipper:B2:FL=FR
