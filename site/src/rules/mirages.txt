1 noon | ground 20° 5.5m | lighthouse | oasis 28m 5km, *aqueduct 28m 5km, mesa 28m 5km, oasis 31m 5.5km, aqueduct 31m 5.5km, mesa 31m 5.5km
2 dusk | ground 18° 4m, aloft -3° 11.5m | windmill | *mesa 28m 5.5km, elephant 28m 5.5km, ziggurat 28m 5.5km, mesa 31m 6km, elephant 31m 6km, ziggurat 31m 6km
3 dawn | ground 23° 4.5m, aloft -2° 8m, aloft 2° 17m | turret | oasis 29m 5km, mesa 29m 5km, ziggurat 29m 5km, *oasis 32m 5.5km, mesa 32m 5.5km, ziggurat 32m 5.5km
4 noon | ground 22° 3.5m | pagoda | fort 25m 5.5km, tortoise 25m 5.5km, *aqueduct 25m 5.5km, fort 27m 6km, tortoise 27m 6km, aqueduct 27m 6km
5 dusk | ground 25° 3.5m, aloft 2° 11.5m | clock_tower | fort 16m 3km, oasis 16m 3km, ship 16m 3km, fort 18m 3.5km, *oasis 18m 3.5km, ship 18m 3.5km
6 dawn | ground 23° 4.5m, aloft 2° 7.5m, aloft -4° 14m | lighthouse | *elephant 30m 5km, tortoise 30m 5km, ship 30m 5km, elephant 37m 6km, tortoise 37m 6km, ship 37m 6km
7 noon | ground 25° 4m | windmill | oasis 24m 4km, fort 24m 4km, tortoise 24m 4km, oasis 27m 4.5km, fort 27m 4.5km, *tortoise 27m 4.5km
8 dusk | ground 17° 3.5m, aloft -3° 14m | turret | elephant 19m 4.5km, oasis 19m 4.5km, ship 19m 4.5km, elephant 21m 5km, *oasis 21m 5km, ship 21m 5km
9 dawn | ground 21° 5m, aloft 2° 10m, aloft -3° 16m | pagoda | mesa 22m 4.5km, fort 22m 4.5km, ship 22m 4.5km, *mesa 25m 5km, fort 25m 5km, ship 25m 5km
10 noon | ground 16° 4m | clock_tower | tortoise 24m 5km, ziggurat 24m 5km, fort 24m 5km, *tortoise 28m 6km, ziggurat 28m 6km, fort 28m 6km
11 dusk | ground 18° 3.5m, aloft -3° 8m | watchtower | ship 21m 5km, *mesa 21m 5km, ziggurat 21m 5km, ship 23m 5.5km, mesa 23m 5.5km, ziggurat 23m 5.5km
12 dawn | ground 18° 4m, aloft -2° 8m, aloft 2° 14m | windmill | fort 24m 5km, *elephant 24m 5km, tortoise 24m 5km, fort 27m 5.5km, elephant 27m 5.5km, tortoise 27m 5.5km
13 noon | ground 15° 5m | turret | ship 27m 5.5km, elephant 27m 5.5km, tortoise 27m 5.5km, ship 30m 6km, elephant 30m 6km, *tortoise 30m 6km
14 dusk | ground 23° 4m, aloft -4° 11.5m | pagoda | oasis 28m 5km, mesa 28m 5km, *tortoise 28m 5km, oasis 31m 5.5km, mesa 31m 5.5km, tortoise 31m 5.5km
15 dawn | ground 15° 3.5m, aloft -4° 7.5m, aloft 2° 14.5m | clock_tower | oasis 22m 4.5km, *ziggurat 22m 4.5km, ship 22m 4.5km, oasis 24m 5km, ziggurat 24m 5km, ship 24m 5km
16 noon | ground 19° 3.5m | watchtower | tortoise 15m 3.5km, *ship 15m 3.5km, mesa 15m 3.5km, tortoise 17m 4km, ship 17m 4km, mesa 17m 4km
17 dusk | ground 25° 4m, aloft -2° 13.5m | lighthouse | oasis 20m 4km, mesa 20m 4km, *tortoise 20m 4km, oasis 23m 4.5km, mesa 23m 4.5km, tortoise 23m 4.5km
18 dawn | ground 23° 5m, aloft 4° 10m, aloft -2° 16m | turret | *oasis 24m 5km, elephant 24m 5km, aqueduct 24m 5km, oasis 27m 5.5km, elephant 27m 5.5km, aqueduct 27m 5.5km
19 noon | ground 19° 3.5m | pagoda | *elephant 22m 5km, aqueduct 22m 5km, fort 22m 5km, elephant 24m 5.5km, aqueduct 24m 5.5km, fort 24m 5.5km
20 dusk | ground 24° 5m, aloft -3° 14m | clock_tower | oasis 27m 4.5km, fort 27m 4.5km, mesa 27m 4.5km, oasis 33m 5.5km, *fort 33m 5.5km, mesa 33m 5.5km
21 dawn | ground 23° 4.5m, aloft 3° 10m, aloft -2° 17m | watchtower | mesa 19m 3.5km, elephant 19m 3.5km, ship 19m 3.5km, mesa 22m 4km, elephant 22m 4km, *ship 22m 4km
22 noon | ground 22° 3.5m | lighthouse | *tortoise 25m 5.5km, ship 25m 5.5km, fort 25m 5.5km, tortoise 27m 6km, ship 27m 6km, fort 27m 6km
23 dusk | ground 16° 5m, aloft -2° 11.5m | windmill | ziggurat 26m 5km, *mesa 26m 5km, ship 26m 5km, ziggurat 29m 5.5km, mesa 29m 5.5km, ship 29m 5.5km
24 dawn | ground 18° 6m, aloft -2° 9.5m, aloft 3° 14m | pagoda | elephant 30m 5.5km, mesa 30m 5.5km, *oasis 30m 5.5km, elephant 33m 6km, mesa 33m 6km, oasis 33m 6km
25 noon | ground 19° 3.5m | clock_tower | *tortoise 18m 4km, ziggurat 18m 4km, ship 18m 4km, tortoise 20m 4.5km, ziggurat 20m 4.5km, ship 20m 4.5km
26 dusk | ground 15° 4m, aloft -2° 14m | watchtower | ship 18m 4km, aqueduct 18m 4km, ziggurat 18m 4km, ship 21m 4.5km, aqueduct 21m 4.5km, *ziggurat 21m 4.5km
27 dawn | ground 19° 6m, aloft 4° 8m, aloft -4° 16.5m | lighthouse | fort 24m 4.5km, elephant 24m 4.5km, aqueduct 24m 4.5km, fort 27m 5km, elephant 27m 5km, *aqueduct 27m 5km
28 noon | ground 21° 4.5m | windmill | ship 24m 4.5km, aqueduct 24m 4.5km, fort 24m 4.5km, ship 27m 5km, *aqueduct 27m 5km, fort 27m 5km
29 dusk | ground 17° 5.5m, aloft 3° 11m | turret | *oasis 25m 5km, ship 25m 5km, elephant 25m 5km, oasis 28m 5.5km, ship 28m 5.5km, elephant 28m 5.5km
30 dawn | ground 18° 6m, aloft 3° 10m, aloft -3° 16m | clock_tower | mesa 26m 5km, fort 26m 5km, ziggurat 26m 5km, *mesa 32m 6km, fort 32m 6km, ziggurat 32m 6km
31 noon | ground 21° 4m | watchtower | oasis 19m 3.5km, aqueduct 19m 3.5km, *ship 19m 3.5km, oasis 22m 4km, aqueduct 22m 4km, ship 22m 4km
32 dusk | ground 22° 4m, aloft 4° 12m | lighthouse | *oasis 20m 4km, ziggurat 20m 4km, ship 20m 4km, oasis 22m 4.5km, ziggurat 22m 4.5km, ship 22m 4.5km
33 dawn | ground 19° 4m, aloft -2° 8.5m, aloft 3° 15.5m | windmill | fort 23m 4.5km, oasis 23m 4.5km, *mesa 23m 4.5km, fort 25m 5km, oasis 25m 5km, mesa 25m 5km
34 noon | ground 20° 5m | turret | oasis 29m 5km, aqueduct 29m 5km, ship 29m 5km, *oasis 32m 5.5km, aqueduct 32m 5.5km, ship 32m 5.5km
35 dusk | ground 17° 6m, aloft 4° 10m | pagoda | fort 24m 5.5km, oasis 24m 5.5km, ship 24m 5.5km, fort 27m 6km, *oasis 27m 6km, ship 27m 6km
36 dawn | ground 19° 3.5m, aloft -4° 9m, aloft 3° 16m | watchtower | oasis 24m 5km, tortoise 24m 5km, mesa 24m 5km, oasis 26m 5.5km, *tortoise 26m 5.5km, mesa 26m 5.5km
37 noon | ground 23° 5m | lighthouse | mesa 28m 5km, *aqueduct 28m 5km, elephant 28m 5km, mesa 31m 5.5km, aqueduct 31m 5.5km, elephant 31m 5.5km
38 dusk | ground 20° 5.5m, aloft 3° 12.5m | windmill | mesa 26m 5km, ship 26m 5km, ziggurat 26m 5km, mesa 29m 5.5km, *ship 29m 5.5km, ziggurat 29m 5.5km
39 dawn | ground 25° 4m, aloft -2° 7.5m, aloft 3° 14.5m | turret | mesa 23m 4km, aqueduct 23m 4km, ship 23m 4km, mesa 26m 4.5km, *aqueduct 26m 4.5km, ship 26m 4.5km
40 noon | ground 22° 5m | pagoda | mesa 27m 4.5km, *ship 27m 4.5km, fort 27m 4.5km, mesa 30m 5km, ship 30m 5km, fort 30m 5km
41 dusk | ground 21° 3.5m, aloft -2° 14m | clock_tower | oasis 21m 5km, *ship 21m 5km, mesa 21m 5km, oasis 23m 5.5km, ship 23m 5.5km, mesa 23m 5.5km
42 dawn | ground 18° 5.5m, aloft 3° 7.5m, aloft -3° 15m | lighthouse | mesa 27m 5km, ziggurat 27m 5km, elephant 27m 5km, *mesa 30m 5.5km, ziggurat 30m 5.5km, elephant 30m 5.5km
43 noon | ground 25° 4m | windmill | *aqueduct 27m 5km, tortoise 27m 5km, elephant 27m 5km, aqueduct 30m 5.5km, tortoise 30m 5.5km, elephant 30m 5.5km
44 dusk | ground 25° 4.5m, aloft 2° 13.5m | turret | elephant 30m 5.5km, oasis 30m 5.5km, mesa 30m 5.5km, elephant 33m 6km, oasis 33m 6km, *mesa 33m 6km
45 dawn | ground 19° 4m, aloft -4° 9m, aloft 2° 14m | pagoda | ship 29m 5.5km, mesa 29m 5.5km, ziggurat 29m 5.5km, ship 32m 6km, *mesa 32m 6km, ziggurat 32m 6km
46 noon | ground 17° 3.5m | clock_tower | oasis 13m 3km, *mesa 13m 3km, ziggurat 13m 3km, oasis 15m 3.5km, mesa 15m 3.5km, ziggurat 15m 3.5km
47 dusk | ground 19° 5m, aloft 3° 8.5m | watchtower | ziggurat 21m 5km, oasis 21m 5km, fort 21m 5km, *ziggurat 26m 6km, oasis 26m 6km, fort 26m 6km
48 dawn | ground 24° 4.5m, aloft 2° 8.5m, aloft -2° 15.5m | windmill | tortoise 29m 5km, aqueduct 29m 5km, elephant 29m 5km, *tortoise 32m 5.5km, aqueduct 32m 5.5km, elephant 32m 5.5km
49 noon | ground 23° 4.5m | turret | oasis 27m 5km, fort 27m 5km, *aqueduct 27m 5km, oasis 32m 6km, fort 32m 6km, aqueduct 32m 6km
50 dusk | ground 25° 4.5m, aloft 4° 10.5m | pagoda | ship 21m 4km, ziggurat 21m 4km, fort 21m 4km, *ship 24m 4.5km, ziggurat 24m 4.5km, fort 24m 4.5km
51 dawn | ground 23° 4m, aloft -3° 9m, aloft 4° 16.5m | clock_tower | fort 23m 4km, elephant 23m 4km, *oasis 23m 4km, fort 28m 5km, elephant 28m 5km, oasis 28m 5km
52 noon | ground 23° 4m | watchtower | aqueduct 20m 3.5km, mesa 20m 3.5km, fort 20m 3.5km, aqueduct 23m 4km, *mesa 23m 4km, fort 23m 4km
53 dusk | ground 22° 4m, aloft 3° 14m | lighthouse | tortoise 25m 5.5km, ship 25m 5.5km, mesa 25m 5.5km, *tortoise 27m 6km, ship 27m 6km, mesa 27m 6km
54 dawn | ground 19° 4.5m, aloft -2° 7m, aloft 2° 15.5m | turret | fort 30m 5.5km, ship 30m 5.5km, oasis 30m 5.5km, fort 33m 6km, *ship 33m 6km, oasis 33m 6km
55 noon | ground 18° 4.5m | pagoda | *ziggurat 24m 5km, mesa 24m 5km, tortoise 24m 5km, ziggurat 26m 5.5km, mesa 26m 5.5km, tortoise 26m 5.5km
56 dusk | ground 23° 4.5m, aloft 2° 8m | clock_tower | aqueduct 26m 5.5km, oasis 26m 5.5km, mesa 26m 5.5km, aqueduct 29m 6km, *oasis 29m 6km, mesa 29m 6km
57 dawn | ground 15° 3.5m, aloft -2° 8.5m, aloft 2° 16m | watchtower | *ship 18m 4km, tortoise 18m 4km, elephant 18m 4km, ship 20m 4.5km, tortoise 20m 4.5km, elephant 20m 4.5km
58 noon | ground 15° 4.5m | lighthouse | ziggurat 19m 4.5km, elephant 19m 4.5km, *mesa 19m 4.5km, ziggurat 21m 5km, elephant 21m 5km, mesa 21m 5km
59 dusk | ground 16° 5m, aloft 3° 11m | windmill | *oasis 22m 5km, ziggurat 22m 5km, fort 22m 5km, oasis 24m 5.5km, ziggurat 24m 5.5km, fort 24m 5.5km
60 dawn | ground 17° 6m, aloft 4° 7m, aloft -2° 14.5m | pagoda | ziggurat 28m 5.5km, oasis 28m 5.5km, *fort 28m 5.5km, ziggurat 31m 6km, oasis 31m 6km, fort 31m 6km
61 noon | ground 21° 4m | clock_tower | tortoise 24m 5.5km, aqueduct 24m 5.5km, *elephant 24m 5.5km, tortoise 26m 6km, aqueduct 26m 6km, elephant 26m 6km
62 dusk | ground 15° 4.5m, aloft -3° 8m | watchtower | fort 29m 5.5km, tortoise 29m 5.5km, *aqueduct 29m 5.5km, fort 32m 6km, tortoise 32m 6km, aqueduct 32m 6km
63 dawn | ground 25° 4.5m, aloft 3° 9m, aloft -2° 14.5m | lighthouse | oasis 26m 5km, elephant 26m 5km, ship 26m 5km, oasis 32m 6km, *elephant 32m 6km, ship 32m 6km
64 noon | ground 17° 5m | windmill | mesa 23m 4.5km, *elephant 23m 4.5km, ziggurat 23m 4.5km, mesa 26m 5km, elephant 26m 5km, ziggurat 26m 5km
65 dusk | ground 25° 4.5m, aloft 3° 8m | turret | aqueduct 16m 3km, tortoise 16m 3km, elephant 16m 3km, *aqueduct 19m 3.5km, tortoise 19m 3.5km, elephant 19m 3.5km
66 dawn | ground 22° 4m, aloft -3° 8m, aloft 2° 15m | clock_tower | aqueduct 28m 5km, mesa 28m 5km, elephant 28m 5km, *aqueduct 30m 5.5km, mesa 30m 5.5km, elephant 30m 5.5km
67 noon | ground 20° 4m | watchtower | aqueduct 21m 4km, tortoise 21m 4km, *ziggurat 21m 4km, aqueduct 24m 4.5km, tortoise 24m 4.5km, ziggurat 24m 4.5km
68 dusk | ground 19° 4m, aloft -4° 12.5m | lighthouse | oasis 25m 5km, elephant 25m 5km, *ziggurat 25m 5km, oasis 28m 5.5km, elephant 28m 5.5km, ziggurat 28m 5.5km
69 dawn | ground 23° 3.5m, aloft -4° 7m, aloft 3° 14.5m | windmill | *tortoise 22m 5km, ship 22m 5km, oasis 22m 5km, tortoise 24m 5.5km, ship 24m 5.5km, oasis 24m 5.5km
70 noon | ground 16° 5m | turret | ziggurat 24m 5km, tortoise 24m 5km, oasis 24m 5km, *ziggurat 29m 6km, tortoise 29m 6km, oasis 29m 6km
71 dusk | ground 25° 3.5m, aloft -2° 9m | pagoda | elephant 22m 5km, ship 22m 5km, *oasis 22m 5km, elephant 24m 5.5km, ship 24m 5.5km, oasis 24m 5.5km
72 dawn | ground 18° 6m, aloft 3° 8.5m, aloft -3° 17m | watchtower | oasis 23m 4.5km, ziggurat 23m 4.5km, *ship 23m 4.5km, oasis 26m 5km, ziggurat 26m 5km, ship 26m 5km
73 noon | ground 25° 3.5m | lighthouse | tortoise 25m 5.5km, ship 25m 5.5km, mesa 25m 5.5km, tortoise 27m 6km, ship 27m 6km, *mesa 27m 6km
74 dusk | ground 24° 3.5m, aloft -2° 12m | windmill | ship 25m 5.5km, elephant 25m 5.5km, aqueduct 25m 5.5km, *ship 27m 6km, elephant 27m 6km, aqueduct 27m 6km
75 dawn | ground 23° 5m, aloft -2° 9.5m, aloft 3° 15m | turret | tortoise 28m 5km, fort 28m 5km, elephant 28m 5km, tortoise 31m 5.5km, fort 31m 5.5km, *elephant 31m 5.5km
76 noon | ground 17° 5m | pagoda | aqueduct 27m 5km, mesa 27m 5km, ship 27m 5km, aqueduct 30m 5.5km, mesa 30m 5.5km, *ship 30m 5.5km
77 dusk | ground 20° 3.5m, aloft -2° 9m | clock_tower | ziggurat 15m 3.5km, fort 15m 3.5km, oasis 15m 3.5km, ziggurat 20m 4.5km, fort 20m 4.5km, *oasis 20m 4.5km
78 dawn | ground 20° 6m, aloft 4° 7.5m, aloft -4° 15.5m | lighthouse | tortoise 23m 4.5km, fort 23m 4.5km, elephant 23m 4.5km, *tortoise 26m 5km, fort 26m 5km, elephant 26m 5km
79 noon | ground 24° 4m | windmill | mesa 20m 3.5km, ziggurat 20m 3.5km, tortoise 20m 3.5km, mesa 23m 4km, *ziggurat 23m 4km, tortoise 23m 4km
80 dusk | ground 17° 5.5m, aloft 3° 8m | turret | *aqueduct 24m 5.5km, elephant 24m 5.5km, ship 24m 5.5km, aqueduct 27m 6km, elephant 27m 6km, ship 27m 6km
81 dawn | ground 21° 5.5m, aloft 3° 9m, aloft -4° 17m | pagoda | ziggurat 32m 5.5km, *tortoise 32m 5.5km, aqueduct 32m 5.5km, ziggurat 35m 6km, tortoise 35m 6km, aqueduct 35m 6km
82 noon | ground 22° 4m | clock_tower | ship 27m 5km, *tortoise 27m 5km, aqueduct 27m 5km, ship 33m 6km, tortoise 33m 6km, aqueduct 33m 6km
83 dusk | ground 22° 5m, aloft 2° 14m | watchtower | ziggurat 29m 5.5km, *aqueduct 29m 5.5km, fort 29m 5.5km, ziggurat 32m 6km, aqueduct 32m 6km, fort 32m 6km
84 dawn | ground 17° 5m, aloft 3° 10m, aloft -2° 14m | windmill | oasis 21m 4.5km, *elephant 21m 4.5km, aqueduct 21m 4.5km, oasis 24m 5km, elephant 24m 5km, aqueduct 24m 5km
85 noon | ground 25° 3.5m | turret | oasis 22m 5km, aqueduct 22m 5km, ziggurat 22m 5km, oasis 26m 6km, *aqueduct 26m 6km, ziggurat 26m 6km
86 dusk | ground 25° 3.5m, aloft -3° 13m | pagoda | aqueduct 23m 5km, oasis 23m 5km, *ship 23m 5km, aqueduct 25m 5.5km, oasis 25m 5.5km, ship 25m 5.5km
87 dawn | ground 22° 4.5m, aloft 2° 7m, aloft -2° 15m | clock_tower | tortoise 16m 3km, ziggurat 16m 3km, fort 16m 3km, tortoise 19m 3.5km, *ziggurat 19m 3.5km, fort 19m 3.5km
88 noon | ground 21° 4m | watchtower | ziggurat 19m 3.5km, elephant 19m 3.5km, ship 19m 3.5km, *ziggurat 22m 4km, elephant 22m 4km, ship 22m 4km
89 dusk | ground 23° 3.5m, aloft -4° 11.5m | lighthouse | ship 21m 4.5km, *ziggurat 21m 4.5km, aqueduct 21m 4.5km, ship 26m 5.5km, ziggurat 26m 5.5km, aqueduct 26m 5.5km
90 dawn | ground 23° 5.5m, aloft 4° 7.5m, aloft -2° 17m | turret | oasis 22m 4km, *ziggurat 22m 4km, ship 22m 4km, oasis 25m 4.5km, ziggurat 25m 4.5km, ship 25m 4.5km
91 noon | ground 23° 4m | pagoda | *aqueduct 25m 4.5km, tortoise 25m 4.5km, ziggurat 25m 4.5km, aqueduct 31m 5.5km, tortoise 31m 5.5km, ziggurat 31m 5.5km
92 dusk | ground 24° 4.5m, aloft 4° 13.5m | clock_tower | oasis 25m 5km, *aqueduct 25m 5km, mesa 25m 5km, oasis 30m 6km, aqueduct 30m 6km, mesa 30m 6km
93 dawn | ground 22° 5m, aloft 2° 7.5m, aloft -2° 17m | watchtower | ziggurat 26m 4.5km, fort 26m 4.5km, ship 26m 4.5km, *ziggurat 33m 5.5km, fort 33m 5.5km, ship 33m 5.5km
94 noon | ground 25° 4m | lighthouse | *ship 26m 4.5km, mesa 26m 4.5km, fort 26m 4.5km, ship 35m 6km, mesa 35m 6km, fort 35m 6km
95 dusk | ground 21° 5m, aloft 4° 12.5m | windmill | ziggurat 23m 5km, *oasis 23m 5km, aqueduct 23m 5km, ziggurat 28m 6km, oasis 28m 6km, aqueduct 28m 6km
96 dawn | ground 19° 5.5m, aloft 2° 8.5m, aloft -2° 15.5m | pagoda | *mesa 27m 5km, fort 27m 5km, aqueduct 27m 5km, mesa 30m 5.5km, fort 30m 5.5km, aqueduct 30m 5.5km
97 noon | ground 25° 4m | clock_tower | *ziggurat 25m 5km, ship 25m 5km, aqueduct 25m 5km, ziggurat 28m 5.5km, ship 28m 5.5km, aqueduct 28m 5.5km
98 dusk | ground 21° 3.5m, aloft 4° 11.5m | watchtower | ziggurat 17m 4km, *tortoise 17m 4km, aqueduct 17m 4km, ziggurat 19m 4.5km, tortoise 19m 4.5km, aqueduct 19m 4.5km
99 dawn | ground 17° 6m, aloft 4° 7.5m, aloft -4° 14m | lighthouse | fort 18m 4km, *aqueduct 18m 4km, ship 18m 4km, fort 21m 4.5km, aqueduct 21m 4.5km, ship 21m 4.5km
100 noon | ground 22° 3.5m | windmill | mesa 17m 4km, ship 17m 4km, aqueduct 17m 4km, *mesa 19m 4.5km, ship 19m 4.5km, aqueduct 19m 4.5km
101 dusk | ground 18° 4m, aloft -2° 9m | turret | mesa 22m 4.5km, elephant 22m 4.5km, *oasis 22m 4.5km, mesa 24m 5km, elephant 24m 5km, oasis 24m 5km
102 dawn | ground 21° 4.5m, aloft 2° 8m, aloft -3° 16m | clock_tower | oasis 14m 3km, elephant 14m 3km, *ship 14m 3km, oasis 17m 3.5km, elephant 17m 3.5km, ship 17m 3.5km
103 noon | ground 21° 4.5m | watchtower | fort 27m 5km, tortoise 27m 5km, ziggurat 27m 5km, *fort 32m 6km, tortoise 32m 6km, ziggurat 32m 6km
104 dusk | ground 17° 4m, aloft 3° 12m | lighthouse | elephant 16m 3.5km, oasis 16m 3.5km, mesa 16m 3.5km, elephant 18m 4km, *oasis 18m 4km, mesa 18m 4km
105 dawn | ground 17° 4m, aloft -3° 10m, aloft 2° 17m | windmill | ziggurat 24m 4.5km, tortoise 24m 4.5km, ship 24m 4.5km, ziggurat 26m 5km, tortoise 26m 5km, *ship 26m 5km
106 noon | ground 22° 4.5m | turret | aqueduct 19m 3.5km, ziggurat 19m 3.5km, *tortoise 19m 3.5km, aqueduct 22m 4km, ziggurat 22m 4km, tortoise 22m 4km
107 dusk | ground 20° 5m, aloft 4° 13.5m | pagoda | *aqueduct 27m 5km, ship 27m 5km, fort 27m 5km, aqueduct 30m 5.5km, ship 30m 5.5km, fort 30m 5.5km
108 dawn | ground 21° 5m, aloft -2° 8.5m, aloft 4° 14m | watchtower | fort 24m 4.5km, *elephant 24m 4.5km, ziggurat 24m 4.5km, fort 27m 5km, elephant 27m 5km, ziggurat 27m 5km
109 noon | ground 18° 4.5m | lighthouse | oasis 27m 5km, elephant 27m 5km, *tortoise 27m 5km, oasis 30m 5.5km, elephant 30m 5.5km, tortoise 30m 5.5km
110 dusk | ground 22° 3.5m, aloft -4° 13.5m | windmill | aqueduct 14m 3km, ship 14m 3km, fort 14m 3km, *aqueduct 17m 3.5km, ship 17m 3.5km, fort 17m 3.5km
111 dawn | ground 17° 5m, aloft 2° 7.5m, aloft -2° 16m | turret | elephant 22m 5km, tortoise 22m 5km, *aqueduct 22m 5km, elephant 25m 5.5km, tortoise 25m 5.5km, aqueduct 25m 5.5km
112 noon | ground 22° 4m | pagoda | tortoise 29m 5.5km, *elephant 29m 5.5km, oasis 29m 5.5km, tortoise 32m 6km, elephant 32m 6km, oasis 32m 6km
113 dusk | ground 18° 4m, aloft -2° 13m | clock_tower | ship 20m 4km, elephant 20m 4km, aqueduct 20m 4km, ship 23m 4.5km, elephant 23m 4.5km, *aqueduct 23m 4.5km
114 dawn | ground 25° 4.5m, aloft -4° 9m, aloft 4° 14m | lighthouse | elephant 27m 5km, ziggurat 27m 5km, tortoise 27m 5km, elephant 30m 5.5km, ziggurat 30m 5.5km, *tortoise 30m 5.5km
115 noon | ground 16° 4m | windmill | *ship 24m 5km, fort 24m 5km, mesa 24m 5km, ship 29m 6km, fort 29m 6km, mesa 29m 6km
116 dusk | ground 18° 5m, aloft 3° 14m | turret | elephant 26m 5km, mesa 26m 5km, tortoise 26m 5km, *elephant 31m 6km, mesa 31m 6km, tortoise 31m 6km
117 dawn | ground 19° 5.5m, aloft 2° 10m, aloft -2° 16.5m | pagoda | ziggurat 31m 5.5km, mesa 31m 5.5km, ship 31m 5.5km, ziggurat 34m 6km, *mesa 34m 6km, ship 34m 6km
118 noon | ground 24° 4m | clock_tower | ship 25m 4.5km, ziggurat 25m 4.5km, fort 25m 4.5km, ship 31m 5.5km, *ziggurat 31m 5.5km, fort 31m 5.5km
119 dusk | ground 21° 5.5m, aloft 4° 8m | watchtower | tortoise 29m 5.5km, oasis 29m 5.5km, ziggurat 29m 5.5km, tortoise 32m 6km, *oasis 32m 6km, ziggurat 32m 6km
120 dawn | ground 18° 4.5m, aloft -4° 7.5m, aloft 3° 14m | windmill | ship 28m 5km, *oasis 28m 5km, aqueduct 28m 5km, ship 31m 5.5km, oasis 31m 5.5km, aqueduct 31m 5.5km
121 noon | ground 19° 4m | turret | fort 23m 5km, aqueduct 23m 5km, tortoise 23m 5km, fort 25m 5.5km, aqueduct 25m 5.5km, *tortoise 25m 5.5km
122 dusk | ground 18° 5.5m, aloft 2° 11m | pagoda | ziggurat 28m 5.5km, ship 28m 5.5km, oasis 28m 5.5km, ziggurat 31m 6km, ship 31m 6km, *oasis 31m 6km
123 dawn | ground 24° 4m, aloft 2° 8m, aloft -3° 16.5m | clock_tower | ship 22m 5km, tortoise 22m 5km, *aqueduct 22m 5km, ship 24m 5.5km, tortoise 24m 5.5km, aqueduct 24m 5.5km
124 noon | ground 16° 5m | watchtower | *elephant 22m 4.5km, mesa 22m 4.5km, oasis 22m 4.5km, elephant 24m 5km, mesa 24m 5km, oasis 24m 5km
125 dusk | ground 17° 3.5m, aloft -4° 8m | lighthouse | ziggurat 23m 4.5km, oasis 23m 4.5km, *aqueduct 23m 4.5km, ziggurat 26m 5km, oasis 26m 5km, aqueduct 26m 5km
126 dawn | ground 23° 4.5m, aloft -3° 8m, aloft 3° 14m | turret | oasis 25m 4.5km, *ziggurat 25m 4.5km, mesa 25m 4.5km, oasis 28m 5km, ziggurat 28m 5km, mesa 28m 5km
127 noon | ground 19° 4m | pagoda | fort 20m 4.5km, tortoise 20m 4.5km, mesa 20m 4.5km, fort 22m 5km, tortoise 22m 5km, *mesa 22m 5km
128 dusk | ground 25° 3.5m, aloft -3° 12m | clock_tower | elephant 30m 5.5km, fort 30m 5.5km, aqueduct 30m 5.5km, elephant 33m 6km, fort 33m 6km, *aqueduct 33m 6km
129 dawn | ground 24° 4m, aloft -3° 7.5m, aloft 4° 17m | watchtower | elephant 20m 3.5km, ziggurat 20m 3.5km, oasis 20m 3.5km, elephant 22m 4km, *ziggurat 22m 4km, oasis 22m 4km
130 noon | ground 18° 4m | lighthouse | mesa 18m 3.5km, tortoise 18m 3.5km, oasis 18m 3.5km, *mesa 21m 4km, tortoise 21m 4km, oasis 21m 4km
131 dusk | ground 22° 4m, aloft -4° 12.5m | windmill | ship 17m 3.5km, elephant 17m 3.5km, aqueduct 17m 3.5km, ship 20m 4km, elephant 20m 4km, *aqueduct 20m 4km
132 dawn | ground 25° 5.5m, aloft 3° 8m, aloft -2° 15m | pagoda | *elephant 33m 5.5km, ship 33m 5.5km, oasis 33m 5.5km, elephant 36m 6km, ship 36m 6km, oasis 36m 6km
133 noon | ground 23° 4m | clock_tower | mesa 23m 4.5km, elephant 23m 4.5km, ziggurat 23m 4.5km, mesa 25m 5km, *elephant 25m 5km, ziggurat 25m 5km
134 dusk | ground 16° 6m, aloft 4° 11m | watchtower | *ziggurat 21m 4.5km, mesa 21m 4.5km, elephant 21m 4.5km, ziggurat 24m 5km, mesa 24m 5km, elephant 24m 5km
135 dawn | ground 16° 5.5m, aloft 2° 7m, aloft -4° 16m | lighthouse | *elephant 18m 4km, oasis 18m 4km, mesa 18m 4km, elephant 21m 4.5km, oasis 21m 4.5km, mesa 21m 4.5km
136 noon | ground 20° 4.5m | windmill | elephant 25m 4.5km, ship 25m 4.5km, oasis 25m 4.5km, elephant 28m 5km, *ship 28m 5km, oasis 28m 5km
137 dusk | ground 25° 4m, aloft 2° 9.5m | turret | aqueduct 24m 5.5km, mesa 24m 5.5km, elephant 24m 5.5km, aqueduct 26m 6km, mesa 26m 6km, *elephant 26m 6km
138 dawn | ground 24° 3.5m, aloft -4° 7.5m, aloft 4° 16.5m | clock_tower | aqueduct 23m 4.5km, ship 23m 4.5km, elephant 23m 4.5km, aqueduct 25m 5km, *ship 25m 5km, elephant 25m 5km
139 noon | ground 22° 4m | watchtower | ziggurat 21m 4km, *elephant 21m 4km, fort 21m 4km, ziggurat 24m 4.5km, elephant 24m 4.5km, fort 24m 4.5km
140 dusk | ground 16° 3.5m, aloft -2° 8m | lighthouse | ziggurat 20m 4.5km, fort 20m 4.5km, *ship 20m 4.5km, ziggurat 22m 5km, fort 22m 5km, ship 22m 5km
141 dawn | ground 22° 5m, aloft -2° 10m, aloft 4° 16.5m | windmill | *ziggurat 29m 5km, mesa 29m 5km, elephant 29m 5km, ziggurat 32m 5.5km, mesa 32m 5.5km, elephant 32m 5.5km
142 noon | ground 24° 4.5m | turret | ziggurat 21m 3.5km, *aqueduct 21m 3.5km, fort 21m 3.5km, ziggurat 24m 4km, aqueduct 24m 4km, fort 24m 4km
143 dusk | ground 18° 4.5m, aloft -4° 12m | pagoda | mesa 30m 5.5km, tortoise 30m 5.5km, *oasis 30m 5.5km, mesa 33m 6km, tortoise 33m 6km, oasis 33m 6km
144 dawn | ground 22° 3.5m, aloft -4° 8m, aloft 2° 14.5m | watchtower | ziggurat 21m 4km, tortoise 21m 4km, ship 21m 4km, ziggurat 24m 4.5km, tortoise 24m 4.5km, *ship 24m 4.5km
145 noon | ground 16° 4m | lighthouse | ship 22m 5km, ziggurat 22m 5km, *mesa 22m 5km, ship 24m 5.5km, ziggurat 24m 5.5km, mesa 24m 5.5km
146 dusk | ground 18° 4.5m, aloft -2° 9m | windmill | mesa 28m 5km, tortoise 28m 5km, elephant 28m 5km, mesa 34m 6km, tortoise 34m 6km, *elephant 34m 6km
147 dawn | ground 21° 5.5m, aloft 4° 7.5m, aloft -4° 17m | turret | ziggurat 21m 4.5km, elephant 21m 4.5km, fort 21m 4.5km, *ziggurat 24m 5km, elephant 24m 5km, fort 24m 5km
148 noon | ground 17° 4.5m | pagoda | ship 26m 5.5km, elephant 26m 5.5km, oasis 26m 5.5km, ship 28m 6km, elephant 28m 6km, *oasis 28m 6km
149 dusk | ground 22° 3.5m, aloft -4° 8m | clock_tower | aqueduct 18m 3.5km, *tortoise 18m 3.5km, elephant 18m 3.5km, aqueduct 21m 4km, tortoise 21m 4km, elephant 21m 4km
150 dawn | ground 22° 4m, aloft -2° 9m, aloft 2° 15m | lighthouse | oasis 24m 4.5km, fort 24m 4.5km, *ship 24m 4.5km, oasis 27m 5km, fort 27m 5km, ship 27m 5km
151 noon | ground 17° 4m | windmill | *ship 24m 5km, ziggurat 24m 5km, mesa 24m 5km, ship 29m 6km, ziggurat 29m 6km, mesa 29m 6km
152 dusk | ground 25° 3.5m, aloft -2° 11.5m | turret | mesa 19m 4km, oasis 19m 4km, ship 19m 4km, mesa 21m 4.5km, oasis 21m 4.5km, *ship 21m 4.5km
153 dawn | ground 23° 4m, aloft -4° 7.5m, aloft 3° 16m | pagoda | ship 30m 5.5km, oasis 30m 5.5km, mesa 30m 5.5km, ship 33m 6km, oasis 33m 6km, *mesa 33m 6km
154 noon | ground 20° 5.5m | clock_tower | mesa 28m 5km, ziggurat 28m 5km, elephant 28m 5km, *mesa 34m 6km, ziggurat 34m 6km, elephant 34m 6km
155 dusk | ground 19° 4m, aloft 3° 13.5m | watchtower | aqueduct 17m 4km, ziggurat 17m 4km, oasis 17m 4km, *aqueduct 19m 4.5km, ziggurat 19m 4.5km, oasis 19m 4.5km
156 dawn | ground 23° 3.5m, aloft -4° 8m, aloft 4° 17m | windmill | tortoise 21m 4.5km, *ziggurat 21m 4.5km, elephant 21m 4.5km, tortoise 23m 5km, ziggurat 23m 5km, elephant 23m 5km
157 noon | ground 21° 4.5m | turret | *tortoise 24m 4.5km, elephant 24m 4.5km, oasis 24m 4.5km, tortoise 27m 5km, elephant 27m 5km, oasis 27m 5km
158 dusk | ground 20° 5.5m, aloft 4° 12.5m | pagoda | tortoise 25m 4.5km, mesa 25m 4.5km, *ship 25m 4.5km, tortoise 28m 5km, mesa 28m 5km, ship 28m 5km
159 dawn | ground 24° 3.5m, aloft -4° 7.5m, aloft 3° 17m | clock_tower | ship 23m 4.5km, mesa 23m 4.5km, *aqueduct 23m 4.5km, ship 26m 5km, mesa 26m 5km, aqueduct 26m 5km
160 noon | ground 24° 4m | watchtower | ship 21m 4km, ziggurat 21m 4km, fort 21m 4km, ship 26m 5km, *ziggurat 26m 5km, fort 26m 5km
161 dusk | ground 19° 5m, aloft 2° 11m | lighthouse | elephant 27m 5.5km, fort 27m 5.5km, *ziggurat 27m 5.5km, elephant 30m 6km, fort 30m 6km, ziggurat 30m 6km
162 dawn | ground 25° 3.5m, aloft -2° 8.5m, aloft 2° 16.5m | turret | *aqueduct 24m 5km, ship 24m 5km, tortoise 24m 5km, aqueduct 26m 5.5km, ship 26m 5.5km, tortoise 26m 5.5km
163 noon | ground 17° 4.5m | pagoda | fort 26m 5.5km, ziggurat 26m 5.5km, oasis 26m 5.5km, fort 28m 6km, ziggurat 28m 6km, *oasis 28m 6km
164 dusk | ground 21° 4.5m, aloft 2° 10m | clock_tower | *aqueduct 19m 3.5km, mesa 19m 3.5km, oasis 19m 3.5km, aqueduct 21m 4km, mesa 21m 4km, oasis 21m 4km
165 dawn | ground 25° 4m, aloft -3° 8.5m, aloft 2° 16.5m | watchtower | *mesa 19m 3.5km, ship 19m 3.5km, oasis 19m 3.5km, mesa 22m 4km, ship 22m 4km, oasis 22m 4km
166 noon | ground 21° 4.5m | lighthouse | oasis 29m 5km, fort 29m 5km, aqueduct 29m 5km, *oasis 35m 6km, fort 35m 6km, aqueduct 35m 6km
167 dusk | ground 25° 4m, aloft -4° 12m | windmill | elephant 26m 4.5km, ziggurat 26m 4.5km, *aqueduct 26m 4.5km, elephant 32m 5.5km, ziggurat 32m 5.5km, aqueduct 32m 5.5km
168 dawn | ground 18° 5.5m, aloft 4° 8.5m, aloft -3° 16.5m | pagoda | fort 18m 4km, elephant 18m 4km, oasis 18m 4km, fort 21m 4.5km, elephant 21m 4.5km, *oasis 21m 4.5km
169 noon | ground 23° 3.5m | clock_tower | elephant 25m 5.5km, oasis 25m 5.5km, *mesa 25m 5.5km, elephant 27m 6km, oasis 27m 6km, mesa 27m 6km
170 dusk | ground 21° 4.5m, aloft 2° 8m | watchtower | elephant 21m 4.5km, mesa 21m 4.5km, tortoise 21m 4.5km, *elephant 26m 5.5km, mesa 26m 5.5km, tortoise 26m 5.5km
171 dawn | ground 20° 5.5m, aloft 3° 10m, aloft -3° 14m | lighthouse | *elephant 26m 5km, ship 26m 5km, mesa 26m 5km, elephant 32m 6km, ship 32m 6km, mesa 32m 6km
172 noon | ground 22° 3.5m | windmill | *mesa 19m 4km, ship 19m 4km, ziggurat 19m 4km, mesa 21m 4.5km, ship 21m 4.5km, ziggurat 21m 4.5km
173 dusk | ground 20° 4.5m, aloft 3° 9.5m | turret | aqueduct 23m 5.5km, ziggurat 23m 5.5km, oasis 23m 5.5km, aqueduct 26m 6km, *ziggurat 26m 6km, oasis 26m 6km
174 dawn | ground 15° 5m, aloft 2° 7.5m, aloft -3° 16m | clock_tower | fort 18m 4km, oasis 18m 4km, *ship 18m 4km, fort 24m 5km, oasis 24m 5km, ship 24m 5km
175 noon | ground 25° 3.5m | watchtower | mesa 23m 5km, fort 23m 5km, *aqueduct 23m 5km, mesa 25m 5.5km, fort 25m 5.5km, aqueduct 25m 5.5km
176 dusk | ground 19° 4.5m, aloft -2° 9.5m | lighthouse | fort 22m 4km, ship 22m 4km, tortoise 22m 4km, fort 25m 4.5km, *ship 25m 4.5km, tortoise 25m 4.5km
177 dawn | ground 19° 3.5m, aloft -2° 9.5m, aloft 2° 14m | windmill | oasis 21m 4.5km, ship 21m 4.5km, elephant 21m 4.5km, oasis 23m 5km, ship 23m 5km, *elephant 23m 5km
178 noon | ground 16° 4.5m | turret | ship 27m 5.5km, *tortoise 27m 5.5km, mesa 27m 5.5km, ship 30m 6km, tortoise 30m 6km, mesa 30m 6km
179 dusk | ground 19° 4.5m, aloft -2° 14m | pagoda | ship 27m 5km, aqueduct 27m 5km, elephant 27m 5km, *ship 30m 5.5km, aqueduct 30m 5.5km, elephant 30m 5.5km
180 dawn | ground 17° 5m, aloft 2° 9m, aloft -3° 16m | watchtower | oasis 20m 4km, *mesa 20m 4km, tortoise 20m 4km, oasis 23m 4.5km, mesa 23m 4.5km, tortoise 23m 4.5km
181 noon | ground 24° 4m | lighthouse | mesa 21m 3.5km, *aqueduct 21m 3.5km, elephant 21m 3.5km, mesa 24m 4km, aqueduct 24m 4km, elephant 24m 4km
182 dusk | ground 15° 4.5m, aloft -2° 9.5m | windmill | mesa 25m 5.5km, aqueduct 25m 5.5km, *oasis 25m 5.5km, mesa 27m 6km, aqueduct 27m 6km, oasis 27m 6km
183 dawn | ground 15° 6.5m, aloft 4° 9.5m, aloft -4° 16m | turret | fort 23m 5.5km, ziggurat 23m 5.5km, tortoise 23m 5.5km, fort 26m 6km, ziggurat 26m 6km, *tortoise 26m 6km
184 noon | ground 25° 4.5m | pagoda | fort 23m 4km, *ship 23m 4km, ziggurat 23m 4km, fort 26m 4.5km, ship 26m 4.5km, ziggurat 26m 4.5km
185 dusk | ground 24° 4m, aloft -2° 10.5m | clock_tower | ziggurat 18m 3.5km, *elephant 18m 3.5km, mesa 18m 3.5km, ziggurat 24m 4.5km, elephant 24m 4.5km, mesa 24m 4.5km
186 dawn | ground 18° 4m, aloft 2° 10m, aloft -4° 16m | lighthouse | fort 19m 4.5km, mesa 19m 4.5km, ziggurat 19m 4.5km, fort 21m 5km, mesa 21m 5km, *ziggurat 21m 5km
187 noon | ground 22° 4m | windmill | ziggurat 24m 5km, elephant 24m 5km, aqueduct 24m 5km, *ziggurat 26m 5.5km, elephant 26m 5.5km, aqueduct 26m 5.5km
188 dusk | ground 21° 4.5m, aloft 3° 12.5m | turret | elephant 23m 5km, oasis 23m 5km, *tortoise 23m 5km, elephant 25m 5.5km, oasis 25m 5.5km, tortoise 25m 5.5km
189 dawn | ground 20° 3.5m, aloft -4° 9.5m, aloft 3° 16.5m | pagoda | elephant 26m 5km, ziggurat 26m 5km, tortoise 26m 5km, *elephant 28m 5.5km, ziggurat 28m 5.5km, tortoise 28m 5.5km
190 noon | ground 23° 4.5m | clock_tower | fort 25m 4.5km, ship 25m 4.5km, *aqueduct 25m 4.5km, fort 28m 5km, ship 28m 5km, aqueduct 28m 5km
191 dusk | ground 21° 4m, aloft 4° 12m | watchtower | *ship 20m 4.5km, tortoise 20m 4.5km, elephant 20m 4.5km, ship 22m 5km, tortoise 22m 5km, elephant 22m 5km
192 dawn | ground 24° 4.5m, aloft -4° 8.5m, aloft 4° 15.5m | windmill | oasis 29m 5.5km, ziggurat 29m 5.5km, *tortoise 29m 5.5km, oasis 32m 6km, ziggurat 32m 6km, tortoise 32m 6km
193 noon | ground 20° 4m | turret | *mesa 25m 5.5km, ziggurat 25m 5.5km, tortoise 25m 5.5km, mesa 27m 6km, ziggurat 27m 6km, tortoise 27m 6km
194 dusk | ground 22° 5.5m, aloft 4° 13m | pagoda | *aqueduct 33m 5.5km, elephant 33m 5.5km, ship 33m 5.5km, aqueduct 36m 6km, elephant 36m 6km, ship 36m 6km
195 dawn | ground 16° 6m, aloft 4° 7.5m, aloft -4° 17m | clock_tower | fort 17m 4km, aqueduct 17m 4km, oasis 17m 4km, fort 20m 4.5km, *aqueduct 20m 4.5km, oasis 20m 4.5km
196 noon | ground 24° 4.5m | watchtower | fort 19m 3.5km, *elephant 19m 3.5km, mesa 19m 3.5km, fort 22m 4km, elephant 22m 4km, mesa 22m 4km
197 dusk | ground 16° 4m, aloft -3° 9.5m | lighthouse | elephant 18m 4km, oasis 18m 4km, tortoise 18m 4km, *elephant 21m 4.5km, oasis 21m 4.5km, tortoise 21m 4.5km
198 dawn | ground 21° 5m, aloft 2° 8m, aloft -2° 15m | turret | *aqueduct 24m 4.5km, elephant 24m 4.5km, ziggurat 24m 4.5km, aqueduct 27m 5km, elephant 27m 5km, ziggurat 27m 5km
199 noon | ground 18° 4m | pagoda | fort 25m 5.5km, mesa 25m 5.5km, aqueduct 25m 5.5km, fort 27m 6km, mesa 27m 6km, *aqueduct 27m 6km
200 dusk | ground 23° 4m, aloft -4° 9m | clock_tower | ziggurat 25m 4.5km, *fort 25m 4.5km, aqueduct 25m 4.5km, ziggurat 34m 6km, fort 34m 6km, aqueduct 34m 6km
201 dawn | ground 17° 5m, aloft -4° 9m, aloft 4° 14m | watchtower | *ship 24m 5.5km, oasis 24m 5.5km, elephant 24m 5.5km, ship 26m 6km, oasis 26m 6km, elephant 26m 6km
202 noon | ground 20° 5m | lighthouse | elephant 29m 5.5km, oasis 29m 5.5km, tortoise 29m 5.5km, elephant 32m 6km, oasis 32m 6km, *tortoise 32m 6km
203 dusk | ground 21° 4m, aloft -2° 10.5m | windmill | ziggurat 26m 5km, ship 26m 5km, elephant 26m 5km, ziggurat 31m 6km, *ship 31m 6km, elephant 31m 6km
204 dawn | ground 21° 5.5m, aloft -2° 7.5m, aloft 3° 14m | pagoda | ship 33m 5.5km, *elephant 33m 5.5km, ziggurat 33m 5.5km, ship 36m 6km, elephant 36m 6km, ziggurat 36m 6km
205 noon | ground 23° 4.5m | clock_tower | elephant 28m 5km, ship 28m 5km, fort 28m 5km, elephant 33m 6km, *ship 33m 6km, fort 33m 6km
206 dusk | ground 24° 4m, aloft 2° 13.5m | watchtower | fort 23m 4.5km, aqueduct 23m 4.5km, *elephant 23m 4.5km, fort 26m 5km, aqueduct 26m 5km, elephant 26m 5km
207 dawn | ground 16° 6m, aloft 3° 8m, aloft -4° 15.5m | lighthouse | mesa 27m 5.5km, *aqueduct 27m 5.5km, oasis 27m 5.5km, mesa 30m 6km, aqueduct 30m 6km, oasis 30m 6km
208 noon | ground 19° 4.5m | windmill | elephant 22m 4km, aqueduct 22m 4km, ziggurat 22m 4km, elephant 25m 4.5km, aqueduct 25m 4.5km, *ziggurat 25m 4.5km
209 dusk | ground 15° 6m, aloft 3° 9.5m | turret | *aqueduct 23m 5km, elephant 23m 5km, fort 23m 5km, aqueduct 26m 5.5km, elephant 26m 5.5km, fort 26m 5.5km
210 dawn | ground 20° 4.5m, aloft 2° 7m, aloft -3° 15.5m | clock_tower | aqueduct 20m 4km, mesa 20m 4km, *ziggurat 20m 4km, aqueduct 23m 4.5km, mesa 23m 4.5km, ziggurat 23m 4.5km
211 noon | ground 19° 4.5m | watchtower | aqueduct 33m 5.5km, tortoise 33m 5.5km, mesa 33m 5.5km, aqueduct 35m 6km, *tortoise 35m 6km, mesa 35m 6km
212 dusk | ground 24° 4.5m, aloft 3° 12.5m | lighthouse | aqueduct 20m 3.5km, elephant 20m 3.5km, ziggurat 20m 3.5km, *aqueduct 23m 4km, elephant 23m 4km, ziggurat 23m 4km
213 dawn | ground 23° 5m, aloft 4° 9.5m, aloft -4° 15.5m | windmill | mesa 24m 4.5km, oasis 24m 4.5km, ziggurat 24m 4.5km, mesa 27m 5km, *oasis 27m 5km, ziggurat 27m 5km
214 noon | ground 25° 4m | turret | elephant 19m 3.5km, fort 19m 3.5km, oasis 19m 3.5km, elephant 22m 4km, fort 22m 4km, *oasis 22m 4km
215 dusk | ground 24° 4.5m, aloft -2° 10.5m | pagoda | fort 28m 5km, ziggurat 28m 5km, *tortoise 28m 5km, fort 31m 5.5km, ziggurat 31m 5.5km, tortoise 31m 5.5km
216 dawn | ground 20° 4.5m, aloft -2° 8.5m, aloft 2° 15.5m | watchtower | *elephant 26m 5km, mesa 26m 5km, fort 26m 5km, elephant 32m 6km, mesa 32m 6km, fort 32m 6km
217 noon | ground 19° 3.5m | lighthouse | fort 18m 4km, elephant 18m 4km, *oasis 18m 4km, fort 20m 4.5km, elephant 20m 4.5km, oasis 20m 4.5km
218 dusk | ground 21° 4.5m, aloft -2° 12.5m | windmill | fort 26m 5km, tortoise 26m 5km, elephant 26m 5km, fort 31m 6km, *tortoise 31m 6km, elephant 31m 6km
219 dawn | ground 23° 5m, aloft -3° 7.5m, aloft 3° 15m | turret | elephant 32m 5.5km, mesa 32m 5.5km, ziggurat 32m 5.5km, elephant 35m 6km, *mesa 35m 6km, ziggurat 35m 6km
220 noon | ground 20° 4m | pagoda | mesa 23m 5.5km, ziggurat 23m 5.5km, elephant 23m 5.5km, mesa 25m 6km, *ziggurat 25m 6km, elephant 25m 6km
221 dusk | ground 17° 5m, aloft 4° 10m | clock_tower | *mesa 17m 4km, elephant 17m 4km, aqueduct 17m 4km, mesa 19m 4.5km, elephant 19m 4.5km, aqueduct 19m 4.5km
222 dawn | ground 19° 3.5m, aloft -4° 9.5m, aloft 4° 14.5m | lighthouse | oasis 19m 4.5km, ship 19m 4.5km, elephant 19m 4.5km, *oasis 21m 5km, ship 21m 5km, elephant 21m 5km
223 noon | ground 15° 4m | windmill | fort 24m 5.5km, *oasis 24m 5.5km, mesa 24m 5.5km, fort 26m 6km, oasis 26m 6km, mesa 26m 6km
224 dusk | ground 23° 4.5m, aloft -4° 13m | turret | *mesa 32m 5.5km, oasis 32m 5.5km, elephant 32m 5.5km, mesa 35m 6km, oasis 35m 6km, elephant 35m 6km
225 dawn | ground 20° 6m, aloft -3° 8.5m, aloft 4° 15m | pagoda | ziggurat 30m 5.5km, tortoise 30m 5.5km, oasis 30m 5.5km, ziggurat 33m 6km, *tortoise 33m 6km, oasis 33m 6km
226 noon | ground 18° 5m | clock_tower | oasis 24m 4.5km, mesa 24m 4.5km, ziggurat 24m 4.5km, *oasis 26m 5km, mesa 26m 5km, ziggurat 26m 5km
227 dusk | ground 21° 6.5m, aloft 4° 13m | watchtower | ship 32m 5.5km, oasis 32m 5.5km, ziggurat 32m 5.5km, ship 36m 6km, oasis 36m 6km, *ziggurat 36m 6km
228 dawn | ground 22° 4m, aloft -2° 8m, aloft 3° 14m | windmill | *ship 26m 4.5km, elephant 26m 4.5km, mesa 26m 4.5km, ship 29m 5km, elephant 29m 5km, mesa 29m 5km
229 noon | ground 18° 4m | turret | fort 22m 4.5km, mesa 22m 4.5km, ziggurat 22m 4.5km, fort 25m 5km, mesa 25m 5km, *ziggurat 25m 5km
230 dusk | ground 21° 6m, aloft 2° 13m | pagoda | ship 33m 5.5km, *ziggurat 33m 5.5km, tortoise 33m 5.5km, ship 36m 6km, ziggurat 36m 6km, tortoise 36m 6km
231 dawn | ground 24° 4.5m, aloft 3° 7.5m, aloft -2° 14m | clock_tower | fort 21m 4.5km, ziggurat 21m 4.5km, *tortoise 21m 4.5km, fort 29m 6km, ziggurat 29m 6km, tortoise 29m 6km
232 noon | ground 15° 4.5m | watchtower | elephant 19m 4.5km, ship 19m 4.5km, mesa 19m 4.5km, elephant 21m 5km, ship 21m 5km, *mesa 21m 5km
233 dusk | ground 25° 5.5m, aloft 3° 8m | lighthouse | *aqueduct 23m 4km, ziggurat 23m 4km, fort 23m 4km, aqueduct 26m 4.5km, ziggurat 26m 4.5km, fort 26m 4.5km
234 dawn | ground 19° 4.5m, aloft 2° 7m, aloft -2° 17m | turret | oasis 22m 5km, ship 22m 5km, elephant 22m 5km, oasis 27m 6km, ship 27m 6km, *elephant 27m 6km
235 noon | ground 23° 4.5m | pagoda | *mesa 27m 5km, fort 27m 5km, elephant 27m 5km, mesa 30m 5.5km, fort 30m 5.5km, elephant 30m 5.5km
236 dusk | ground 25° 5.5m, aloft 2° 12m | clock_tower | ship 24m 4km, mesa 24m 4km, oasis 24m 4km, *ship 27m 4.5km, mesa 27m 4.5km, oasis 27m 4.5km
237 dawn | ground 18° 4.5m, aloft 2° 8.5m, aloft -3° 14.5m | watchtower | elephant 17m 4km, *ship 17m 4km, tortoise 17m 4km, elephant 20m 4.5km, ship 20m 4.5km, tortoise 20m 4.5km
238 noon | ground 25° 4m | lighthouse | fort 19m 3.5km, mesa 19m 3.5km, *ziggurat 19m 3.5km, fort 22m 4km, mesa 22m 4km, ziggurat 22m 4km
239 dusk | ground 22° 5.5m, aloft 4° 8m | windmill | *mesa 22m 4km, fort 22m 4km, tortoise 22m 4km, mesa 25m 4.5km, fort 25m 4.5km, tortoise 25m 4.5km
240 dawn | ground 21° 4m, aloft -3° 9.5m, aloft 2° 17m | pagoda | ship 27m 5km, fort 27m 5km, *elephant 27m 5km, ship 29m 5.5km, fort 29m 5.5km, elephant 29m 5.5km
241 noon | ground 17° 4m | clock_tower | fort 24m 5km, *mesa 24m 5km, elephant 24m 5km, fort 27m 5.5km, mesa 27m 5.5km, elephant 27m 5.5km
242 dusk | ground 16° 4.5m, aloft -4° 9.5m | watchtower | mesa 28m 5.5km, aqueduct 28m 5.5km, *elephant 28m 5.5km, mesa 31m 6km, aqueduct 31m 6km, elephant 31m 6km
243 dawn | ground 22° 5m, aloft 4° 8m, aloft -3° 14m | lighthouse | aqueduct 22m 4.5km, elephant 22m 4.5km, oasis 22m 4.5km, aqueduct 25m 5km, *elephant 25m 5km, oasis 25m 5km
244 noon | ground 23° 5m | windmill | aqueduct 28m 5km, ziggurat 28m 5km, elephant 28m 5km, aqueduct 31m 5.5km, *ziggurat 31m 5.5km, elephant 31m 5.5km
245 dusk | ground 16° 4m, aloft 2° 9.5m | turret | aqueduct 17m 4km, ship 17m 4km, mesa 17m 4km, aqueduct 19m 4.5km, ship 19m 4.5km, *mesa 19m 4.5km
246 dawn | ground 15° 3.5m, aloft -4° 9m, aloft 4° 14.5m | clock_tower | oasis 25m 5km, fort 25m 5km, *ziggurat 25m 5km, oasis 27m 5.5km, fort 27m 5.5km, ziggurat 27m 5.5km
247 noon | ground 19° 4m | watchtower | oasis 25m 5km, fort 25m 5km, ziggurat 25m 5km, *oasis 28m 5.5km, fort 28m 5.5km, ziggurat 28m 5.5km
248 dusk | ground 23° 4m, aloft -4° 8.5m | lighthouse | mesa 26m 5km, *ziggurat 26m 5km, ship 26m 5km, mesa 31m 6km, ziggurat 31m 6km, ship 31m 6km
249 dawn | ground 22° 4.5m, aloft -3° 8.5m, aloft 4° 14.5m | windmill | oasis 23m 4km, ship 23m 4km, aqueduct 23m 4km, *oasis 26m 4.5km, ship 26m 4.5km, aqueduct 26m 4.5km
250 noon | ground 19° 5m | turret | fort 31m 5.5km, *mesa 31m 5.5km, oasis 31m 5.5km, fort 34m 6km, mesa 34m 6km, oasis 34m 6km
251 dusk | ground 24° 3.5m, aloft -3° 10m | pagoda | ship 21m 4km, tortoise 21m 4km, *aqueduct 21m 4km, ship 24m 4.5km, tortoise 24m 4.5km, aqueduct 24m 4.5km
252 dawn | ground 19° 4.5m, aloft -2° 9m, aloft 3° 15m | watchtower | *aqueduct 26m 5.5km, elephant 26m 5.5km, mesa 26m 5.5km, aqueduct 29m 6km, elephant 29m 6km, mesa 29m 6km
253 noon | ground 16° 5m | lighthouse | oasis 27m 5.5km, fort 27m 5.5km, elephant 27m 5.5km, *oasis 30m 6km, fort 30m 6km, elephant 30m 6km
254 dusk | ground 19° 4m, aloft -3° 10.5m | windmill | ziggurat 24m 4.5km, ship 24m 4.5km, *elephant 24m 4.5km, ziggurat 27m 5km, ship 27m 5km, elephant 27m 5km
255 dawn | ground 19° 3.5m, aloft -4° 7m, aloft 4° 15.5m | turret | ship 27m 5km, *elephant 27m 5km, mesa 27m 5km, ship 29m 5.5km, elephant 29m 5.5km, mesa 29m 5.5km
256 noon | ground 15° 4m | pagoda | fort 23m 5.5km, oasis 23m 5.5km, mesa 23m 5.5km, fort 25m 6km, oasis 25m 6km, *mesa 25m 6km
257 dusk | ground 22° 5.5m, aloft 2° 13.5m | clock_tower | *oasis 23m 4km, tortoise 23m 4km, fort 23m 4km, oasis 29m 5km, tortoise 29m 5km, fort 29m 5km
258 dawn | ground 16° 3.5m, aloft -4° 9m, aloft 3° 15m | lighthouse | *elephant 25m 5km, mesa 25m 5km, ship 25m 5km, elephant 27m 5.5km, mesa 27m 5.5km, ship 27m 5.5km
259 noon | ground 22° 4.5m | windmill | ship 31m 5.5km, tortoise 31m 5.5km, mesa 31m 5.5km, ship 34m 6km, tortoise 34m 6km, *mesa 34m 6km
260 dusk | ground 21° 6m, aloft 4° 12.5m | turret | tortoise 31m 5.5km, ship 31m 5.5km, *oasis 31m 5.5km, tortoise 34m 6km, ship 34m 6km, oasis 34m 6km
261 dawn | ground 22° 4m, aloft -2° 7m, aloft 3° 15m | pagoda | oasis 27m 5km, ship 27m 5km, *tortoise 27m 5km, oasis 30m 5.5km, ship 30m 5.5km, tortoise 30m 5.5km
262 noon | ground 16° 5m | clock_tower | oasis 19m 4km, ziggurat 19m 4km, ship 19m 4km, oasis 22m 4.5km, ziggurat 22m 4.5km, *ship 22m 4.5km
263 dusk | ground 20° 4m, aloft 2° 10.5m | watchtower | mesa 20m 4.5km, *elephant 20m 4.5km, ziggurat 20m 4.5km, mesa 22m 5km, elephant 22m 5km, ziggurat 22m 5km
264 dawn | ground 20° 4m, aloft -2° 10m, aloft 4° 16.5m | windmill | *ship 19m 3.5km, fort 19m 3.5km, elephant 19m 3.5km, ship 22m 4km, fort 22m 4km, elephant 22m 4km
265 noon | ground 25° 3.5m | turret | elephant 24m 5km, fort 24m 5km, aqueduct 24m 5km, *elephant 26m 5.5km, fort 26m 5.5km, aqueduct 26m 5.5km
266 dusk | ground 19° 5m, aloft 3° 11.5m | pagoda | tortoise 29m 5.5km, ziggurat 29m 5.5km, aqueduct 29m 5.5km, tortoise 32m 6km, ziggurat 32m 6km, *aqueduct 32m 6km
267 dawn | ground 22° 4.5m, aloft 2° 9.5m, aloft -2° 16m | clock_tower | tortoise 20m 4.5km, ship 20m 4.5km, *aqueduct 20m 4.5km, tortoise 22m 5km, ship 22m 5km, aqueduct 22m 5km
268 noon | ground 25° 4m | watchtower | aqueduct 24m 5km, ship 24m 5km, *tortoise 24m 5km, aqueduct 26m 5.5km, ship 26m 5.5km, tortoise 26m 5.5km
269 dusk | ground 22° 3.5m, aloft -2° 8.5m | lighthouse | elephant 27m 5km, aqueduct 27m 5km, *mesa 27m 5km, elephant 29m 5.5km, aqueduct 29m 5.5km, mesa 29m 5.5km
270 dawn | ground 21° 5m, aloft 2° 10m, aloft -3° 14m | turret | ship 28m 5km, elephant 28m 5km, fort 28m 5km, *ship 34m 6km, elephant 34m 6km, fort 34m 6km
271 noon | ground 23° 4m | pagoda | elephant 28m 5.5km, ship 28m 5.5km, fort 28m 5.5km, *elephant 31m 6km, ship 31m 6km, fort 31m 6km
272 dusk | ground 23° 4.5m, aloft 4° 9.5m | clock_tower | aqueduct 16m 3.5km, ship 16m 3.5km, tortoise 16m 3.5km, aqueduct 18m 4km, ship 18m 4km, *tortoise 18m 4km
273 dawn | ground 23° 4.5m, aloft -4° 9.5m, aloft 2° 16m | watchtower | *ship 27m 4.5km, oasis 27m 4.5km, fort 27m 4.5km, ship 34m 5.5km, oasis 34m 5.5km, fort 34m 5.5km
274 noon | ground 20° 4m | lighthouse | *aqueduct 24m 5km, tortoise 24m 5km, oasis 24m 5km, aqueduct 26m 5.5km, tortoise 26m 5.5km, oasis 26m 5.5km
275 dusk | ground 23° 4m, aloft -2° 14m | windmill | fort 28m 5km, tortoise 28m 5km, *oasis 28m 5km, fort 31m 5.5km, tortoise 31m 5.5km, oasis 31m 5.5km
276 dawn | ground 21° 5m, aloft 2° 7.5m, aloft -3° 16.5m | pagoda | ziggurat 22m 4km, *ship 22m 4km, elephant 22m 4km, ziggurat 25m 4.5km, ship 25m 4.5km, elephant 25m 4.5km
277 noon | ground 17° 4.5m | clock_tower | ziggurat 22m 4.5km, ship 22m 4.5km, oasis 22m 4.5km, ziggurat 25m 5km, ship 25m 5km, *oasis 25m 5km
278 dusk | ground 17° 4m, aloft 4° 13m | watchtower | mesa 20m 4.5km, fort 20m 4.5km, elephant 20m 4.5km, *mesa 25m 5.5km, fort 25m 5.5km, elephant 25m 5.5km
279 dawn | ground 25° 4.5m, aloft 3° 8.5m, aloft -4° 14m | lighthouse | fort 19m 4km, ziggurat 19m 4km, tortoise 19m 4km, fort 22m 4.5km, *ziggurat 22m 4.5km, tortoise 22m 4.5km
280 noon | ground 17° 4.5m | windmill | elephant 27m 5km, tortoise 27m 5km, aqueduct 27m 5km, *elephant 33m 6km, tortoise 33m 6km, aqueduct 33m 6km
281 dusk | ground 21° 3.5m, aloft 3° 14m | turret | *aqueduct 21m 4.5km, tortoise 21m 4.5km, fort 21m 4.5km, aqueduct 23m 5km, tortoise 23m 5km, fort 23m 5km
282 dawn | ground 22° 4.5m, aloft -2° 8.5m, aloft 2° 16m | clock_tower | mesa 24m 4.5km, oasis 24m 4.5km, tortoise 24m 4.5km, mesa 27m 5km, *oasis 27m 5km, tortoise 27m 5km
283 noon | ground 21° 4.5m | watchtower | oasis 30m 5km, mesa 30m 5km, ship 30m 5km, oasis 36m 6km, mesa 36m 6km, *ship 36m 6km
284 dusk | ground 20° 5m, aloft 3° 12.5m | lighthouse | *oasis 25m 5.5km, fort 25m 5.5km, ship 25m 5.5km, oasis 27m 6km, fort 27m 6km, ship 27m 6km
285 dawn | ground 20° 5.5m, aloft 3° 10m, aloft -4° 15m | windmill | tortoise 26m 5km, *mesa 26m 5km, aqueduct 26m 5km, tortoise 29m 5.5km, mesa 29m 5.5km, aqueduct 29m 5.5km
286 noon | ground 20° 4m | turret | oasis 18m 4km, elephant 18m 4km, ziggurat 18m 4km, oasis 20m 4.5km, *elephant 20m 4.5km, ziggurat 20m 4.5km
287 dusk | ground 18° 5.5m, aloft 2° 12.5m | pagoda | oasis 30m 5.5km, aqueduct 30m 5.5km, fort 30m 5.5km, *oasis 33m 6km, aqueduct 33m 6km, fort 33m 6km
288 dawn | ground 25° 3.5m, aloft -4° 8m, aloft 2° 16m | watchtower | fort 25m 5km, tortoise 25m 5km, *elephant 25m 5km, fort 30m 6km, tortoise 30m 6km, elephant 30m 6km
289 noon | ground 17° 4m | lighthouse | fort 20m 4km, aqueduct 20m 4km, ship 20m 4km, fort 25m 5km, aqueduct 25m 5km, *ship 25m 5km
290 dusk | ground 20° 4m, aloft -3° 11.5m | windmill | elephant 22m 4.5km, aqueduct 22m 4.5km, *tortoise 22m 4.5km, elephant 25m 5km, aqueduct 25m 5km, tortoise 25m 5km
291 dawn | ground 20° 5.5m, aloft -3° 8m, aloft 3° 14m | turret | ship 27m 5km, oasis 27m 5km, aqueduct 27m 5km, ship 30m 5.5km, *oasis 30m 5.5km, aqueduct 30m 5.5km
292 noon | ground 21° 4m | pagoda | aqueduct 29m 5.5km, elephant 29m 5.5km, mesa 29m 5.5km, *aqueduct 32m 6km, elephant 32m 6km, mesa 32m 6km
293 dusk | ground 23° 3.5m, aloft 4° 12m | clock_tower | oasis 18m 4km, tortoise 18m 4km, ship 18m 4km, *oasis 20m 4.5km, tortoise 20m 4.5km, ship 20m 4.5km
294 dawn | ground 23° 3.5m, aloft -3° 7.5m, aloft 2° 14.5m | lighthouse | elephant 24m 4.5km, *oasis 24m 4.5km, fort 24m 4.5km, elephant 27m 5km, oasis 27m 5km, fort 27m 5km
295 noon | ground 19° 4.5m | windmill | fort 27m 5km, elephant 27m 5km, oasis 27m 5km, fort 32m 6km, elephant 32m 6km, *oasis 32m 6km
296 dusk | ground 16° 4.5m, aloft -4° 12.5m | turret | oasis 18m 4km, ziggurat 18m 4km, *aqueduct 18m 4km, oasis 21m 4.5km, ziggurat 21m 4.5km, aqueduct 21m 4.5km
297 dawn | ground 25° 3.5m, aloft -2° 10m, aloft 3° 14m | pagoda | oasis 26m 5.5km, *aqueduct 26m 5.5km, fort 26m 5.5km, oasis 28m 6km, aqueduct 28m 6km, fort 28m 6km
298 noon | ground 25° 3.5m | clock_tower | *ship 16m 3.5km, mesa 16m 3.5km, oasis 16m 3.5km, ship 18m 4km, mesa 18m 4km, oasis 18m 4km
299 dusk | ground 24° 4m, aloft -4° 9m | watchtower | mesa 27m 4.5km, oasis 27m 4.5km, *aqueduct 27m 4.5km, mesa 36m 6km, oasis 36m 6km, aqueduct 36m 6km
300 dawn | ground 24° 5m, aloft -3° 7m, aloft 4° 14m | windmill | mesa 29m 5km, fort 29m 5km, ship 29m 5km, mesa 32m 5.5km, fort 32m 5.5km, *ship 32m 5.5km
