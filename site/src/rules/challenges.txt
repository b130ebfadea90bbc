qv4ymkvfo433xhh | ground 20° 5m | pagoda | *elephant 25m 4.5km, fort 25m 4.5km, mesa 25m 4.5km, elephant 28m 5km, fort 28m 5km, mesa 28m 5km
wpddy2fp3isgozt | ground 20° 5m, aloft 2° 10m, aloft 3° 16m | pagoda | elephant 22m 4km, oasis 22m 4km, ship 22m 4km, *elephant 25m 4.5km, oasis 25m 4.5km, ship 25m 4.5km
bvjg4gjwbo4oikr | ground 17° 6m | turret | *ziggurat 22m 3.5km, mesa 22m 3.5km, aqueduct 22m 3.5km, ziggurat 25m 4km, mesa 25m 4km, aqueduct 25m 4km
aznfk7l26ctilvu | ground 16° 7m, aloft -1° 17.5m | lighthouse | ship 25m 5.5km, ziggurat 25m 5.5km, aqueduct 25m 5.5km, ship 28m 6km, *ziggurat 28m 6km, aqueduct 28m 6km
f3dtxfz4qtqpj6q | ground 19° 6m, aloft -1° 18m | turret | ziggurat 29m 5.5km, tortoise 29m 5.5km, aqueduct 29m 5.5km, ziggurat 32m 6km, *tortoise 32m 6km, aqueduct 32m 6km
dmogygbm7thvk3b | ground 14° 6.5m, aloft 5° 12m | turret | aqueduct 23m 4km, oasis 23m 4km, ziggurat 23m 4km, aqueduct 25m 4.5km, *oasis 25m 4.5km, ziggurat 25m 4.5km
sjvpyanp5eu46jl | ground 17° 4m | clock_tower | fort 26m 5km, tortoise 26m 5km, ship 26m 5km, fort 31m 6km, tortoise 31m 6km, *ship 31m 6km
sxnjsxg53b7osz7 | ground 18° 7m, aloft -4° 10m, aloft 4° 13.5m | windmill | tortoise 27m 5.5km, mesa 27m 5.5km, ship 27m 5.5km, tortoise 30m 6km, mesa 30m 6km, *ship 30m 6km
237qlyskyj6byvq | ground 17° 4.5m | windmill | mesa 20m 4.5km, ship 20m 4.5km, *oasis 20m 4.5km, mesa 22m 5km, ship 22m 5km, oasis 22m 5km
fkwojbdwddbkx2y | ground 16° 5m | lighthouse | ship 14m 4.5km, mesa 14m 4.5km, fort 14m 4.5km, *ship 17m 5.5km, mesa 17m 5.5km, fort 17m 5.5km
rnz7gdvpxykhheo | ground 22° 6m, aloft -6° 14.5m, aloft -1° 17m | windmill | mesa 27m 3.5km, ziggurat 27m 3.5km, aqueduct 27m 3.5km, *mesa 31m 4km, ziggurat 31m 4km, aqueduct 31m 4km
lm33igvedtlxs53 | ground 23° 5.5m | lighthouse | ship 29m 5.5km, *oasis 29m 5.5km, mesa 29m 5.5km, ship 32m 6km, oasis 32m 6km, mesa 32m 6km
ehmeq3a2bmv4mgq | ground 22° 6m | lighthouse | aqueduct 33m 5km, fort 33m 5km, *ziggurat 33m 5km, aqueduct 39m 6km, fort 39m 6km, ziggurat 39m 6km
hvuu7z64hwlnfvf | ground 13° 5m, aloft -1° 11m | lighthouse | tortoise 15m 5.5km, ziggurat 15m 5.5km, elephant 15m 5.5km, tortoise 16m 6km, *ziggurat 16m 6km, elephant 16m 6km
otvrfovc2a5wefh | ground 19° 4.5m, aloft -1° 12m, aloft -1° 6.5m | watchtower | *ship 27m 5.5km, fort 27m 5.5km, mesa 27m 5.5km, ship 29m 6km, fort 29m 6km, mesa 29m 6km
lmxaeyh2b7z27qn | ground 23° 5.5m | turret | *mesa 19m 4km, aqueduct 19m 4km, fort 19m 4km, mesa 24m 5km, aqueduct 24m 5km, fort 24m 5km
bufn5z5nnzsth4v | ground 16° 5m, aloft 2° 13m | watchtower | tortoise 28m 5km, ziggurat 28m 5km, elephant 28m 5km, tortoise 33m 6km, ziggurat 33m 6km, *elephant 33m 6km
3f6fy7tf4qshk45 | ground 21° 6m, aloft 0° 8.5m, aloft 2° 11m | windmill | *mesa 30m 5km, oasis 30m 5km, ship 30m 5km, mesa 36m 6km, oasis 36m 6km, ship 36m 6km
vaabqhacv52y5yi | ground 17° 6.5m, aloft -5° 12.5m, aloft -1° 6m | clock_tower | aqueduct 25m 3.5km, tortoise 25m 3.5km, fort 25m 3.5km, aqueduct 35m 5km, *tortoise 35m 5km, fort 35m 5km
brq3judlafnq6iq | ground 21° 4m | clock_tower | *tortoise 28m 5km, ziggurat 28m 5km, oasis 28m 5km, tortoise 34m 6km, ziggurat 34m 6km, oasis 34m 6km
nrkauaemwwnbnh2 | ground 24° 7m, aloft -5° 12m | turret | tortoise 26m 3km, fort 26m 3km, elephant 26m 3km, *tortoise 33m 4km, fort 33m 4km, elephant 33m 4km
ur7gdnkdxhhqilp | ground 21° 7.5m, aloft -2° 7.5m | turret | tortoise 25m 3.5km, fort 25m 3.5km, ship 25m 3.5km, *tortoise 28m 4km, fort 28m 4km, ship 28m 4km
j2fo4bvj3mbslh5 | ground 9° 4.5m, aloft -6° 12.5m, aloft -5° 8m | clock_tower | ziggurat 17m 5km, elephant 17m 5km, oasis 17m 5km, ziggurat 19m 5.5km, elephant 19m 5.5km, *oasis 19m 5.5km
23qdaonacjqq2x7 | ground 14° 5m, aloft -6° 9.5m, aloft 2° 14m | turret | *fort 23m 3.5km, tortoise 23m 3.5km, oasis 23m 3.5km, fort 32m 5km, tortoise 32m 5km, oasis 32m 5km
whvxp6biywnrm5u | ground 10° 4m, aloft -3° 9.5m | clock_tower | elephant 17m 4.5km, *tortoise 17m 4.5km, mesa 17m 4.5km, elephant 19m 5km, tortoise 19m 5km, mesa 19m 5km
4blwjf4l24yfzgf | ground 25° 3.5m, aloft -2° 16.5m, aloft 1° 10.5m | clock_tower | mesa 14m 5km, oasis 14m 5km, tortoise 14m 5km, *mesa 15m 5.5km, oasis 15m 5.5km, tortoise 15m 5.5km
yru4ej6w6i7mzgk | ground 21° 5m | clock_tower | elephant 22m 5km, oasis 22m 5km, fort 22m 5km, elephant 26m 6km, *oasis 26m 6km, fort 26m 6km
hdnbxxnyev545b3 | ground 11° 7m, aloft -2° 17m, aloft 5° 17.5m | clock_tower | *mesa 20m 5.5km, fort 20m 5.5km, elephant 20m 5.5km, mesa 22m 6km, fort 22m 6km, elephant 22m 6km
ydn7tsjd7khkz4h | ground 24° 3m, aloft 4° 15m, aloft -2° 6m | watchtower | aqueduct 25m 5km, ziggurat 25m 5km, ship 25m 5km, aqueduct 27m 5.5km, ziggurat 27m 5.5km, *ship 27m 5.5km
6f4kgz4bf6y55sm | ground 13° 4m, aloft -3° 7m | watchtower | tortoise 16m 5.5km, ziggurat 16m 5.5km, oasis 16m 5.5km, *tortoise 17m 6km, ziggurat 17m 6km, oasis 17m 6km
7lxetkviypaz6kh | ground 21° 5.5m | watchtower | oasis 17m 4km, ziggurat 17m 4km, tortoise 17m 4km, oasis 19m 4.5km, ziggurat 19m 4.5km, *tortoise 19m 4.5km
4tt4ey7iyznszku | ground 19° 5.5m | clock_tower | oasis 25m 4km, *aqueduct 25m 4km, mesa 25m 4km, oasis 31m 5km, aqueduct 31m 5km, mesa 31m 5km
m5crxk2ajjfpsud | ground 12° 5.5m | clock_tower | mesa 10m 3km, oasis 10m 3km, fort 10m 3km, *mesa 12m 3.5km, oasis 12m 3.5km, fort 12m 3.5km
tofr6kvfjzttsj4 | ground 26° 5m, aloft -1° 9.5m | windmill | ship 33m 5km, tortoise 33m 5km, mesa 33m 5km, ship 37m 5.5km, *tortoise 37m 5.5km, mesa 37m 5.5km
aoghjpqhiqhx6ec | ground 21° 5m | clock_tower | aqueduct 29m 4km, *oasis 29m 4km, ziggurat 29m 4km, aqueduct 40m 5.5km, oasis 40m 5.5km, ziggurat 40m 5.5km
pkujf3yyrwf5l7z | ground 21° 7m | turret | tortoise 26m 4.5km, elephant 26m 4.5km, *ziggurat 26m 4.5km, tortoise 29m 5km, elephant 29m 5km, ziggurat 29m 5km
44n67jdeed6pzml | ground 24° 4m, aloft 4° 17.5m, aloft -6° 15.5m | turret | ziggurat 27m 5km, ship 27m 5km, oasis 27m 5km, ziggurat 30m 5.5km, ship 30m 5.5km, *oasis 30m 5.5km
j3lphhuek5o6r6g | ground 15° 6m | turret | tortoise 29m 5.5km, ziggurat 29m 5.5km, oasis 29m 5.5km, tortoise 32m 6km, ziggurat 32m 6km, *oasis 32m 6km
hrffo6s676qtfx2 | ground 21° 5.5m, aloft 2° 13m | windmill | *oasis 25m 4.5km, elephant 25m 4.5km, aqueduct 25m 4.5km, oasis 28m 5km, elephant 28m 5km, aqueduct 28m 5km
tya443dergxojt5 | ground 16° 4m | lighthouse | oasis 20m 4km, ship 20m 4km, tortoise 20m 4km, *oasis 23m 4.5km, ship 23m 4.5km, tortoise 23m 4.5km
paynevvbxhzm6y4 | ground 19° 7.5m, aloft -5° 6.5m, aloft 2° 16.5m | clock_tower | elephant 21m 4.5km, fort 21m 4.5km, ziggurat 21m 4.5km, elephant 23m 5km, *fort 23m 5km, ziggurat 23m 5km
7xb2mzr5nhfh3zy | ground 6° 3m, aloft 0° 10m, aloft 0° 17m | pagoda | *oasis 10m 5km, ship 10m 5km, elephant 10m 5km, oasis 11m 5.5km, ship 11m 5.5km, elephant 11m 5.5km
ok4tjd2bb4lupyr | ground 24° 5m, aloft 2° 17.5m | turret | ship 35m 5km, *tortoise 35m 5km, fort 35m 5km, ship 38m 5.5km, tortoise 38m 5.5km, fort 38m 5.5km
oolyjcjwab7gipg | ground 20° 6.5m | turret | elephant 19m 3km, aqueduct 19m 3km, oasis 19m 3km, elephant 22m 3.5km, aqueduct 22m 3.5km, *oasis 22m 3.5km
4g3kldfnqgk6se3 | ground 12° 6.5m | clock_tower | aqueduct 21m 5km, *elephant 21m 5km, tortoise 21m 5km, aqueduct 23m 5.5km, elephant 23m 5.5km, tortoise 23m 5.5km
htalbk6zwmsoo2r | ground 23° 3.5m, aloft -2° 13.5m, aloft 1° 11m | turret | fort 20m 4.5km, ship 20m 4.5km, aqueduct 20m 4.5km, *fort 27m 6km, ship 27m 6km, aqueduct 27m 6km
ysduow5bpwva7vr | ground 11° 4m, aloft -2° 10m | clock_tower | ship 12m 3km, oasis 12m 3km, tortoise 12m 3km, ship 14m 3.5km, *oasis 14m 3.5km, tortoise 14m 3.5km
u4gefczzzqxuaov | ground 19° 6m, aloft 1° 8.5m | turret | elephant 23m 5km, tortoise 23m 5km, ziggurat 23m 5km, *elephant 28m 6km, tortoise 28m 6km, ziggurat 28m 6km
3x3mcu5rzcxj3pc | ground 18° 7.5m | turret | mesa 20m 3km, *tortoise 20m 3km, ship 20m 3km, mesa 23m 3.5km, tortoise 23m 3.5km, ship 23m 3.5km
h7cqh3hwehdd67f | ground 13° 5.5m, aloft 2° 9m | pagoda | *mesa 22m 4.5km, aqueduct 22m 4.5km, oasis 22m 4.5km, mesa 25m 5km, aqueduct 25m 5km, oasis 25m 5km
hw32p2uplbwoebt | ground 22° 8m, aloft 0° 15m | lighthouse | ziggurat 27m 3.5km, *tortoise 27m 3.5km, fort 27m 3.5km, ziggurat 38m 5km, tortoise 38m 5km, fort 38m 5km
prmsgxyk35pnf2q | ground 4° 7m | watchtower | aqueduct 11m 4.5km, *elephant 11m 4.5km, mesa 11m 4.5km, aqueduct 15m 6km, elephant 15m 6km, mesa 15m 6km
mbpzuwobyh5dkcz | ground 17° 5m | watchtower | ziggurat 20m 3.5km, *tortoise 20m 3.5km, elephant 20m 3.5km, ziggurat 30m 5.5km, tortoise 30m 5.5km, elephant 30m 5.5km
xvjt6hugip2crp2 | ground 17° 8m, aloft -1° 8m, aloft 4° 9m | windmill | mesa 30m 4km, aqueduct 30m 4km, ziggurat 30m 4km, mesa 37m 5km, aqueduct 37m 5km, *ziggurat 37m 5km
au6kjfg6zrx4alw | ground 9° 4m, aloft -2° 13m | lighthouse | fort 15m 5.5km, elephant 15m 5.5km, tortoise 15m 5.5km, fort 17m 6km, elephant 17m 6km, *tortoise 17m 6km
f4if2qmdhfrveb6 | ground 26° 4.5m, aloft 2° 10m, aloft -3° 7m | windmill | ziggurat 19m 5km, *tortoise 19m 5km, fort 19m 5km, ziggurat 23m 6km, tortoise 23m 6km, fort 23m 6km
akwm6rzx6iwifth | ground 26° 6.5m, aloft 0° 8m | lighthouse | *mesa 22m 4km, ziggurat 22m 4km, oasis 22m 4km, mesa 25m 4.5km, ziggurat 25m 4.5km, oasis 25m 4.5km
7i5jjwaranpuxsw | ground 12° 5m, aloft 2° 12m | pagoda | ziggurat 22m 4km, *oasis 22m 4km, mesa 22m 4km, ziggurat 24m 4.5km, oasis 24m 4.5km, mesa 24m 4.5km
uo63uynw3c6l7ds | ground 8° 6.5m, aloft -4° 12m | lighthouse | tortoise 11m 3km, fort 11m 3km, mesa 11m 3km, tortoise 13m 3.5km, *fort 13m 3.5km, mesa 13m 3.5km
h6bi4uxom6r5gst | ground 13° 8m | lighthouse | oasis 18m 4.5km, *aqueduct 18m 4.5km, fort 18m 4.5km, oasis 20m 5km, aqueduct 20m 5km, fort 20m 5km
ctowr2kdh5scbfp | ground 12° 6m | watchtower | elephant 17m 4km, ziggurat 17m 4km, ship 17m 4km, elephant 19m 4.5km, *ziggurat 19m 4.5km, ship 19m 4.5km
zmdkhpakjuxj4p2 | ground 13° 6m, aloft -1° 6.5m | watchtower | tortoise 18m 3km, oasis 18m 3km, fort 18m 3km, tortoise 33m 6km, oasis 33m 6km, *fort 33m 6km
g35u6ek4t57pw5l | ground 23° 7m, aloft 5° 17m | watchtower | mesa 32m 5.5km, elephant 32m 5.5km, ship 32m 5.5km, mesa 35m 6km, elephant 35m 6km, *ship 35m 6km
wlqey5cnxhkkfn5 | ground 20° 3m | lighthouse | oasis 11m 5km, fort 11m 5km, aqueduct 11m 5km, *oasis 12m 5.5km, fort 12m 5.5km, aqueduct 12m 5.5km
nkf5oqexqkg6ys2 | ground 19° 8m, aloft -1° 13m | windmill | *tortoise 23m 3.5km, ziggurat 23m 3.5km, oasis 23m 3.5km, tortoise 26m 4km, ziggurat 26m 4km, oasis 26m 4km
hq2bdb6pk2gwppb | ground 15° 7.5m | lighthouse | *mesa 28m 5.5km, ziggurat 28m 5.5km, elephant 28m 5.5km, mesa 31m 6km, ziggurat 31m 6km, elephant 31m 6km
dt7pa7sudko3ofs | ground 4° 4.5m, aloft -4° 6m, aloft -6° 16m | watchtower | elephant 15m 5.5km, oasis 15m 5.5km, tortoise 15m 5.5km, *elephant 16m 6km, oasis 16m 6km, tortoise 16m 6km
6ak6kkuf2evdzsu | ground 12° 3.5m, aloft 0° 17m, aloft -1° 17m | turret | fort 14m 4km, elephant 14m 4km, *oasis 14m 4km, fort 16m 4.5km, elephant 16m 4.5km, oasis 16m 4.5km
v2xefqzjhktqgb4 | ground 8° 4m, aloft -5° 6m | clock_tower | ship 24m 4.5km, ziggurat 24m 4.5km, aqueduct 24m 4.5km, ship 31m 6km, ziggurat 31m 6km, *aqueduct 31m 6km
qhetuad24ls46wi | ground 19° 7.5m | windmill | tortoise 18m 5km, *ziggurat 18m 5km, elephant 18m 5km, tortoise 22m 6km, ziggurat 22m 6km, elephant 22m 6km
wpreicapry5kzxt | ground 9° 5m | windmill | ship 13m 3km, tortoise 13m 3km, *elephant 13m 3km, ship 15m 3.5km, tortoise 15m 3.5km, elephant 15m 3.5km
u6g7ziu4s4e6yk2 | ground 8° 4m, aloft 4° 18m | watchtower | fort 17m 5km, tortoise 17m 5km, oasis 17m 5km, fort 19m 5.5km, *tortoise 19m 5.5km, oasis 19m 5.5km
nj5r66abzplt7io | ground 19° 6m, aloft 4° 10m | lighthouse | *ship 23m 5km, oasis 23m 5km, ziggurat 23m 5km, ship 28m 6km, oasis 28m 6km, ziggurat 28m 6km
cd3n5vjpb27lvrc | ground 19° 4.5m, aloft -1° 11.5m | clock_tower | oasis 22m 4.5km, mesa 22m 4.5km, ziggurat 22m 4.5km, *oasis 24m 5km, mesa 24m 5km, ziggurat 24m 5km
c43twhb4jnwo3ql | ground 6° 6m | windmill | oasis 12m 3.5km, ship 12m 3.5km, *tortoise 12m 3.5km, oasis 15m 4.5km, ship 15m 4.5km, tortoise 15m 4.5km
qco7nfdtqu7sjv2 | ground 14° 6.5m | clock_tower | elephant 16m 4.5km, *ship 16m 4.5km, oasis 16m 4.5km, elephant 18m 5km, ship 18m 5km, oasis 18m 5km
peetoeaguh6sufg | ground 19° 8m, aloft 1° 6m | windmill | tortoise 17m 3km, *ship 17m 3km, oasis 17m 3km, tortoise 20m 3.5km, ship 20m 3.5km, oasis 20m 3.5km
okt2nv2xys4fb26 | ground 8° 4.5m | clock_tower | fort 16m 4km, ziggurat 16m 4km, oasis 16m 4km, *fort 21m 5.5km, ziggurat 21m 5.5km, oasis 21m 5.5km
6lgghsdqkasb4ys | ground 15° 7.5m, aloft 0° 14.5m | watchtower | elephant 22m 3.5km, aqueduct 22m 3.5km, fort 22m 3.5km, elephant 37m 6km, aqueduct 37m 6km, *fort 37m 6km
qrjppv3effhg6l4 | ground 13° 5.5m, aloft 4° 7m, aloft 1° 16.5m | windmill | mesa 12m 3km, tortoise 12m 3km, oasis 12m 3km, mesa 14m 3.5km, *tortoise 14m 3.5km, oasis 14m 3.5km
krafhvadof7hv2h | ground 15° 6.5m, aloft 2° 16m, aloft 3° 7m | lighthouse | elephant 19m 5km, *ziggurat 19m 5km, tortoise 19m 5km, elephant 21m 5.5km, ziggurat 21m 5.5km, tortoise 21m 5.5km
cwuomevn3eabdjy | ground 18° 4.5m | windmill | *oasis 27m 5.5km, mesa 27m 5.5km, ship 27m 5.5km, oasis 30m 6km, mesa 30m 6km, ship 30m 6km
jugjstg3rkhabla | ground 25° 6.5m, aloft 4° 11m, aloft -3° 12m | windmill | ship 25m 3km, elephant 25m 3km, tortoise 25m 3km, ship 40m 5km, *elephant 40m 5km, tortoise 40m 5km
donircqry7x6xeb | ground 17° 7m | lighthouse | tortoise 25m 4km, aqueduct 25m 4km, *fort 25m 4km, tortoise 37m 6km, aqueduct 37m 6km, fort 37m 6km
xl53ebrh2ogd3wz | ground 12° 3.5m, aloft 0° 8.5m, aloft 0° 9m | turret | mesa 10m 5km, tortoise 10m 5km, *ship 10m 5km, mesa 11m 5.5km, tortoise 11m 5.5km, ship 11m 5.5km
f7frzb3jfbgikka | ground 14° 7.5m, aloft 2° 9m, aloft 3° 6m | windmill | aqueduct 25m 4.5km, ship 25m 4.5km, fort 25m 4.5km, *aqueduct 28m 5km, ship 28m 5km, fort 28m 5km
zkdbzx6fi7dwdjg | ground 17° 6.5m, aloft 5° 8m, aloft 2° 13.5m | windmill | fort 18m 3.5km, ziggurat 18m 3.5km, oasis 18m 3.5km, fort 21m 4km, *ziggurat 21m 4km, oasis 21m 4km
jjtp4elhjdvde4k | ground 25° 6.5m, aloft -2° 12.5m, aloft 1° 11.5m | turret | mesa 25m 5km, tortoise 25m 5km, oasis 25m 5km, *mesa 30m 6km, tortoise 30m 6km, oasis 30m 6km
t7e4zabwuhqmqyb | ground 19° 8m, aloft -5° 16m | clock_tower | aqueduct 14m 3km, ship 14m 3km, ziggurat 14m 3km, aqueduct 19m 4km, *ship 19m 4km, ziggurat 19m 4km
locip5gms2op3di | ground 22° 8m, aloft 6° 16m | watchtower | fort 32m 4km, ship 32m 4km, aqueduct 32m 4km, fort 36m 4.5km, *ship 36m 4.5km, aqueduct 36m 4.5km
2h536g6vag4ft2e | ground 22° 4.5m | lighthouse | mesa 32m 5.5km, oasis 32m 5.5km, ziggurat 32m 5.5km, mesa 36m 6km, oasis 36m 6km, *ziggurat 36m 6km
46dqn5oboxfeurz | ground 23° 6.5m, aloft 5° 17.5m | turret | oasis 25m 3km, mesa 25m 3km, *ship 25m 3km, oasis 31m 4km, mesa 31m 4km, ship 31m 4km
ymiojdu56kpsp2j | ground 21° 8m, aloft -4° 11m, aloft -6° 7m | lighthouse | tortoise 26m 5km, oasis 26m 5km, mesa 26m 5km, *tortoise 31m 6km, oasis 31m 6km, mesa 31m 6km
dzq27rjnvml64bt | ground 24° 6.5m, aloft -1° 10.5m | windmill | ship 32m 4km, ziggurat 32m 4km, aqueduct 32m 4km, *ship 39m 5km, ziggurat 39m 5km, aqueduct 39m 5km
atbynh7ttwh4dst | ground 7° 7m | windmill | *oasis 18m 4.5km, mesa 18m 4.5km, fort 18m 4.5km, oasis 20m 5km, mesa 20m 5km, fort 20m 5km
giyt6njg7pxvtll | ground 23° 5m, aloft 1° 14m, aloft -4° 9.5m | watchtower | *elephant 19m 4.5km, ship 19m 4.5km, mesa 19m 4.5km, elephant 21m 5km, ship 21m 5km, mesa 21m 5km
euj5an53opze3c2 | ground 11° 4.5m, aloft -1° 14.5m | clock_tower | *mesa 17m 4km, ship 17m 4km, ziggurat 17m 4km, mesa 19m 4.5km, ship 19m 4.5km, ziggurat 19m 4.5km
bgjozvxmkl5nlle | ground 10° 6.5m, aloft 1° 11.5m, aloft -1° 7.5m | watchtower | fort 18m 4km, *aqueduct 18m 4km, oasis 18m 4km, fort 24m 5.5km, aqueduct 24m 5.5km, oasis 24m 5.5km
xkmh7ksqyvpu7es | ground 15° 3m, aloft -2° 11m | watchtower | tortoise 11m 4km, oasis 11m 4km, *mesa 11m 4km, tortoise 13m 4.5km, oasis 13m 4.5km, mesa 13m 4.5km
q5x6suffrvl57ml | ground 12° 7m, aloft -2° 6m | watchtower | ship 20m 3.5km, fort 20m 3.5km, ziggurat 20m 3.5km, ship 24m 4.5km, *fort 24m 4.5km, ziggurat 24m 4.5km
