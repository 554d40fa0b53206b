1 CONFIRMED station=d1 : mensah=120 owusu=98 rejected=2 total=220 | region=volta stations=1 : mensah=120 owusu=98 rejected=2 total=220
2 WITHDRAWN station=d1 : mensah=120 owusu=98 rejected=2 total=220 | region=volta stations=0 : mensah=0 owusu=0 rejected=0 total=0
3 CONFIRMED station=d1 : mensah=120 owusu=98 rejected=2 total=220 | region=volta stations=1 : mensah=120 owusu=98 rejected=2 total=220
4 CONFIRMED station=d2 : mensah=120 owusu=98 rejected=2 total=220 | region=volta stations=2 : mensah=240 owusu=196 rejected=4 total=440
5 DISPUTED station=d2 : mensah=120 owusu=98 rejected=2 total=220 | region=volta stations=1 : mensah=120 owusu=98 rejected=2 total=220
6 CONFIRMED station=d2 : mensah=120 owusu=98 rejected=2 total=220 | region=volta stations=2 : mensah=240 owusu=196 rejected=4 total=440
7 DISPUTED station=d2 : mensah=120 owusu=98 rejected=2 total=220 | region=volta stations=1 : mensah=120 owusu=98 rejected=2 total=220
8 CONFIRMED station=d4 : mensah=120 owusu=98 rejected=2 total=220 | region=volta stations=2 : mensah=240 owusu=196 rejected=4 total=440
9 WITHDRAWN station=d4 : mensah=120 owusu=98 rejected=2 total=220 | region=volta stations=1 : mensah=120 owusu=98 rejected=2 total=220
10 CONFIRMED station=d4 : mensah=120 owusu=98 rejected=2 total=220 | region=volta stations=2 : mensah=240 owusu=196 rejected=4 total=440
