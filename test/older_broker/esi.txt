1 MERGED station=d1 status=pending | report=4 observer=yaw team=snakes source=lions : mensah=120 owusu=98 rejected=2 total=220
2 STRUCK station=d1 status=confirmed by=esi | report=4 observer=yaw team=snakes source=lions : mensah=120 owusu=98 rejected=2 total=220
3 UNBALANCED station=d2 status=confirmed sum=220 | report=3 observer=efua team=hawks source=efua-photo : mensah=120 owusu=98 rejected=2 total=230
4 DISAGREEMENT station=d2 status=confirmed slips=wrong_digit:total | report=3 observer=efua team=hawks source=efua-photo : mensah=120 owusu=98 rejected=2 total=230 | report=1 observer=ama team=eagles source=ama-photo : mensah=120 owusu=98 rejected=2 total=220
5 UNBALANCED station=d2 status=disputed sum=220 | report=4 observer=kojo team=owls source=kojo-photo : mensah=120 owusu=98 rejected=2 total=230
6 DISAGREEMENT station=d2 status=disputed slips=wrong_digit:total | report=4 observer=kojo team=owls source=kojo-photo : mensah=120 owusu=98 rejected=2 total=230 | report=1 observer=ama team=eagles source=ama-photo : mensah=120 owusu=98 rejected=2 total=220
7 UNBALANCED station=d2 status=confirmed sum=220 | report=5 observer=efua team=snakes source=owls : mensah=120 owusu=98 rejected=2 total=230
8 DISAGREEMENT station=d2 status=confirmed slips=wrong_digit:total | report=5 observer=efua team=snakes source=owls : mensah=120 owusu=98 rejected=2 total=230 | report=1 observer=ama team=eagles source=ama-photo : mensah=120 owusu=98 rejected=2 total=220
9 MERGED station=d2 status=confirmed | report=5 observer=efua team=snakes source=owls : mensah=120 owusu=98 rejected=2 total=230
10 RETRACTED station=d2 status=confirmed by=snakes | report=5 observer=efua team=snakes source=owls : mensah=120 owusu=98 rejected=2 total=230
11 STRUCK station=d2 status=disputed by=esi | report=5 observer=efua team=snakes source=owls : mensah=120 owusu=98 rejected=2 total=230
12 UNBALANCED station=d2 status=disputed sum=220 | report=6 observer=efua team=snakes source=efua-notes : mensah=120 owusu=98 rejected=2 total=230
13 DISAGREEMENT station=d2 status=disputed slips=wrong_digit:total | report=6 observer=efua team=snakes source=efua-notes : mensah=120 owusu=98 rejected=2 total=230 | report=1 observer=ama team=eagles source=ama-photo : mensah=120 owusu=98 rejected=2 total=220
14 RETRACTED station=d3 status=pending by=esi | report=2 observer=kofi team=lions source=ama-photo : mensah=120 owusu=98 rejected=2 total=220
15 STRUCK station=d4 status=pending by=esi | report=2 observer=kofi team=lions source=kofi-photo : mensah=120 owusu=98 rejected=2 total=220
