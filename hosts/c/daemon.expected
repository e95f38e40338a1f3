00:00:00  start pump B
00:00:00  resume feeding in fry tank
00:00:00  resume feeding in parr tank
08:00:00  start pump A
08:00:06  stop pump B
10:00:00  start pump C
10:00:00  CALL: no flow from pump A
10:00:06  stop pump A
10:10:00  CALL: no flow from pump A
15:00:00  start pump A
15:00:00  start parr aerator
15:00:00  pause feeding in parr tank
15:00:00  CALL: low oxygen in parr tank
15:10:00  CALL: low oxygen in parr tank
15:30:00  stop pump C
15:30:00  stop parr aerator
15:30:00  resume feeding in parr tank
19:01:00  start pump B
19:01:00  start fry aerator
19:01:00  pause feeding in fry tank
19:01:00  CALL: silent sensor in fry tank
19:15:00  stop pump A
19:15:00  stop fry aerator
19:15:00  resume feeding in fry tank
22:00:00  start pump A
22:00:00  stop pump B
22:00:00  CALL: fault in pump B
22:10:00  CALL: fault in pump B
23:00:00  start pump C
23:00:06  stop pump A
23:00:06  release pump A
23:40:00  start pump A
23:45:00  stop pump C
pump A has run for 6455 minutes
pump B has run for 6539 minutes
pump C has run for 6555 minutes
fry aerator has run for 14 minutes
parr aerator has run for 30 minutes
