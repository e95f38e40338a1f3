# Reviews

## 2027-01-07, a second look
**Two bugs were found,** both where machines that keep tripping meet a request or a swap. All of this was tried
from C, with a step each second and the default times unless it says otherwise. Nothing else went wrong.
- Machines that trip and reset themselves beside requests and swaps, by hand and in 30,000 random hatcheries.
- 2,000 random runs against the library from before exercises, which gave the same answers.
- 2,000 pairs of hatcheries joined into one, on another clock and with requests repeated. Each half did as it
  did alone.
- 1,500 sound hatcheries for six days each, with random times and a step every five seconds.
- README.md's "Try it", valgrind, setup lists that are overwritten after `new`, memory limits inside
  `pumps_TRY`, and machines shared by all of 200 tanks. The slowest step took 0.4 s.

### Bugs
In both, each tank has a duty of one pump and one aerator and reads 9.00, and one sound pump serves them all.
An aerator that *trips* gets a fault 20 seconds after each start, which clears 5 seconds later.

1. **Two machines that keep tripping stall a request in silence, and keep a sound standby idle.**
   - Input: two tanks. Aerators A, and B with 100 hours, are sound and serve the first. P and Q, with 200 hours
     each, serve both, and trip. A is started at 0:00:00, and asked for at 0:10:00.
   - Right: B is started, and A is stopped and released within a minute or so. If Q has a lasting fault instead,
     that happens at 0:10:50. NOTES.md says that machines that keep failing never keep a sound one idle (rule 2),
     and that a request never stalls in silence (rule 15). P and Q are last resorts, so neither is a replacement.
   - Seen: B stands idle, A runs on as `asked_for`, and `cannot_be_spared` is never listed. The calls are only
     about P, Q and the second tank. A is released at 168:05:00, after B's weekly exercise.
   - Swaps stall too, against rule 8. With no request, and B at 0 hours, B should take over at about 6:00:00.
     It isn't started until its exercise at 168:00:00.
   - Pumps that trip after 4 seconds and reset after 1 do the same. It's rare: the week's wait needs trips that
     keep time. When they came at 19 to 21 seconds, the median wait in 200 runs was 4 minutes, and the worst 80.
2. **One machine that keeps tripping has a swap begun again and again, though it can't finish.**
   - Input: three tanks. Aerator W, with 100 hours, begins running and serves the first two. C, with 0 hours,
     serves the second. P, with 200 hours, serves the first and the third, and trips.
   - Right: C stays off. A shared machine is swapped only if each tank that depends on it has a rested, sound
     standby (NOTES.md), and the first tank has only P. If P serves just the third tank, C does stay off.
   - Seen: C runs from 0:05:00 to 0:10:00, from 0:25:00 to 0:30:00, and so on. That's 72 needless starts in a
     day, and W is never stopped. An exercise in the first tank can set off one such start too.

### For the owner to decide
These are besides the eight below. Each follows the rules as they're written, and the worst is first.

1. **A sound pump is released on the word of one that keeps tripping.** A tank has pumps A and P, and P keeps
   tripping, 20 seconds after each start. A is asked for, and can't be spared. At 3:00:00 A's meter reads 99
   once, against a least flow of 100, so P is started. A is stopped and released at 3:00:06, and P trips at
   3:00:20. The keeper is called, but A stays out, and the tank has water only in bursts of 20 seconds. Should a
   machine that keeps tripping ever count as cover for a release?
2. **An acknowledged error code hushes real low oxygen.** A probe reads -99.99, and the keeper acknowledges
   `low_oxygen`, knowing that it's the probe. It then comes back with a true 1.50, and no call came in the rest of
   that day. Should a negative reading be refused, as one over 100 is, so that the sensor counts as silent?
3. **A pump with no flow can't be had for repair when it's needed most.** A tank has pumps A and B. A's flow falls
   to 0, B takes over, and oxygen falls to 5.50. A is asked for, can't be spared, and was still running dry after
   48 hours. Only a reported fault frees it. Should a pump with no flow be released when the keeper asks?
4. **A shared pump that keeps tripping cycles a sound one.** A, with 0 hours, serves one tank. P, with 8,000, serves
   that tank and is another's only pump, and trips as above. A was stopped for P, and restarted 14 seconds later,
   about 265 times in a day. NOTES.md says only that a *more* worn machine may be stopped like that.
5. **Clearing an old fault starts the motor at once.** A standby has had a fault for 200 hours, and is exercised at
   the very step that it clears, perhaps with the keeper's hands on it. Should its week begin again then?

## 2027-01-07, after exercises were added
**No bug was found.** All of this was tried from C, at the default times unless a case sets its own.
- The ticket's eight cases, and an exercise that meets low oxygen, a request, trips, a late step or a restart.
- 4,000 random hatcheries for 16 days each, with shared machines, uneven wear, dead pumps, lasting low oxygen
  and requests. None started a machine more than 6 times in a day, left one standing for over 169 hours, kept a
  request waiting for over 99 seconds with no problem listed, or gave its instructions out of order.
- An empty hatchery, a tank that a machine lists twice, unknown machines, and the largest times and readings.
- Large sites. The slowest step took 2.9 s, with 200 tanks in rows of 20, each row sharing 12 pumps and 12
  aerators, and one more aerator in each tank. That's ten times README.md's figure, which is for rows of 4.

### For the owner to decide
Each of these follows the rules as they're written, and could still do harm. The worst is first.

1. **A tank can lose its last pump with no call.** It has a duty of two, pumps A and B. A is asked for at
   0:10, and can't be spared. B gets a fault at 0:20, and the keeper acknowledges all three problems. A trips at
   0:30, and the only instructions are to stop and release it, as in a handover that went well. Its fault isn't
   called because it's out, and the shortage is already acknowledged. It stays off when the fault clears. Unless
   oxygen falls, the next call is `left_out`, at 8:30. Should a shortage that gets worse be called again?
2. **A restart forgets a release.** A is released at 0:01:06. The daemon restarts at 0:10 and doesn't ask again,
   and A is started at 0:15, while the keeper may have it open. Should the setup say which machines are out?
3. **A restart forgets what was wrong.** A standby with 8,000 hours and no flow drops off `problems`, until its
   exercise a week later. A pump that kept tripping is swapped in after five minutes, and the sound one is stopped
   for it. A tank that read 5.00 is fed at once on a reading of 6.00. Should the daemon be able to save these?
4. **A stopped pump's mend is taken on trust.** A dead standby with 8,000 hours is reported mended at 169:00. Its
   problem ends, and nothing tries it until its exercise at 336:00:30. Should a mend bring a test run?
5. **Some machines are never exercised.** With a restart every six days, a standby didn't start once in 90 days,
   and nobody was told. One that trips at three weekly exercises keeps tripping, and wasn't started again in the
   69 days after that, though it stayed listed. NOTES.md already asks about the second.
6. **Nothing slows the restarts of a short tank's bad pumps.** An only pump that trips after a second and resets
   itself was started 1,800 times in an hour, with 1,812 calls. Two that each lose their flow after ten seconds
   were started 360 times, with 717 calls. Should there be a least time between tries?
7. **An aerator is believed without evidence.** In a swap, the old one is stopped 30 seconds after the new one is
   started, so one that has seized without a fault passes its exercise and can take over the duty. A flow meter
   that's stuck at a good value does the same for a pump.
8. **The clock is believed.** While it was frozen, an hour without an oxygen reading brought no pause and no call.
   One stray time of 0, on a clock at 1,001 hours, added that much to the running pump's wear for good. A stall of
   30 seconds as an exercise began had a good pump stopped, and called as having no flow.
