# Reviews

## 2027-01-07, after exercises were added
**No bug was found.** All of this was tried from C, at the default times unless a case sets its own.
- The ticket's eight cases, and an exercise that meets low oxygen, a request, trips, a late step or a restart.
- 4,000 random hatcheries for 16 days each, with shared machines, uneven wear, dead pumps, lasting low oxygen
  and requests. None started a machine more than 6 times in a day, left one standing for over 169 hours, kept a
  request waiting for over 99 seconds with no problem listed, or gave its instructions out of order.
- An empty hatchery, a tank that a machine lists twice, unknown machines, and the largest times and readings.
- Large sites. The slowest step took 2.9 s, with 200 tanks in rows of 20, each row sharing 12 pumps and 12
  aerators, and one more aerator in each tank. That's ten times README.md's figure, which is for rows of 4.

### For the owner to decide
Each of these follows the rules as they're written, and could still do harm. The worst is first.

1. **A tank can lose its last pump with no call.** It has a duty of two, pumps A and B. A is asked for at
   0:10, and can't be spared. B gets a fault at 0:20, and the keeper acknowledges all three problems. A trips at
   0:30, and the only instructions are to stop and release it, as in a handover that went well. Its fault isn't
   called because it's out, and the shortage is already acknowledged. It stays off when the fault clears. Unless
   oxygen falls, the next call is `left_out`, at 8:30. Should a shortage that gets worse be called again?
2. **A restart forgets a release.** A is released at 0:01:06. The daemon restarts at 0:10 and doesn't ask again,
   and A is started at 0:15, while the keeper may have it open. Should the setup say which machines are out?
3. **A restart forgets what was wrong.** A standby with 8,000 hours and no flow drops off `problems`, until its
   exercise a week later. A pump that kept tripping is swapped in after five minutes, and the sound one is stopped
   for it. A tank that read 5.00 is fed at once on a reading of 6.00. Should the daemon be able to save these?
4. **A stopped pump's mend is taken on trust.** A dead standby with 8,000 hours is reported mended at 169:00. Its
   problem ends, and nothing tries it until its exercise at 336:00:30. Should a mend bring a test run?
5. **Some machines are never exercised.** With a restart every six days, a standby didn't start once in 90 days,
   and nobody was told. One that trips at three weekly exercises keeps tripping, and wasn't started again in the
   69 days after that, though it stayed listed. NOTES.md already asks about the second.
6. **Nothing slows the restarts of a short tank's bad pumps.** An only pump that trips after a second and resets
   itself was started 1,800 times in an hour, with 1,812 calls. Two that each lose their flow after ten seconds
   were started 360 times, with 717 calls. Should there be a least time between tries?
7. **An aerator is believed without evidence.** In a swap, the old one is stopped 30 seconds after the new one is
   started, so one that has seized without a fault passes its exercise and can take over the duty. A flow meter
   that's stuck at a good value does the same for a pump.
8. **The clock is believed.** While it was frozen, an hour without an oxygen reading brought no pause and no call.
   One stray time of 0, on a clock at 1,001 hours, added that much to the running pump's wear for good. A stall of
   30 seconds as an exercise began had a good pump stopped, and called as having no flow.
