# Notes

## Open questions about the spec
There are none.

## Rules that must always hold
1. No machine is stopped while a tank needs it, unless it has a fault. That holds even if it's asked for or has no
   flow. One that's still proving, is on a test run or keeps tripping is no cover for it.
2. No tank goes short of pumps or aerators while one that could serve it stands idle, unless the keeper has
   asked for it.
3. Machines that keep failing never keep a sound standby or replacement idle. One that keeps tripping is started
   only for a tank that would otherwise be short.
4. A machine with a fault is never left running or started.
5. Among equally suitable rested machines, the one with the fewest running minutes starts first. A test run
   doesn't wait its turn.
6. Wear is shared in every tank: a swap that's due is begun and comes to an end, and a machine that can be
   spared is stopped.
7. Fish aren't fed while their oxygen is low, and a silent sensor counts as low. They never go unfed with no
   problem listed, for longer than a recovery takes.
8. The keeper is called about every problem, as soon as it's known, and about nothing else. No acknowledgement
   hushes a shortage that has got worse, or low oxygen that has fallen by a further 1.00 mg/L.
9. A machine is released only when it's stopped, and is never started between being asked for and being given back.
10. A request never stalls in silence: the machine is released, a replacement is proving or on test, or a
    problem says that it can't be spared.
11. No machine is exercised before it has stood for the whole time, and no two are exercised at once.
12. A report or an acknowledgement changes only what it names. A reading that's refused changes nothing, so it
    never helps to prove a pump.
13. A daemon that follows the instructions has its relays as the library believes them to be.

## Other rules
README.md gives the main ones, and the limits.

### Starting and stopping
- Standbys start in this order: rested, not yet rested, and then the *last resorts*, which have lost their flow,
  keep tripping, or haven't rested since a fault stopped them. Within each, the least worn goes first, and a tie
  goes to the one that's listed first. Size and efficiency aren't compared.
- Tanks get their standbys in the order they're listed. If a later tank's shared pump makes an earlier choice
  needless, the extra machine stops after `min_run`. That can happen at every swap.
- A machine that lost its flow or was stopped by a fault doesn't count toward a duty until it has proved itself
  again. So a short tank starts its next standby as well, and if that still leaves it short, the keeper is called.
- Of the machines that can be spared, the most worn stops first. A sound one runs for at least `min_run`, and runs
  on while a more worn machine in one of its tanks may be waiting for a replacement to prove itself.
- A restart takes every idle machine to be rested.

### Swaps and handovers
- A tank *depends* on a machine if it would have fewer than it wants without it, low oxygen included. Those that are
  proving, on a test run or asked for count, but not a pump that shows no flow or a machine that keeps tripping.
- A swap or a handover begins only if each tank that depends on the old machine has a replacement. Each starts as
  many as it needs and has, in one step, even if it needs two and has one. The old machine then runs on, and a
  standby that another of its tanks started stops after `min_run`.
- A swap is for a working machine that has run for `min_run`. Its replacements are rested, aren't last resorts, and
  have run `swap_lead` less over their lives. So a new pump among old ones stays on duty until it has caught up, and
  the old ones run only for exercise.
- A handover is for a running machine that's asked for. Any standby but a last resort will do, and it starts after
  shortages are filled and before any swap. Two that are asked for in one tank are replaced in turn, the second
  from the step that stops the first.

### Flow and faults
- One low flow reading, or a silent meter, counts as no flow and calls the keeper, so the daemon should smooth a
  noisy meter. A negative flow is just low, and a stopped pump's meter is ignored.
- A pump with no flow runs until others have taken over, since it may be giving some water, or only its meter may be
  broken. It stays a last resort until it's reported mended, or proves its flow again.
- A fault that comes and goes between two steps still stops a running machine. On an idle one it's ignored.
- A mend does nothing to an aerator but return its count of trips to 0. A fault at the very step that completes a
  `trip_free_run` is the first of a new count.
- A machine that keeps tripping is started only if its tank would be short even with all of its standbys that didn't
  fail last time and don't keep tripping. Low oxygen counts as short, and each trip is a new call.
- It counts toward its tanks' duty once it has proved itself, so it ends a shortage, and it's stopped when they can
  spare it. It's cover for another again from the step that finds its count back at 0.

### Readings and the clock
- Of several readings between two steps, the lowest counts.
- Oxygen under 0.00 or over 100.00 mg/L is refused, and so is a flow over a pump's `max_flow`. Such a reading doesn't
  break a run of good ones, and a sensor that gives only those is silent. A `max_flow` of 0 is no limit, any other
  under `min_flow` is refused, and an aerator's is ignored.
- After low oxygen or silence, feeding resumes and the standbys stand down once readings have stayed at
  `recovered_oxygen` for `oxygen_recovery`.
- The first step tells the daemon to pause or resume feeding in every tank. A sensor that hasn't reported by then is
  silent.
- If the clock goes back, that step counts as taking no time.

### Calls
- An acknowledgement lasts until that problem ends, and repeating it changes nothing.
- If a silent sensor has been back for `oxygen_recovery` plus `oxygen_silence`, and feeding hasn't resumed, the keeper
  is called about `still_unfed`. If it has read low, the call is about that instead.
- A shortage has got worse when a step leaves fewer of that kind counting toward the tank's duty than the step before
  left, even if it has been as bad before. Reminders run from that step's call. One that stays the same or eases
  brings no new call.
- Low oxygen has fallen further when a step's reading is low, and at least 1.00 mg/L under the highest that a step has
  taken since the acknowledgement, counting the last one before it, however old. The next acknowledgement begins the
  comparison afresh.
- After a pump is reported mended, any lack of flow that the next step finds is a new problem, whatever was
  acknowledged before that step. That includes flow that's back, but not yet for `steady_flow`.
- A machine that's out has no problem of its own but `left_out`, which is timed from its release.

### Service and test runs
- A running machine that's asked for is stopped as soon as its tanks can spare it, even while it's proving, within
  `min_run` or part of a swap. It goes ahead of any other spare, and of two, the one listed first goes.
- The other sound machines in its tanks run on while a replacement is proving. They also run on while it's waiting
  only for a test run to end, or a short tank's last resort to prove itself, since one that stopped could be wanted
  back at once. It never waits for one that keeps tripping.
- A machine is released once, by the first step that leaves it stopped, straight after that step's stops. Asking
  twice, or giving back a machine that wasn't asked for, changes nothing.
- Withdrawing a request mends nothing, and a replacement that has started runs for `min_run`, so the machine that was
  asked for may still be stopped as the spare. It isn't released.
- A test run starts before any standby is chosen, and ends after `min_run` or when the machine is stopped. If a fault
  stopped it last time, it doesn't count toward a duty until it has proved itself, as after any mend.
- A machine reads as `on_test` from when it's given back, or its exercise begins, until that test ends. If it's asked
  for meanwhile, it reads as `asked_for`, and if that's withdrawn before it's out, its test stands.

### Exercise
- A machine's idle time is counted from its last stop, or from the first step if it hasn't run since. Time with a
  fault counts too. Of two that have stood equally long, the one that's listed first goes first.
- A step begins one exercise if a machine is due, unless the step before left any test run going.
- A machine that has a fault, keeps tripping, or is asked for or out is passed over, and holds up no other. Nor does
  one that has been given back and is still waiting for its test.
- A machine that's given back never waits for an exercise, and its test isn't one, however long it has stood. So one
  step may begin both.
- An exercise is a test run, but no mend. A pump's lack of flow, with any acknowledgement, stands until it proves its
  flow. A machine's count of trips stands too, and a fault during the exercise adds to it.
- A machine that's being exercised counts for a request as any test run does, even a pump that lost its flow. So
  `cannot_be_spared` may end while that pump is proving, and is a new problem if it fails again.
