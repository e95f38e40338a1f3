# Notes

## Open questions about the spec
There are none.

## Rules that must always hold
1. No machine is stopped while a tank needs it, unless it has a fault. Asking for it makes no difference, and
   one that's still proving, is on a test run or keeps tripping is no cover for it.
2. No tank goes short of pumps or aerators while one that could serve it stands idle, unless the keeper has
   asked for it.
3. Machines that keep failing never keep a sound standby or replacement idle. One that keeps tripping is started
   only for a tank that would otherwise be short.
4. A machine with a fault is never left running or started.
5. Among equally suitable rested machines, the one with the fewest running minutes starts first. A test run
   doesn't wait its turn.
6. Wear is shared in every tank: a swap that's due is begun and comes to an end, and a machine that can be
   spared is stopped.
7. Fish aren't fed while their oxygen is low, and a silent sensor counts as low. They never go unfed with no
   problem listed, for longer than a recovery takes.
8. The keeper is called about every problem, as soon as it's known, and about nothing else. No acknowledgement
   hushes a shortage that has got worse, or low oxygen that has fallen by a further 1.00 mg/L.
9. A machine is released only when it's stopped, and is never started between being asked for and being given back.
10. A request never stalls in silence: the machine is released, a replacement is proving or on test, or a
    problem says that it can't be spared.
11. No machine is exercised before it has stood for the whole time, and no two are exercised at once.
12. A report or an acknowledgement changes only what it names. A reading that's refused changes nothing, so it
    never helps to prove a pump.
13. A daemon that follows the instructions has its relays as the library believes them to be.

## Other rules
- Pumps are "equally suitable" if they serve the tank, and none has a fault, has lost its flow or keeps
  tripping. Size and efficiency aren't compared.
- A machine may start before it has rested if a tank would otherwise go short, and never for a routine
  swap. The fish come before the motor.
- Low oxygen brings in all of the tank's aerators, and one pump more than its duty.
- A machine is swapped once it has run `swap_lead` longer, over its life, than a rested standby. So a
  new pump among old ones stays on duty until it has caught up, and the old ones run only for exercise.
- A shared machine is swapped only if each tank that depends on it has such a standby.
- Standbys start in this order: rested, not yet rested, and then the last resorts, which have lost their
  flow, keep tripping, or haven't rested since a fault stopped them. Within each, the least worn goes
  first, and a tie goes to the one that's listed first.
- A machine keeps tripping once a fault has stopped it three times, which is a problem like any other. The
  count returns to 0 when it's reported mended, which does nothing else to an aerator, or has run for
  `trip_free_run` without a break. A fault at the very step that completes that run is the first of a
  new count.
- A machine that keeps tripping is never started for a swap. A short tank, which includes one with low
  oxygen, restarts it whenever its fault clears, and each trip is a new call.
- While a machine keeps tripping, it's no cover for another, even once it has proved itself. No other is stopped
  on its account, even one that also keeps tripping, and it isn't counted in deciding whether a tank depends on
  another. It's cover again from the step that finds its count back at 0.
- It does count toward its tanks' duty, so it ends a shortage, and it's stopped when they can spare it. So if a
  pump loses its flow while one that keeps tripping makes up the duty, that pump runs on, and no standby starts.
- A tank whose duty is partly made up by machines that keep tripping can need more than one standby for a swap or
  a request. It starts as many as it needs and has, in one step, even if it needs two and has one. The old machine
  then runs on, and a standby that another of its tanks started stops after `min_run`.
- A machine that lost its flow or was stopped by a fault doesn't count toward a tank's duty until it has
  proved itself again. So a short tank starts its next standby as well, and if that still leaves it
  short, the keeper is called.
- Tanks get their standbys in the order they're listed. If a later tank's shared pump makes an earlier
  choice needless, the extra machine stops after `min_run`. That can happen at every swap.
- Of the machines that can be spared, the most worn stops first. A sound one runs for at least `min_run`,
  and runs on while a more worn machine in one of its tanks may be waiting for a replacement to prove itself.
- Each pump has its own meter, since one on a tank can't tell a replacement's flow from the old pump's. So
  a blocked pipe between a shared pump and one tank shows only when that tank's oxygen falls.
- A pump that shows no flow runs until others have taken over, since it may be giving some water, or only
  its meter may be broken. To protect a pump from running dry, the daemon reports a fault.
- A late step counts against a pump that's proving. If the daemon stalls for the proving time as a swap
  begins, a good replacement is stopped, and called as having no flow.
- One low flow reading brings in a standby and calls the keeper, so the daemon should smooth a noisy meter.
- A pump that lost its flow stays out of the rota until it's reported mended, or proves its flow again.
- After a pump is reported mended, any lack of flow that the next step finds is a new problem, whatever
  was acknowledged before that step. That includes flow that's back, but not yet for `steady_flow`.
- A stopped pump's meter is ignored.
- A flow over a pump's `max_flow` is refused, and is as if it had never come. So it doesn't break a run of
  good readings, and a meter that gives only those is silent. A `max_flow` of 0 is no limit, any other
  under `min_flow` is refused, and an aerator's is ignored.
- Of several readings between two steps, the lowest counts. A negative flow is just low.
- Oxygen under 0.00 or over 100.00 mg/L is refused as a sensor's error code, and is as if it had never come. So a
  sensor that gives only those is silent.
- After low oxygen or silence, feeding resumes and the standbys stand down once readings have stayed at
  `recovered_oxygen` for `oxygen_recovery`. A restart forgets that wait, so a first reading at `low_oxygen`
  resumes feeding. It also forgets which machines failed and their counts of trips, and takes every idle
  machine to be rested.
- If a silent sensor has been back for `oxygen_recovery` plus `oxygen_silence`, and feeding hasn't
  resumed, the keeper is called about `still_unfed`. If it has read low, the call is about that instead.
- The first step tells the daemon to pause or resume feeding in every tank. A sensor that hasn't
  reported by then is silent.
- A fault that comes and goes between two steps still stops a running machine. On an idle one it's ignored.
- A call is repeated every `reminder` until it's acknowledged. An acknowledgement lasts until that
  problem ends, and repeating it changes nothing.
- A shortage is a new problem when a step leaves fewer of that kind counting toward the tank's duty than the
  step before left, even if it has been as bad before. That step calls the keeper, acknowledged or not, and
  reminders run from that call. One that stays the same or eases brings no new call.
- An acknowledgement of low oxygen also lapses when a step's reading is low, and at least 1.00 mg/L under
  the highest that a step has taken since, counting the last one before it, however old. That step calls
  the keeper, and their next acknowledgement begins the comparison afresh.
- If the clock goes back, that step counts as taking no time. A jump forward counts as real time. While
  it's frozen no time passes, so the daemon needs its own watchdog.

### Taking a machine out for service
- A running machine that's asked for is stopped as soon as its tanks can spare it, even while it's proving,
  within `min_run` or part of a swap. It goes ahead of any other spare, and of two, the one listed first goes.
- A tank depends on it if the tank would have fewer machines than it wants without it, low oxygen included.
  Those that are proving, on a test run or also asked for count, but not a pump that shows no flow or a
  machine that keeps tripping. So two that are asked for in one tank are replaced in turn, the second from the
  step that stops the first.
- Each tank that depends on it starts the standbys that it needs, but never a last resort, after shortages are
  filled and before any swap. If one of them has none, no tank starts one, and the machine can't be spared.
- The other sound machines in its tanks run on while a replacement is proving. They also run on while it's
  waiting only for a test run to end, or a short tank's last resort to prove itself, since one that stopped
  could be wanted back at once. It never waits for one that keeps tripping.
- A step's releases come straight after its stops. If a fault stops a machine that's asked for, it's out
  from that step, so the fault isn't called until it's given back.
- A test run starts before any standby is chosen, and ends after `min_run` or when the machine is stopped.
  Until then no other machine is stopped on its account, not even a pump with no flow. If a fault stopped it
  last time, it doesn't count toward a duty until it has proved itself, as after any mend.
- A machine on test can be asked for, and then reads as asked for. If that's withdrawn before it's out, its
  test stands. Withdrawing a request mends nothing, and a replacement that has started runs for `min_run`,
  so the machine that was asked for may still be stopped as the spare. It isn't released.

### Exercising an idle machine
- A machine is due an exercise once it has stood for `idle_before_exercise`, counted from its last stop, or
  from the first step if it hasn't run since. Time with a fault counts too.
- A step begins one exercise at most, and none if the step before left any test run going. Of the machines
  that are due, the one that has stood longest goes first, and a tie goes to the one that's listed first.
- A machine that has a fault, keeps tripping, or is asked for or out is passed over, and holds up no other.
  Nor does one that has been given back and is still waiting for its test.
- So a machine that keeps tripping isn't exercised until it's reported mended. Its problem stays listed.
- A machine that's given back never waits for an exercise, and its test isn't one, however long it has
  stood. So one step may begin both.
- An exercise is a test run, but no mend. A pump's lack of flow, with any acknowledgement, stands until it
  proves its flow. A machine's count of trips stands too, and a fault during the exercise adds to it.
- A machine that's being exercised counts for a request as any test run does, even a pump that lost its flow.
  So `cannot_be_spared` may end while that pump is proving, and is a new problem if it fails again.
