# Hatchery pump rotation
A library for a trout hatchery's C monitoring daemon. It chooses which pumps and aerators run, shares
their wear evenly, checks that a started pump delivers, brings in standbys when flow or oxygen falls,
pauses feeding where oxygen is low, hands machines over for service, exercises those that stand idle, and
says when to call the keeper. The daemon keeps the sensors, the relays and the clock.

## Try it
```sh
stet release pumps.stet --lib c -o out
cc -O2 -iquote out hosts/c/daemon.c out/libpumps.a -pthread -o out/daemon
out/daemon
```
[hosts/c/daemon.c](hosts/c/daemon.c) is a small daemon to start from. It runs a simulated day, which begins:
```text
00:00:00  start pump B
00:00:00  resume feeding in fry tank
00:00:00  resume feeding in parr tank
08:00:00  start pump A
08:00:06  stop pump B
10:00:00  start pump C
10:00:00  CALL: no flow from pump A
10:00:06  stop pump A
```

## Calling it
out/pumps.h documents each call. These all begin with `pumps_Hatchery_`.

| Call | When |
|-|-|
| `new` | Once, with the tanks, the machines and `pumps_default_timing()`, changed as you like. A machine may serve several tanks. |
| `report_flow`, `report_oxygen` | For each reading. Each pump has its own meter. If a sensor can't be read, report nothing. Give each pump a `max_flow`, so that its meter's error codes are refused. |
| `report_fault`, `clear_fault` | When a fault line changes, or at every poll. |
| `step` | About once a second, after the reports. Carry out its instructions in order, and free the list. |
| `acknowledge`, `report_mended` | When the keeper answers a call, or has seen to a machine that lost its flow or tripped. |
| `ask_for`, `give_back` | When the keeper wants a machine for service, and has finished with it. |
| `problems`, `service_state`, `running_time` | For a status display, and to save each machine's wear. |

Tanks and machines are numbered by their places in the lists, from 0. Times are in microseconds, flow
is in litres a minute, and oxygen is in hundredths of a mg/L. Use a hatchery from one thread at a time.

The library saves nothing. After a restart, give `new` each machine's saved running time and whether
it's running, and report the faults and readings before the first step. **Before that step, also ask
again for each machine that was asked for or out,** or it may be started under the keeper's hands.

A bad setup or report is refused with a reason. Three things abort the process, unless the call is made
inside `pumps_TRY`: an enum value that doesn't exist, a time beyond ±2^60, and running out of memory.
Even there, the hatchery that the call was editing is lost, and the daemon has to make a new one.

The default times are in [src/timing.stet](src/timing.stet), and the finer rules are in [NOTES.md](NOTES.md).

## Servicing a machine
1. `ask_for` it. From then on it's never started. If it's running, it serves until its tanks can spare it,
   and each that depends on it starts a replacement. A machine that keeps tripping is no replacement, even
   while it's running. If a tank has none, the keeper is called about `cannot_be_spared`, and the request
   stands.
2. Wait for the `release` instruction. **A release is no substitute for isolating the motor.** While the
   machine is out, its own faults aren't called, but after eight hours the keeper is told that it's `left_out`.
3. `give_back` counts as a mend. The first step at which the machine has no fault **starts it,** for a test
   run of `min_run`. Before the release, `give_back` only withdraws the request.

`service_state` reads `in_service`, `asked_for`, `out` or `on_test`, which includes waiting for the test.

## Exercising idle machines
A machine that has stood for seven days (`idle_before_exercise`) is started for a test run, so that its motor
doesn't seize. They go one at a time across the hatchery, and the one that has stood longest goes first. A
machine reads as `on_test` during its exercise, but not while it waits its turn.

An exercise is no mend: a pump's lack of flow stays listed until it proves its flow. A machine isn't exercised
while it has a fault, keeps tripping, or is asked for or out.

**A restart begins each machine's seven days afresh,** so a daemon that restarts more often exercises nothing.

## What's proved
These hold for every step, whatever was reported, but not across a restart. They use four terms:
- A machine is *sound* unless it has a fault, has lost its flow or keeps tripping.
- It *keeps tripping* once a fault has stopped it three times, until it's reported mended or has run for
  `trip_free_run` without a break.
- A standby is a *last resort* if it has lost its flow, keeps tripping, or hasn't rested since a fault stopped it.
- A tank *depends* on a machine if it would have fewer than it wants without it, counting the others that are
  working or still proving, but none that keeps tripping.

**The machines**
- A machine with no fault is stopped only if each of its tanks has its full duty in other working machines
  that aren't on test and don't keep tripping. That holds for one that's asked for or has no flow, too.
  A pump counts as working only after a steady run of good readings, and no longer once its meter reads
  low or goes silent. An aerator counts once it has run for the proving time.
- A flow over a pump's `max_flow` is refused and changes nothing, so it never helps to prove the pump.
- No tank is short of machines while one that serves it stands idle without a fault, unless that one is
  asked for or out. A machine that's still within its proving time counts here, unless it lost its flow or
  tripped last time. With low oxygen, a tank wants one more pump and every aerator.
- A machine with a reported fault is stopped, even if the fault has cleared by then, and stays off until
  the fault is cleared.
- A machine is started only for a tank that would be short, a swap, a replacement or its test run. That no
  more are started than are needed is only tested.
- A swap takes a rested, sound machine that's `swap_lead` behind one that was running in one of its tanks.
- A swap is due once a working machine has run for `min_run`, and every tank that depends on it has such a
  standby. It's begun at once, unless that step started or stopped a machine of its kind in one of its tanks.
- A replacement is never a last resort. It's for a tank that has a running machine asked for, and none to spare
  but those that keep tripping.
- A machine that keeps tripping is started only for a tank that would be short even with all of its other
  standbys, not counting those that keep tripping or failed last time.
- The least worn starts first: no machine is started while its tank leaves idle a rested, sound one of its kind
  that has run less, unless that one is asked for or out. For a shared machine, that's proved of just one of its
  tanks. A test run doesn't wait its turn.
- Running time grows by just the time spent running.
- A sound machine that isn't asked for runs for at least `min_run`, and is then stopped as soon as its tanks can
  spare it. It may run on while a machine in one of them is asked for and is waiting for a replacement, or while
  a more worn one there shares a tank with one that's still proving, as in a swap. All of this holds for a working
  machine that keeps tripping too, unless its fault stops it.

**Service**
- A machine that's asked for is released once, by the first step that leaves it stopped. It's never started
  between being asked for and being given back.
- It's stopped as soon as its tanks can spare it. While it runs, either `cannot_be_spared` is listed, or no
  tank depends on it and another machine in one of its tanks, which doesn't keep tripping, is proving or on test.
- `cannot_be_spared` is listed just when a tank that depends on it has no standby but a last resort.
- Giving back a machine that's out mends it, and the first step at which it has no fault starts it. Its
  test ends just when it has run for `min_run`, is stopped or is released again.

**Exercise**
- No machine is exercised before it has stood for the whole time, counted from its last stop, or from the
  first step if it hasn't run since.
- No two are exercised at once: a step begins one at most, and none if the step before left a test run going.
- If the step before left no test run going and a machine is due, an exercise begins. The machine that has stood
  longest goes, or in a tie the one that's listed first. A machine is passed over only if it has a fault, keeps
  tripping, is asked for or out, or has been given back for a test of its own.
- An exercise is a test run, so it ends in the same ways, and no other machine is stopped on its account.
  Beginning one clears no lack of flow, acknowledgement of that, or count of trips.

**The fish and the keeper**
- Oxygen under 0.00 or over 100.00 mg/L is refused and changes nothing, so a probe that gives only those is silent.
- A low oxygen reading or a silent sensor pauses that tank's feeding, and nothing else does. Feeding
  resumes when readings have stayed at `recovered_oxygen` for the whole recovery time, and no sooner.
- The keeper is called about low oxygen, a silent sensor, a tank that's short of its duty, a pump with no
  flow, a fault, and a machine that keeps tripping, can't be spared or has been left out. A fault on an idle
  machine is ignored if it has cleared by the next step.
- Each call is repeated after every `reminder`, until they acknowledge that very problem.
- A step that leaves a tank short, with fewer of that kind counting toward its duty than the step before left,
  calls about the shortage, whatever they acknowledged. Reminders run from that call. A shortage that stays the
  same or eases brings no new call.
- A machine that's out has no problem of its own but `left_out`, which is timed from its release. So if a fault
  stops a machine that's asked for, it's released, and **that fault isn't called.** A fault that it still has
  when it's given back is a new problem.
- The keeper is also called if a silent sensor has come back, and its tank is still unfed after the longest
  that a recovery takes. Apart from that wait, an unfed tank always has a problem listed.
- After they acknowledge low oxygen, they're called again if a reading is low and has fallen by 1.00 mg/L or
  more. The fall is measured from the highest reading since they acknowledged it, or the last one before, if
  that's higher. Acknowledging it twice changes nothing.
- If the step after a mend finds that a running pump has no flow, it calls the keeper, whatever they
  acknowledged. A stopped pump's mend is taken on trust until it's next started.
- They're called about nothing else. Each problem rests on a reading, a silence, reported faults, a
  shortage or a request, and `problems` lists just those that are going on.

**The daemon**
- The starts, stops, pauses and resumes are exactly the changes in what the library believes. Every
  instruction, including a call, names a machine or a tank that exists.
- A report or an acknowledgement changes only the thing that it reports, of the machine, tank or problem
  that it names, except that a mend also lapses the call about that pump's flow. So none loses a low flow
  or oxygen reading, and a refused report changes nothing.
- Asking and giving back change only the machine that they name. Asking twice, or giving back one that
  wasn't asked for, leaves its state as it was.
- A setup or a report is refused exactly when it breaks one of the documented limits.
- A step ends, and no call panics.

### Where the proofs stop
Each claim is about one call of the Stet source, and they're on `Hatchery` and its methods in
[pumps.stet](pumps.stet). None is about the compiled code, the C interface or the daemon, and none says
where a long run of steps leads.

A release's pumps.h lists `Hatchery`'s `every method` claims as "not proved". **They are proved,** once
for each method that they cover, as `stet prove --list-claims -v` shows, and a new method that breaks
one fails `stet prove`. They don't cover a plain function in pumps.stet that edits a `Hatchery`, and
there is none. The header from `stet build`, which proves nothing, lists every claim as not proved.

## What's only tested
- That swaps come to an end, that a hatchery with nothing wrong settles down until an exercise is due, and
  that wear evens out. That last is tested only among machines that serve the same tanks.
- That no swap is begun while a tank that depends on the machine has no standby for it, and that the sound machines
  settle down beside those that keep tripping.
- That a machine that's due an exercise gets its turn, after at most one for each of the others.
- That a tank soon gets its sound machines, when others fail each time they're started.
- That a request ends in a release or a problem, and that the other machines run on while it's being met.
- That machines that are asked for stop first, in the order they're listed, and then the most worn spare.
- The order among tied, unrested and last-resort standbys.
- The order of the instructions, and that a step gives none twice.
- Which reason a refusal gives, and the C interface.

Besides the examples, random hatcheries are run through random mishaps: lasting and stray readings,
error codes, faults, repeated trips, repairs, services, acknowledgements, and a clock that stalls or jumps
either way. A referee that sees only what a daemon sees checks each start and stop, and expects exactly the
right exercises, releases, feeding and calls. With 200 tanks and 600 machines, through a scare across the
whole site, a request for every machine and a week's jump, a step took 2 to 4 ms, and the slowest 150 to 320 ms.

## Limits
- It assumes that the daemon obeys it.
- **An oxygen probe's error code from 0.00 to 100.00 is believed,** so the daemon must not report one. If the keeper
  acknowledges a false 0.00, a true low reading that comes straight after it isn't called.
- It can't detect an oxygen sensor that's stuck at a good value. A flow meter that's stuck within its
  limit is still believed, and can prove a dead pump.
- An aerator that stops without a fault, or a blocked pipe from a shared pump, shows only as low oxygen.
- A restart forgets the recovery wait, so a first reading at `low_oxygen` resumes feeding. It forgets each
  machine's count of trips too, and any test run. A machine that's asked for again is released again, and
  its eight hours begin afresh.
- A machine that's asked for or out is never started, even if its tank is left with no water.
- A machine that keeps tripping isn't exercised until it's reported mended, so it may seize meanwhile.
- A late step counts against a pump that's proving. If the daemon stalls for the proving time as a swap
  begins, a good replacement is stopped, and the keeper is told that it has no flow.
- While the daemon's clock is frozen, no sensor goes silent and no reminder comes. The daemon needs a
  watchdog of its own.
