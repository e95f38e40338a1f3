# Hatchery pump rotation
Young trout need a steady supply of moving, oxygen-rich water. This library chooses which of a hatchery's pumps
and aerators run. It shares their wear evenly, checks that a started pump really delivers, brings in standbys
when flow or oxygen falls, pauses feeding where oxygen is low, and says when to call the keeper.

It's written in Stet, for a monitoring daemon in C to call. The daemon keeps the sensors, the relays and the
clock. It tells the library what it reads, and the library tells it what to do.

## Try it
Run these commands in this folder. They build the library and a small daemon, which simulates a day.
```sh
stet release pumps.stet --lib c -o out
cc -O2 -iquote out hosts/c/daemon.c out/libpumps.a -pthread -o out/daemon
out/daemon
```
The daemon's output begins like this:
```text
00:00:00  start pump B
00:00:00  resume feeding in fry tank
00:00:00  resume feeding in parr tank
08:00:00  start pump A
08:00:06  stop pump B
10:00:00  start pump C
10:00:00  CALL: no flow from pump A
10:00:06  stop pump A
```
Pump B has run the least, so it starts first. By 8:00 it has run six hours longer than pump A, so they swap, and B
runs on until A has proved its flow. At 10:00 leaves block A's intake, so C takes over and the keeper is called.

## Writing a daemon
Start from [hosts/c/daemon.c](hosts/c/daemon.c). A *machine* is a pump or an aerator, and may serve several tanks.
A tank's *duty* is how many of each kind it needs when all is well, and an idle machine is a *standby*.

The calls below all begin with `pumps_Hatchery_`, and out/pumps.h documents each one.
1. Call `new` once, with the tanks, the machines and `pumps_default_timing()`. You can change any of
   [those times](src/timing.stet). Give each pump a `max_flow`, so that its meter's error codes are refused.
2. Pass each reading to `report_flow` or `report_oxygen`. Each pump needs its own meter. If a sensor can't be
   read, report nothing. Call `report_fault` or `clear_fault` when a fault line changes, or at every poll.
3. Call `step` about once a second, after the reports. Carry out its instructions in order, and free the list.
4. Call `acknowledge` when the keeper answers a call, which stops its reminders. Call `report_mended` when they've
   seen to a machine that lost its flow or tripped.
5. Use `problems` and `service_state` for a status display, and save each machine's `running_time` now and then.

Tanks and machines are numbered by their places in the lists, from 0. Times are in microseconds, flow is in litres
a minute, and oxygen is in hundredths of a mg/L. Use a hatchery from one thread at a time.

A bad setup or report is refused with a reason. Three things abort the process, unless the call is made inside
`pumps_TRY`: an enum value that doesn't exist, a time beyond ±2^60, and running out of memory. Even there, the
hatchery that the call was editing is lost, and the daemon has to make a new one.

### After a restart
The library saves nothing. Give `new` each machine's saved running time and whether it's running, and report the
faults and readings before the first step. **Before that step, also ask again for each machine that was asked for
or out,** or it may be started under the keeper's hands.

### Servicing a machine
1. Call `ask_for`. From then on the machine is never started. If it's running, it serves until replacements have
   taken over. If a tank has none, the keeper is called about `cannot_be_spared`, and the request stands.
2. Wait for the `release` instruction, after which the machine is *out*. **A release is no substitute for isolating
   the motor.** After eight hours the keeper is told that it's `left_out`.
3. Call `give_back`, which counts as a mend. The first step at which the machine has no fault **starts it,** for a
   test run of five minutes. Before the release, `give_back` only withdraws the request.

A machine's own faults aren't called while it's out. So if a fault stops one that's asked for, it's released, and
**that fault isn't called** unless it's still there when the machine is given back.

### Idle machines and ones that trip
A machine that has stood for seven days is started for a test run, called an *exercise*, so that its motor doesn't
seize. A machine *keeps tripping* once a fault has stopped it three times. The keeper is called, and it's only a
last resort until it's reported mended or has run for an hour without a break.

[NOTES.md](NOTES.md) has the finer rules.

## What's proved
These promises hold for every call, whatever has been reported, but not across a restart. Their exact terms are the
claims in [pumps.stet](pumps.stet), which `stet prove --list-claims` lists.
- **No machine is stopped while a tank needs it,** unless it has a fault. Others have to have proved themselves
  first: a pump by a steady run of good flow readings, and an aerator by running for the proving time. One that's
  on a test run or keeps tripping doesn't count.
- **No tank is left short while one of its machines stands idle,** unless that one has a fault, or is asked for or
  out. A machine that has just started counts, unless it failed last time. With low oxygen, a tank wants one more
  pump and every aerator.
- **A machine with a fault is stopped,** and stays off until the fault is cleared.
- **The least worn starts first,** among a tank's rested standbys that have nothing wrong with them and aren't asked
  for. For a shared machine, that's proved of just one of its tanks. A test run doesn't wait its turn.
- **A machine is started only for a reason:** a short tank, a swap, a request or its own test run. A swap that's
  due is begun at once, unless that step has started or stopped a machine of its kind in one of its tanks.
- **Low oxygen or a silent sensor pauses feeding,** and nothing else does. Feeding resumes when the readings have
  stayed good for the whole recovery time.
- **The keeper is called about each problem, and nothing else.** The problems are low oxygen, a silent sensor, a tank
  that stays unfed afterward, a tank that's short of its duty, a pump with no flow, a fault, and a machine that
  keeps tripping, can't be spared or has been left out.
- **A call is repeated until it's acknowledged.** Even then, it's made again if a shortage gets worse, low oxygen falls
  by a further 1.00 mg/L, or a running pump still has no flow after a mend.
- **A machine that's asked for is never started** until it's given back, and is released only once it's stopped.
  Until then, either another machine is proving itself or on test, or `cannot_be_spared` is listed.
- **Machines are exercised one at a time,** and never early. Of those that are due, the one that has stood longest
  goes first.
- **The starts, stops, pauses and resumes match what the library believes,** and every instruction names a tank or a
  machine that exists. A refused report changes nothing. A step always ends, and no call panics.

Each claim is about one call of the Stet source. None is about the compiled code, the C interface or the daemon, and
none says where a long run of steps leads. A release's pumps.h lists `Hatchery`'s `every method` claims as "not
proved", but `stet prove --list-claims -v` shows them proved for each method. The header from `stet build`, which
proves nothing, lists every claim that way.

## What's only tested
- Swaps come to an end, no more machines start than are needed, and a hatchery with nothing wrong settles down.
- Wear evens out. That's tested only among machines that serve the same tanks.
- No swap begins while a tank that needs the old machine has no standby for it.
- A tank soon gets its sound machines when others keep failing, and those then settle down.
- A request ends in a release or a problem, and a machine that's due an exercise gets its turn.
- Spare machines stop in the right order, and tied, unrested and last-resort standbys start in the right order.
- The instructions come in order and none comes twice, a refusal gives the right reason, and the C interface works.

Besides the examples, the tests run random hatcheries through random faults, bad readings, services and jumps of the
clock. A referee that sees only what a daemon sees checks every step. To run them, use `stet test --scripts`.

## Limits
**It believes what it's told.**
- It assumes that the daemon obeys it.
- **An oxygen probe's error code from 0.00 to 100.00 is believed,** so the daemon must not report one. If the keeper
  acknowledges a false 0.00, a true low reading that comes straight after it isn't called.
- It can't detect an oxygen sensor that's stuck at a good value. A flow meter that's stuck at one can prove a dead pump.
- An aerator that has stopped or seized without a fault passes its exercise, and can take over a duty. That shows
  only as low oxygen, and so does a blocked pipe from a shared pump.
- A stopped pump's mend is taken on trust until it's next started, which may be a week later.

**It puts the fish before the motors, and the keeper's safety before both.**
- **Clearing a standby's old fault can start it at once,** for its exercise. Ask for a machine before working on it.
- A machine that's asked for or out is never started, even if its tank is left with no water.
- **A pump with no flow runs on, perhaps dry, while it can't be spared,** even if the keeper asks for it. If one that
  keeps tripping makes up the duty, it does so even beside an idle standby. To stop it, report a fault.
- Nothing slows the restarts of a short tank's pump that keeps tripping or losing its flow. One that resets itself
  can be started, and the keeper called, every few seconds.
- A machine that keeps tripping isn't exercised until it's reported mended, so it may seize meanwhile.

**A restart forgets a good deal.**
- It forgets which pumps had no flow and which machines kept tripping, so a sound one may be swapped out for them.
- It forgets the recovery wait, so a first reading at `low_oxygen` resumes feeding.
- It forgets any test run. A machine that's asked for again is released again, and its eight hours begin afresh.
- **It begins each machine's seven days afresh,** so a daemon that restarts more often exercises nothing.

**It trusts the clock.**
- While the daemon's clock is frozen, no sensor goes silent and no reminder comes, so the daemon needs a watchdog.
- A jump forward counts as real time, so one stray time from the clock adds to the running machines' wear for good.
- A late step counts against a pump that's proving. If the daemon stalls for the proving time as a swap or an exercise
  begins, a good pump is stopped, and the keeper is told that it has no flow.

**A step is far slower where many tanks share many machines.** With 200 tanks in rows of 4 that share their pumps, a
step took about 3 ms, and 0.2 s at worst. In rows of 20 that each share 24 machines, the worst took 2 to 3 s.
