# Hatchery pump rotation
A library for a trout hatchery's C monitoring daemon. It chooses which pumps and aerators run, shares
their wear evenly, checks that a started pump delivers, brings in standbys when flow or oxygen falls,
pauses feeding where oxygen is low, and says when to call the keeper. The daemon keeps the sensors,
the relays and the clock.

## Try it
```sh
stet release pumps.stet --lib c -o out
cc -O2 -iquote out hosts/c/daemon.c out/libpumps.a -pthread -o out/daemon
out/daemon
```
[hosts/c/daemon.c](hosts/c/daemon.c) is a small daemon to start from. It runs a simulated day, which begins:
```text
00:00:00  start pump B
00:00:00  resume feeding in fry tank
00:00:00  resume feeding in parr tank
08:00:00  start pump A
08:00:06  stop pump B
10:00:00  start pump C
10:00:00  CALL: no flow from pump A
10:00:06  stop pump A
```

## Calling it
out/pumps.h documents each call. These all begin with `pumps_Hatchery_`.

| Call | When |
|-|-|
| `new` | Once, with the tanks, the machines and `pumps_default_timing()`, changed as you like. A machine may serve several tanks. |
| `report_flow`, `report_oxygen` | For each reading. Each pump has its own meter. If a sensor can't be read, report nothing. |
| `report_fault`, `clear_fault` | When a fault line changes, or at every poll. |
| `step` | About once a second, after the reports. Carry out its instructions in order, and free the list. |
| `acknowledge`, `report_mended` | When the keeper answers a call, or has seen to a pump that lost its flow. |
| `problems`, `running_time` | For a status display, and to save each machine's wear. |

Tanks and machines are numbered by their places in the lists, from 0. Times are in microseconds, flow
is in litres a minute, and oxygen is in hundredths of a mg/L. Use a hatchery from one thread at a time.

The library saves nothing. After a restart, give `new` each machine's saved running time and whether
it's running, and report the faults and readings before the first step.

A bad setup or report is refused with a reason. Three things abort the process, unless the call is made
inside `pumps_TRY`: an enum value that doesn't exist, a time beyond ±2^60, and running out of memory.

The default times are in [src/timing.stet](src/timing.stet), and the finer rules are in [NOTES.md](NOTES.md).

## What's proved
These hold for every step, whatever was reported.
- A machine with no fault is stopped only if each of its tanks has its full duty in other working machines.
  A pump counts as working only after a steady run of good readings, and no longer once its meter reads
  low or goes silent.
- No tank is short of machines while one that serves it stands idle without a fault. A machine that's
  still within its proving time counts here. With low oxygen, a tank wants one more pump and every aerator.
- A low oxygen reading or a silent sensor leaves that tank's feeding paused.
- A machine with a reported fault is stopped, and stays off until the fault is cleared.
- No machine is started while a rested, sound one that serves all the same tanks, and has run less,
  stays idle. Running time grows by just the time spent running.
- The keeper is called about low oxygen, a silent sensor, a tank that's short, a pump with no flow and
  a fault, unless the library's record shows that problem as acknowledged or recently called about.
- The starts, stops, pauses and resumes are exactly the changes in what the library believes, and they
  name machines and tanks that exist.
- A step ends, and no call panics.

## What's only tested
That swaps happen when they're due and even out the wear, that spare machines do get stopped, how long
an aerator takes to count as working, the record of calls and acknowledgements, the order of the
instructions, which setups are refused, and the C interface.

Besides the examples, random hatcheries are run through random mishaps, and judged by a referee that
sees only what a daemon sees. With 200 tanks and 600 machines, a step took about 2 ms, and the slowest,
in a scare across the whole site, about 140 ms.

## What it can't know
It assumes that the daemon obeys it. It can't detect a sensor that's stuck at a good value, or an
aerator that stops without a fault, until the oxygen falls. The daemon needs a watchdog of its own.
