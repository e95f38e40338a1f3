# Notes

## Open questions about the spec
- **Where is flow measured?** The spec doesn't say. Each pump is taken to have its own meter, since a
  meter on a tank can't tell a replacement's flow from the old pump's while both run. So a blocked
  pipe between a shared pump and one tank shows only when that tank's oxygen falls.
- **What makes pumps "equally suitable"?** Here, they serve the tank, and none has a fault or has
  lost its flow. Size and efficiency aren't compared.
- **May a pump start before it has rested?** Here it may if a tank would otherwise go short, and never
  for a routine swap. The fish come before the motor.
- **Should a pump that shows no flow be stopped at once?** Here it runs until others have taken
  over, since it may be giving some water, or only its meter may be broken. To protect a pump from
  running dry, the daemon reports a fault.
- **Which standbys does low oxygen bring in?** Here, all of the tank's aerators, and one pump more
  than its duty.
- **The spec gives no times.** The defaults are guesses, which the keeper should go over.

## Rules that must always hold
1. No machine is stopped while a tank depends on it, unless it has a fault. In a swap, the old pump
   runs until its replacement has proved its flow.
2. No tank goes short of pumps or aerators while one that could serve it stands idle.
3. Fish aren't fed while their oxygen is low, and a silent sensor counts as low.
4. A machine with a fault is never left running or started.
5. Among equally suitable rested machines, the one with the fewest running minutes starts first.
6. The keeper is called about every problem, as soon as it's known.
7. A daemon that follows the instructions has its relays as the library believes them to be.
