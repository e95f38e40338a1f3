// Runs a far larger hatchery than a daemon is likely to have through a site-wide scare, a request
// for every machine, and a jump of a week that leaves every standby due an exercise. It prints how
// long the steps take. The tanks stand in rows, and each row shares its pumps.
#include <stdio.h>
#include <stdlib.h>
#include <time.h>

#include "pumps.h"

enum { ROWS = 50, ROW_TANKS = 4, ROW_PUMPS = 4, TANK_AERATORS = 2 };
enum { ASKING = 400, GIVING_BACK = 450, WEEK_LATER = 550, STEPS = 750 };
enum { TANKS = ROWS * ROW_TANKS, PUMPS = ROWS * ROW_PUMPS, MACHINES = PUMPS + TANKS * TANK_AERATORS };

static const pumps_Duration WEEK = (pumps_Duration)7 * 24 * 3600 * 1000000;

static pumps_TankSetup tanks[TANKS];
static pumps_MachineSetup machines[MACHINES];
static int64_t ids[TANKS];

static void describe_hatchery(void) {
  for (int id = 0; id < TANKS; id++) {
    ids[id] = id;
    tanks[id] = (pumps_TankSetup){.duty_pumps = 2, .duty_aerators = 1, .low_oxygen = 600, .recovered_oxygen = 700};
  }

  for (int id = 0; id < MACHINES; id++) {
    pumps_MachineSetup *machine = &machines[id];
    if (id < PUMPS) {
      int64_t *row = &ids[id / ROW_PUMPS * ROW_TANKS];
      *machine = (pumps_MachineSetup){.kind = pumps_Kind_pump, .tanks = {row, ROW_TANKS, 0}, .min_flow = 100};
    } else {
      int64_t *tank = &ids[(id - PUMPS) / TANK_AERATORS];
      *machine = (pumps_MachineSetup){.kind = pumps_Kind_aerator, .tanks = {tank, 1, 0}};
    }
    machine->running_time = (pumps_Duration)id * 1000000;
  }
}

int main(void) {
  describe_hatchery();
  pumps_Timing timing = pumps_default_timing();
  timing.swap_lead = 2 * WEEK;  // Or the jump would have every standby swapped in, and none left to exercise.
  pumps_HatcheryOrBadSetup made =
    pumps_Hatchery_new((pumps_TankSetupSlice){tanks, TANKS}, (pumps_MachineSetupSlice){machines, MACHINES}, &timing);
  if (made.kind != pumps_HatcheryOrBadSetup_ok) return EXIT_FAILURE;

  int running = 0, most_running = 0, released = 0, exercised = 0;
  clock_t total = 0, slowest = 0;
  for (int step = 0; step < STEPS; step++) {
    for (int id = 0; id < TANKS; id++) pumps_Hatchery_report_oxygen(&made.ok, id, step == 100 ? 400 : 900);
    for (int id = 0; id < PUMPS; id++) pumps_Hatchery_report_flow(&made.ok, id, 100);
    for (int id = 0; id < MACHINES; id++) {
      if (step == ASKING + id % 2 * 10) pumps_Hatchery_ask_for(&made.ok, id);
      if (step == GIVING_BACK) pumps_Hatchery_give_back(&made.ok, id);
    }

    pumps_Duration now = (pumps_Duration)step * 5000000 + (step >= WEEK_LATER ? WEEK : 0);
    clock_t began = clock();
    pumps_InstructionList told = pumps_Hatchery_step(&made.ok, now);
    clock_t took = clock() - began;
    total += took;
    if (took > slowest) slowest = took;

    for (size_t i = 0; i < told.size; i++) {
      if (step < WEEK_LATER) {
        running += (told.data[i].kind == pumps_Instruction_start) - (told.data[i].kind == pumps_Instruction_stop);
      } else if (told.data[i].kind == pumps_Instruction_start) {
        exercised += pumps_Hatchery_service_state(&made.ok, told.data[i].start).value == pumps_ServiceState_on_test;
      }
      released += told.data[i].kind == pumps_Instruction_release;
    }
    if (step < ASKING && running > most_running) most_running = running;
    pumps_drop_InstructionList(&told);
  }

  pumps_drop_Hatchery(&made.ok);
  printf("%d tanks and %d machines: a step takes %.1f ms, and %.1f at most\n", TANKS, MACHINES,
         1000.0 * total / STEPS / CLOCKS_PER_SEC, 1000.0 * slowest / CLOCKS_PER_SEC);
  printf("%d machines ran during the scare, and %d afterward\n", most_running, running);
  printf("%d machines could be released at once\n", released);
  printf("%d machines were exercised\n", exercised);
  if (released != MACHINES - (ROWS * 2 + TANKS)) return EXIT_FAILURE;
  if (exercised != 4) return EXIT_FAILURE;  // One begins at every 61st step.
  return most_running == ROWS * 3 + TANKS * TANK_AERATORS && running == ROWS * 2 + TANKS ? EXIT_SUCCESS : EXIT_FAILURE;
}
