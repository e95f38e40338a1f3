// A small monitoring daemon. It runs through one eventful day at a simulated hatchery, and prints each
// instruction. In a real one, the functions under "The hardware" would read sensors and set relays.
#include <stdio.h>
#include <stdlib.h>

#include "pumps.h"

#define SECOND ((pumps_Duration)1000000)
#define MINUTE (60 * SECOND)
#define HOUR (60 * MINUTE)

// ---- The hatchery ----

enum { FRY, PARR, TANKS };
enum { PUMP_A, PUMP_B, PUMP_C, FRY_AERATOR, PARR_AERATOR, MACHINES };

static const char *const tank_names[TANKS] = {"fry tank", "parr tank"};
static const char *const machine_names[MACHINES] = {"pump A", "pump B", "pump C", "fry aerator", "parr aerator"};

// Oxygen is in hundredths of a milligram a litre, so 600 is 6 mg/L.
static const pumps_TankSetup tanks[TANKS] = {
  [FRY] = {.duty_pumps = 1, .duty_aerators = 0, .low_oxygen = 700, .recovered_oxygen = 800},
  [PARR] = {.duty_pumps = 1, .duty_aerators = 0, .low_oxygen = 600, .recovered_oxygen = 700},
};

static int64_t fry[] = {FRY}, parr[] = {PARR}, both[] = {FRY, PARR};

// The meters read up to 1000 litres a minute, so anything more is an error code.
static const pumps_MachineSetup machines[MACHINES] = {
  [PUMP_A] = {.kind = pumps_Kind_pump, .tanks = {both, 2, 0}, .min_flow = 300, .max_flow = 1000,
              .running_time = 100 * HOUR},
  [PUMP_B] = {.kind = pumps_Kind_pump, .tanks = {both, 2, 0}, .min_flow = 300, .max_flow = 1000,
              .running_time = 98 * HOUR},
  [PUMP_C] = {.kind = pumps_Kind_pump, .tanks = {both, 2, 0}, .min_flow = 300, .max_flow = 1000,
              .running_time = 103 * HOUR},
  [FRY_AERATOR] = {.kind = pumps_Kind_aerator, .tanks = {fry, 1, 0}},
  [PARR_AERATOR] = {.kind = pumps_Kind_aerator, .tanks = {parr, 1, 0}},
};

// ---- The hardware ----

static pumps_Duration now;  // A real daemon would read CLOCK_MONOTONIC.
static bool relays[MACHINES], feeders[TANKS];

static bool is_between(pumps_Duration from, pumps_Duration to) { return from <= now && now < to; }

// Leaves block pump A's intake at 10:00.
static int64_t read_flow(int pump) {
  if (!relays[pump]) return 0;
  return pump == PUMP_A && is_between(10 * HOUR, 11 * HOUR) ? 120 : 400;
}

// The parr tank's oxygen sags in the afternoon, and the fry tank's sensor drops out in the evening.
static bool read_oxygen(int tank, pumps_Decimal2 *level) {
  *level = tank == PARR && is_between(15 * HOUR, 15 * HOUR + 20 * MINUTE) ? 540 : 900;
  return !(tank == FRY && is_between(19 * HOUR, 19 * HOUR + 5 * MINUTE));
}

static bool has_tripped(int machine) { return machine == PUMP_B && now >= 22 * HOUR; }

// ---- The daemon ----

static void say(const char *action, const char *subject) {
  printf("%02d:%02d:%02d  %s %s\n", (int)(now / HOUR), (int)(now / MINUTE % 60), (int)(now / SECOND % 60), action,
         subject);
}

static void check_report(pumps_NothingOrBadReport report) {
  if (report.kind == pumps_NothingOrBadReport_failed) fprintf(stderr, "A report was refused: %d\n", report.failed);
}

static void report_sensors(pumps_Hatchery *hatchery) {
  for (int tank = 0; tank < TANKS; tank++) {
    pumps_Decimal2 level;
    if (read_oxygen(tank, &level)) check_report(pumps_Hatchery_report_oxygen(hatchery, tank, level));
  }

  for (int id = 0; id < MACHINES; id++) {
    if (machines[id].kind == pumps_Kind_pump) check_report(pumps_Hatchery_report_flow(hatchery, id, read_flow(id)));
    check_report(has_tripped(id) ? pumps_Hatchery_report_fault(hatchery, id) : pumps_Hatchery_clear_fault(hatchery, id));
  }
}

static void call_keeper(pumps_Problem problem) {
  switch (problem.kind) {
    case pumps_Problem_low_oxygen: say("CALL: low oxygen in", tank_names[problem.low_oxygen]); break;
    case pumps_Problem_silent_oxygen_sensor: say("CALL: silent sensor in", tank_names[problem.silent_oxygen_sensor]); break;
    case pumps_Problem_short_of_pumps: say("CALL: too few pumps for", tank_names[problem.short_of_pumps]); break;
    case pumps_Problem_short_of_aerators: say("CALL: too few aerators for", tank_names[problem.short_of_aerators]); break;
    case pumps_Problem_no_flow: say("CALL: no flow from", machine_names[problem.no_flow]); break;
    case pumps_Problem_fault: say("CALL: fault in", machine_names[problem.fault]); break;
    case pumps_Problem_still_unfed: say("CALL: feeding is still paused in", tank_names[problem.still_unfed]); break;
    case pumps_Problem_keeps_tripping: say("CALL: repeated trips in", machine_names[problem.keeps_tripping]); break;
    case pumps_Problem_cannot_be_spared: say("CALL: can't spare", machine_names[problem.cannot_be_spared]); break;
    case pumps_Problem_left_out: say("CALL: nobody has given back", machine_names[problem.left_out]); break;
  }
}

static void obey(pumps_Instruction told) {
  switch (told.kind) {
    case pumps_Instruction_start:
      relays[told.start] = true;
      say("start", machine_names[told.start]);
      break;
    case pumps_Instruction_stop:
      relays[told.stop] = false;
      say("stop", machine_names[told.stop]);
      break;
    case pumps_Instruction_pause_feeding:
      feeders[told.pause_feeding] = false;
      say("pause feeding in", tank_names[told.pause_feeding]);
      break;
    case pumps_Instruction_resume_feeding:
      feeders[told.resume_feeding] = true;
      say("resume feeding in", tank_names[told.resume_feeding]);
      break;
    case pumps_Instruction_call_keeper:
      call_keeper(told.call_keeper);
      break;
    case pumps_Instruction_release:
      say("release", machine_names[told.release]);
      break;
  }
}

// The keeper checks their phone at a quarter past each hour, and clears the leaves at 11:00. They
// ask for pump A at 23:00, and have cleaned it by 23:40. Only a person should acknowledge a problem,
// since that stops the reminders, or give a machine back, since that starts it.
static void hear_from_keeper(pumps_Hatchery *hatchery) {
  if (now == 11 * HOUR) check_report(pumps_Hatchery_report_mended(hatchery, PUMP_A));

  // A real daemon would save each request, and make it again before its first step after a restart.
  if (now == 23 * HOUR) check_report(pumps_Hatchery_ask_for(hatchery, PUMP_A));
  if (now == 23 * HOUR + 40 * MINUTE) check_report(pumps_Hatchery_give_back(hatchery, PUMP_A));
  if (now % HOUR != 15 * MINUTE) return;

  pumps_ProblemList problems = pumps_Hatchery_problems(hatchery);
  for (size_t i = 0; i < problems.size; i++) pumps_Hatchery_acknowledge(hatchery, &problems.data[i]);
  pumps_drop_ProblemList(&problems);
}

int main(void) {
  pumps_Timing timing = pumps_default_timing();
  pumps_HatcheryOrBadSetup made =
    pumps_Hatchery_new((pumps_TankSetupSlice){tanks, TANKS}, (pumps_MachineSetupSlice){machines, MACHINES}, &timing);
  if (made.kind == pumps_HatcheryOrBadSetup_failed) {
    fprintf(stderr, "The setup was refused: %d\n", made.failed.kind);
    return EXIT_FAILURE;
  }

  pumps_Hatchery *hatchery = &made.ok;
  for (now = 0; now < 24 * HOUR; now += SECOND) {
    report_sensors(hatchery);
    hear_from_keeper(hatchery);

    pumps_InstructionList instructions = pumps_Hatchery_step(hatchery, now);
    for (size_t i = 0; i < instructions.size; i++) obey(instructions.data[i]);
    pumps_drop_InstructionList(&instructions);
  }

  // A real daemon would save these, and give them to the next setup.
  for (int id = 0; id < MACHINES; id++) {
    printf("%s has run for %lld minutes\n", machine_names[id],
           (long long)(pumps_Hatchery_running_time(hatchery, id).value / MINUTE));
  }

  pumps_drop_Hatchery(hatchery);
}
