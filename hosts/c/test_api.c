// Tests the library through its C header. The rules themselves are tested in Stet.
#include <stdio.h>
#include <stdlib.h>

#include "pumps.h"

#define COUNT(array) (sizeof(array) / sizeof(array)[0])
#define EXPECT(condition)                                               \
  do {                                                                  \
    if (!(condition)) {                                                 \
      printf("%s:%d: expected %s\n", __FILE__, __LINE__, #condition);   \
      exit(1);                                                          \
    }                                                                   \
  } while (0)

// Describes two pumps that serve the tank `served`, in a hatchery that has one tank. It's all on the
// stack, so the library has to keep its own copy.
static pumps_HatcheryOrBadSetup new_hatchery(int64_t served) {
  pumps_TankSetup tanks[] = {{.duty_pumps = 1, .low_oxygen = 600, .recovered_oxygen = 700}};
  pumps_MachineSetup machines[] = {
    {.kind = pumps_Kind_pump, .tanks = {&served, 1, 0}, .min_flow = 100},
    {.kind = pumps_Kind_pump, .tanks = {&served, 1, 0}, .min_flow = 100, .max_flow = 500},
  };
  pumps_Timing timing = pumps_default_timing();
  return pumps_Hatchery_new((pumps_TankSetupSlice){tanks, COUNT(tanks)},
                            (pumps_MachineSetupSlice){machines, COUNT(machines)}, &timing);
}

static void test_setup(void) {
  pumps_HatcheryOrBadSetup made = new_hatchery(0);
  EXPECT(made.kind == pumps_HatcheryOrBadSetup_ok);
  pumps_drop_Hatchery(&made.ok);

  made = new_hatchery(1);
  EXPECT(made.kind == pumps_HatcheryOrBadSetup_failed);
  EXPECT(made.failed.kind == pumps_BadSetup_bad_tank_list && made.failed.bad_tank_list == 0);
}

static void test_refused_reports(void) {
  pumps_Hatchery hatchery = new_hatchery(0).ok;
  pumps_NothingOrBadReport report = pumps_Hatchery_report_flow(&hatchery, INT64_MAX, 100);
  EXPECT(report.kind == pumps_NothingOrBadReport_failed && report.failed == pumps_BadReport_no_such_machine);
  report = pumps_Hatchery_report_oxygen(&hatchery, INT64_MIN, 900);
  EXPECT(report.kind == pumps_NothingOrBadReport_failed && report.failed == pumps_BadReport_no_such_tank);
  report = pumps_Hatchery_report_oxygen(&hatchery, 0, 0xFFFF);
  EXPECT(report.kind == pumps_NothingOrBadReport_failed && report.failed == pumps_BadReport_impossible_oxygen);
  report = pumps_Hatchery_report_flow(&hatchery, 1, 0xFFFF);
  EXPECT(report.kind == pumps_NothingOrBadReport_failed && report.failed == pumps_BadReport_impossible_flow);
  EXPECT(!pumps_Hatchery_running_time(&hatchery, 2).is_some);
  pumps_drop_Hatchery(&hatchery);
}

static void test_service(void) {
  pumps_Hatchery hatchery = new_hatchery(0).ok;
  EXPECT(pumps_Hatchery_ask_for(&hatchery, 2).kind == pumps_NothingOrBadReport_failed);
  EXPECT(pumps_Hatchery_give_back(&hatchery, -1).kind == pumps_NothingOrBadReport_failed);
  EXPECT(!pumps_Hatchery_service_state(&hatchery, 2).is_some);
  EXPECT(pumps_Hatchery_service_state(&hatchery, 0).value == pumps_ServiceState_in_service);

  EXPECT(pumps_Hatchery_ask_for(&hatchery, 0).kind == pumps_NothingOrBadReport_ok);
  EXPECT(pumps_Hatchery_service_state(&hatchery, 0).value == pumps_ServiceState_asked_for);
  pumps_InstructionList told = pumps_Hatchery_step(&hatchery, 0);
  EXPECT(told.size > 1 && told.data[1].kind == pumps_Instruction_release && told.data[1].release == 0);
  pumps_drop_InstructionList(&told);
  EXPECT(pumps_Hatchery_service_state(&hatchery, 0).value == pumps_ServiceState_out);

  EXPECT(pumps_Hatchery_give_back(&hatchery, 0).kind == pumps_NothingOrBadReport_ok);
  EXPECT(pumps_Hatchery_service_state(&hatchery, 0).value == pumps_ServiceState_on_test);
  pumps_drop_Hatchery(&hatchery);
}

// The extremes of the clock and of the readings are survived, and the fish are still looked after.
static void test_extremes(void) {
  pumps_Hatchery hatchery = new_hatchery(0).ok;
  pumps_Duration far = (pumps_Duration)1 << 60, times[] = {-far, far, -far, far, 0};
  for (size_t i = 0; i < COUNT(times); i++) {
    int64_t flow = i % 2 ? INT64_MAX : INT64_MIN;
    EXPECT(pumps_Hatchery_report_flow(&hatchery, 0, flow).kind == pumps_NothingOrBadReport_ok);
    EXPECT(pumps_Hatchery_report_oxygen(&hatchery, 0, INT64_MIN).kind == pumps_NothingOrBadReport_failed);
    EXPECT(pumps_Hatchery_report_oxygen(&hatchery, 0, 0).kind == pumps_NothingOrBadReport_ok);
    pumps_InstructionList told = pumps_Hatchery_step(&hatchery, times[i]);
    for (size_t at = 0; at < told.size; at++) {
      EXPECT(told.data[at].kind != pumps_Instruction_stop && told.data[at].kind != pumps_Instruction_resume_feeding);
    }
    pumps_drop_InstructionList(&told);
  }

  pumps_ProblemList problems = pumps_Hatchery_problems(&hatchery);
  EXPECT(problems.size > 0 && problems.data[0].kind == pumps_Problem_low_oxygen);
  pumps_drop_ProblemList(&problems);
  pumps_drop_Hatchery(&hatchery);
}

// A daemon may have stored or sent these numbers, so new cases go last.
static void test_numbers(void) {
  EXPECT(pumps_Problem_low_oxygen == 0 && pumps_Problem_silent_oxygen_sensor == 1);
  EXPECT(pumps_Problem_short_of_pumps == 2 && pumps_Problem_short_of_aerators == 3);
  EXPECT(pumps_Problem_no_flow == 4 && pumps_Problem_fault == 5);
  EXPECT(pumps_Problem_still_unfed == 6 && pumps_Problem_keeps_tripping == 7);
  EXPECT(pumps_Problem_cannot_be_spared == 8 && pumps_Problem_left_out == 9);
  EXPECT(pumps_Instruction_start == 0 && pumps_Instruction_stop == 1);
  EXPECT(pumps_Instruction_pause_feeding == 2 && pumps_Instruction_resume_feeding == 3);
  EXPECT(pumps_Instruction_call_keeper == 4 && pumps_Instruction_release == 5);
}

int main(void) {
  test_numbers();
  test_setup();
  test_refused_reports();
  test_service();
  test_extremes();
}
