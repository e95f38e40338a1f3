// Tests the library through its C header. The rules themselves are tested in Stet.
#include <stdio.h>
#include <stdlib.h>

#include "pumps.h"

#define COUNT(array) (sizeof(array) / sizeof(array)[0])
#define EXPECT(condition)                                               \
  do {                                                                  \
    if (!(condition)) {                                                 \
      printf("%s:%d: expected %s\n", __FILE__, __LINE__, #condition);   \
      exit(1);                                                          \
    }                                                                   \
  } while (0)

// Describes two pumps that serve the tank `served`, in a hatchery that has one tank. It's all on the
// stack, so the library has to keep its own copy.
static pumps_HatcheryOrBadSetup new_hatchery(int64_t served) {
  pumps_TankSetup tanks[] = {{.duty_pumps = 1, .low_oxygen = 600, .recovered_oxygen = 700}};
  pumps_MachineSetup machines[] = {
    {.kind = pumps_Kind_pump, .tanks = {&served, 1, 0}, .min_flow = 100},
    {.kind = pumps_Kind_pump, .tanks = {&served, 1, 0}, .min_flow = 100},
  };
  pumps_Timing timing = pumps_default_timing();
  return pumps_Hatchery_new((pumps_TankSetupSlice){tanks, COUNT(tanks)},
                            (pumps_MachineSetupSlice){machines, COUNT(machines)}, &timing);
}

static void test_setup(void) {
  pumps_HatcheryOrBadSetup made = new_hatchery(0);
  EXPECT(made.kind == pumps_HatcheryOrBadSetup_ok);
  pumps_drop_Hatchery(&made.ok);

  made = new_hatchery(1);
  EXPECT(made.kind == pumps_HatcheryOrBadSetup_failed);
  EXPECT(made.failed.kind == pumps_BadSetup_bad_tank_list && made.failed.bad_tank_list == 0);
}

int main(void) {
  test_setup();
}
