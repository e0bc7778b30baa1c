// Tests each call as a C program sees it. The growth rules have their own tests in tests/.
#include "gardens.h"

static void test_bloom_dates(void) {
  tulips_Garden garden;
  begin(&garden);
  pass_days(&garden, 200);

  // It sprouts on 3 March, after 29 * 5 + 3 * 13 degree-days, and needs 24 more days to open.
  tulips_BloomList blooms = tulips_Garden_blooms(&garden, 2028);
  EXPECT(blooms.size == 1 && blooms.data[0].bulb == 0);
  EXPECT(blooms.data[0].date.month == 3 && blooms.data[0].date.day == 27);
  tulips_drop_BloomList(&blooms);
  tulips_drop_Garden(&garden);
}

static void test_cutting(void) {
  tulips_Garden garden;
  begin(&garden);
  pass_days(&garden, 170);

  tulips_Bulb before = tulips_Garden_record(&garden, 0).ok;
  EXPECT(before.flower == tulips_Flower_open && before.leaves == 4);
  EXPECT(tulips_Garden_cut_flower(&garden, 0).kind == tulips_NothingOrProblem_ok);
  EXPECT(tulips_Garden_cut_leaves(&garden, 0, 3).kind == tulips_NothingOrProblem_ok);
  tulips_NothingOrProblem refused = tulips_Garden_cut_leaves(&garden, 0, INT64_MAX);
  EXPECT(refused.kind == tulips_NothingOrProblem_failed && refused.failed == tulips_Problem_no_such_leaves);

  tulips_Bulb after = tulips_Garden_record(&garden, 0).ok;
  EXPECT(after.flower == tulips_Flower_cut && after.bloom.is_some && after.bloom.value.day == 27);
  EXPECT(after.leaves == 1 && after.leaf_area == before.leaf_area / 4);
  tulips_drop_Garden(&garden);
}

static void test_an_impossible_date_is_refused(void) {
  tulips_GardenOrProblem made = tulips_Garden_new(2027, 2, 29);
  EXPECT(made.kind == tulips_GardenOrProblem_failed && made.failed == tulips_Problem_bad_date);

  tulips_Garden garden = new_garden(2028, 2, 29);
  tulips_Date today = tulips_Garden_date(&garden);
  EXPECT(today.year == 2028 && today.month == 2 && today.day == 29);
  tulips_drop_Garden(&garden);
}

static void test_lifting(void) {
  tulips_Garden garden;
  begin(&garden);
  pass_days(&garden, 260);

  tulips_Area bed = {.min_x = 0, .min_y = 0, .max_x = 100, .max_y = 100};
  tulips_HarvestOrProblem lifted = tulips_Garden_lift(&garden, &bed);
  EXPECT(lifted.kind == tulips_HarvestOrProblem_ok);
  EXPECT(lifted.ok.display.size == 1 && lifted.ok.display.data[0] == 1);
  EXPECT(lifted.ok.growing_on.size == 2 && lifted.ok.growing_on.data[1] == 3);
  tulips_drop_Harvest(&lifted.ok);

  tulips_Bulb offset = tulips_Garden_records(&garden).data[3];
  EXPECT(offset.mother.is_some && offset.mother.value == 0);
  EXPECT(offset.variety.tag == 7 && !offset.spot.is_some);
  tulips_drop_Garden(&garden);
}

static void test_family_tree(void) {
  tulips_Garden garden;
  begin(&garden);
  pass_days(&garden, 260);

  tulips_RelativeListOrProblem tree = tulips_Garden_family_tree(&garden, 0);
  EXPECT(tree.kind == tulips_RelativeListOrProblem_ok && tree.ok.size == 4);
  EXPECT(tree.ok.data[0].generation == 0);
  EXPECT(tree.ok.data[3].bulb == 3 && tree.ok.data[3].generation == 1);
  tulips_drop_RelativeList(&tree.ok);
  tulips_drop_Garden(&garden);
}

static void test_a_cooled_bulb(void) {
  tulips_Garden garden = new_garden(2028, 1, 1);
  tulips_IntOrProblem bought = tulips_Garden_buy_cooled(&garden, &favorite, 35000, 366);
  EXPECT(bought.kind == tulips_IntOrProblem_failed && bought.failed == tulips_Problem_bad_cold);
  bought = tulips_Garden_buy_cooled(&garden, &favorite, 35000, 63);
  EXPECT(bought.kind == tulips_IntOrProblem_ok && bought.ok == 0);
  plant(&garden, 0, (tulips_Spot){.x = 0, .y = 0, .depth = 15});
  pass_days(&garden, 182);
  reload(&garden);

  // January and February add 60 days to its label's.
  tulips_BulbSlice bulbs = tulips_Garden_records(&garden);
  EXPECT(bulbs.size == 4 && bulbs.data[0].cold_days == 123 && bulbs.data[0].bloom.is_some);
  for (size_t id = 1; id < bulbs.size; id++) EXPECT(bulbs.data[id].cold_days == 0);
  tulips_drop_Garden(&garden);
}

static void test_loading_every_morning(void) {
  tulips_Garden kept, reloaded;
  begin(&kept);
  begin(&reloaded);
  for (int day = 0; day < 3 * 365; day++) {
    reload(&reloaded);
    pass_days(&reloaded, 1);
    pass_days(&kept, 1);
  }

  EXPECT(tulips_Garden_records(&kept).size > 4 && have_the_same_save(&kept, &reloaded));
  tulips_drop_Garden(&kept);
  tulips_drop_Garden(&reloaded);
}

static tulips_Problem problem_with(const char *text) {
  tulips_GardenOrProblem loaded = tulips_Garden_load((tulips_Bytes){(const uint8_t *)text, text ? strlen(text) : 0});
  EXPECT(loaded.kind == tulips_GardenOrProblem_failed);
  return loaded.failed;
}

static void test_a_bad_save_is_refused(void) {
  EXPECT(problem_with(NULL) == tulips_Problem_not_a_save);
  EXPECT(problem_with("\xff\xfe\n") == tulips_Problem_not_a_save);
  EXPECT(problem_with("tulip garden 2\n") == tulips_Problem_newer_save);
  EXPECT(problem_with("tulip garden 1\n\xff") == tulips_Problem_damaged_save);
}

static void test_problems_keep_their_numbers_and_have_their_own_messages(void) {
  static const tulips_Problem problems[] = {
    tulips_Problem_bad_variety, tulips_Problem_bad_weight, tulips_Problem_bad_spot, tulips_Problem_bad_area,
    tulips_Problem_bad_weather, tulips_Problem_calendar_ended, tulips_Problem_unknown_bulb,
    tulips_Problem_not_in_shed, tulips_Problem_no_flower, tulips_Problem_no_such_leaves, tulips_Problem_bad_date,
    tulips_Problem_not_a_save, tulips_Problem_newer_save, tulips_Problem_damaged_save,
    tulips_Problem_impossible_garden, tulips_Problem_bad_cold,
  };
  for (size_t i = 0; i < sizeof problems / sizeof problems[0]; i++) {
    EXPECT(problems[i] == i);
    for (size_t j = 0; j < i; j++) {
      tulips_Str a = tulips_Problem_describe(problems[i]), b = tulips_Problem_describe(problems[j]);
      EXPECT(a.size != b.size || memcmp(a.data, b.data, a.size) != 0);
    }
  }
}

static void test_a_copy_outlives_its_original(void) {
  tulips_Garden garden, vase;
  begin(&garden);
  pass_days(&garden, 170);

  tulips_Garden_copy(&garden, &vase);
  EXPECT(tulips_Garden_cut_leaves(&vase, 0, 3).kind == tulips_NothingOrProblem_ok);
  pass_days(&garden, 90);
  tulips_Bulb uncut = tulips_Garden_record(&garden, 0).ok;
  EXPECT(uncut.leaves == 4 && uncut.stage == tulips_Stage_spent);
  tulips_drop_Garden(&garden);

  EXPECT(tulips_Garden_date(&vase).month == 4 && tulips_Garden_records(&vase).size == 1);
  pass_days(&vase, 90);
  tulips_Bulb cut = tulips_Garden_record(&vase, 0).ok;
  EXPECT(cut.leaves == 1 && cut.stage == tulips_Stage_spent && cut.earnings < uncut.earnings);
  tulips_drop_Garden(&vase);
}

static void test_a_mistake_keeps_the_garden(void) {
  tulips_Garden garden;
  begin(&garden);

  tulips_IntOrProblem bought = tulips_Garden_buy(&garden, &favorite, INT64_MAX);
  EXPECT(bought.kind == tulips_IntOrProblem_failed && bought.failed == tulips_Problem_bad_weight);

  tulips_BulbOrProblem record = tulips_Garden_record(&garden, -1);
  EXPECT(record.kind == tulips_BulbOrProblem_failed);
  tulips_Str message = tulips_Problem_describe(record.failed);
  const char *expected = "no bulb has that number";
  EXPECT(message.size == strlen(expected) && memcmp(message.data, expected, message.size) == 0);

  tulips_BulbSlice bulbs = tulips_Garden_records(&garden);
  EXPECT(bulbs.size == 1 && bulbs.data[0].spot.is_some && bulbs.data[0].spot.value.y == 20);
  tulips_drop_Garden(&garden);
}

int main(void) {
  test_bloom_dates();
  test_cutting();
  test_an_impossible_date_is_refused();
  test_lifting();
  test_family_tree();
  test_a_cooled_bulb();
  test_loading_every_morning();
  test_a_bad_save_is_refused();
  test_problems_keep_their_numbers_and_have_their_own_messages();
  test_a_copy_outlives_its_original();
  test_a_mistake_keeps_the_garden();
  puts("The tests of calls passed.");
}
