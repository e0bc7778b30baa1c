// Tests the library as a C program sees it. The growth rules have their own tests in tests/.
#include <stdio.h>
#include <stdlib.h>
#include <string.h>
#include <time.h>
#include "gardens.h"

static void test_bloom_dates(void) {
  tulips_Garden garden;
  begin(&garden);
  pass_days(&garden, 200);

  // It sprouts on 3 March, after 29 * 5 + 3 * 13 degree-days, and needs 24 more days to open.
  tulips_BloomList blooms = tulips_Garden_blooms(&garden, 2028);
  EXPECT(blooms.size == 1 && blooms.data[0].bulb == 0);
  EXPECT(blooms.data[0].date.month == 3 && blooms.data[0].date.day == 27);
  tulips_drop_BloomList(&blooms);
  tulips_drop_Garden(&garden);
}

static void test_cutting(void) {
  tulips_Garden garden;
  begin(&garden);
  pass_days(&garden, 170);

  tulips_Bulb before = tulips_Garden_record(&garden, 0).ok;
  EXPECT(before.flower == tulips_Flower_open && before.leaves == 4);
  EXPECT(tulips_Garden_cut_flower(&garden, 0).kind == tulips_NothingOrProblem_ok);
  EXPECT(tulips_Garden_cut_leaves(&garden, 0, 3).kind == tulips_NothingOrProblem_ok);
  tulips_NothingOrProblem refused = tulips_Garden_cut_leaves(&garden, 0, INT64_MAX);
  EXPECT(refused.kind == tulips_NothingOrProblem_failed && refused.failed == tulips_Problem_no_such_leaves);

  tulips_Bulb after = tulips_Garden_record(&garden, 0).ok;
  EXPECT(after.flower == tulips_Flower_cut && after.bloom.is_some && after.bloom.value.day == 27);
  EXPECT(after.leaves == 1 && after.leaf_area == before.leaf_area / 4);
  tulips_drop_Garden(&garden);
}

static void test_an_impossible_date_is_refused(void) {
  tulips_GardenOrProblem made = tulips_Garden_new(2027, 2, 29);
  EXPECT(made.kind == tulips_GardenOrProblem_failed && made.failed == tulips_Problem_bad_date);

  tulips_Garden garden = new_garden(2028, 2, 29);
  tulips_Date today = tulips_Garden_date(&garden);
  EXPECT(today.year == 2028 && today.month == 2 && today.day == 29);
  tulips_drop_Garden(&garden);
}

static void test_lifting(void) {
  tulips_Garden garden;
  begin(&garden);
  pass_days(&garden, 260);

  tulips_Area bed = {.min_x = 0, .min_y = 0, .max_x = 100, .max_y = 100};
  tulips_HarvestOrProblem lifted = tulips_Garden_lift(&garden, &bed);
  EXPECT(lifted.kind == tulips_HarvestOrProblem_ok);
  EXPECT(lifted.ok.display.size == 1 && lifted.ok.display.data[0] == 1);
  EXPECT(lifted.ok.growing_on.size == 2 && lifted.ok.growing_on.data[1] == 3);
  tulips_drop_Harvest(&lifted.ok);

  tulips_Bulb offset = tulips_Garden_records(&garden).data[3];
  EXPECT(offset.mother.is_some && offset.mother.value == 0);
  EXPECT(offset.variety.tag == 7 && !offset.spot.is_some);
  tulips_drop_Garden(&garden);
}

static void test_family_tree(void) {
  tulips_Garden garden;
  begin(&garden);
  pass_days(&garden, 260);

  tulips_RelativeListOrProblem tree = tulips_Garden_family_tree(&garden, 0);
  EXPECT(tree.kind == tulips_RelativeListOrProblem_ok && tree.ok.size == 4);
  EXPECT(tree.ok.data[0].generation == 0);
  EXPECT(tree.ok.data[3].bulb == 3 && tree.ok.data[3].generation == 1);
  tulips_drop_RelativeList(&tree.ok);
  tulips_drop_Garden(&garden);
}

static void test_a_cooled_bulb(void) {
  tulips_Garden garden = new_garden(2028, 1, 1);
  tulips_IntOrProblem bought = tulips_Garden_buy_cooled(&garden, &favorite, 35000, 366);
  EXPECT(bought.kind == tulips_IntOrProblem_failed && bought.failed == tulips_Problem_bad_cold);
  bought = tulips_Garden_buy_cooled(&garden, &favorite, 35000, 63);
  EXPECT(bought.kind == tulips_IntOrProblem_ok && bought.ok == 0);
  plant(&garden, 0, (tulips_Spot){.x = 0, .y = 0, .depth = 15});
  pass_days(&garden, 182);
  reload(&garden);

  // January and February add 60 days to its label's.
  tulips_BulbSlice bulbs = tulips_Garden_records(&garden);
  EXPECT(bulbs.size == 4 && bulbs.data[0].cold_days == 123 && bulbs.data[0].bloom.is_some);
  for (size_t id = 1; id < bulbs.size; id++) EXPECT(bulbs.data[id].cold_days == 0);
  tulips_drop_Garden(&garden);
}

static void test_loading_every_morning(void) {
  tulips_Garden kept, reloaded;
  begin(&kept);
  begin(&reloaded);
  for (int day = 0; day < 3 * 365; day++) {
    reload(&reloaded);
    pass_days(&reloaded, 1);
    pass_days(&kept, 1);
  }

  EXPECT(tulips_Garden_records(&kept).size > 4 && have_the_same_save(&kept, &reloaded));
  tulips_drop_Garden(&kept);
  tulips_drop_Garden(&reloaded);
}

static tulips_Problem problem_with(const char *text) {
  tulips_GardenOrProblem loaded = tulips_Garden_load((tulips_Bytes){(const uint8_t *)text, text ? strlen(text) : 0});
  EXPECT(loaded.kind == tulips_GardenOrProblem_failed);
  return loaded.failed;
}

static void test_a_bad_save_is_refused(void) {
  EXPECT(problem_with(NULL) == tulips_Problem_not_a_save);
  EXPECT(problem_with("\xff\xfe\n") == tulips_Problem_not_a_save);
  EXPECT(problem_with("tulip garden 2\n") == tulips_Problem_newer_save);
  EXPECT(problem_with("tulip garden 1\n\xff") == tulips_Problem_damaged_save);
}

static void test_problems_keep_their_numbers_and_have_their_own_messages(void) {
  static const tulips_Problem problems[] = {
    tulips_Problem_bad_variety, tulips_Problem_bad_weight, tulips_Problem_bad_spot, tulips_Problem_bad_area,
    tulips_Problem_bad_weather, tulips_Problem_calendar_ended, tulips_Problem_unknown_bulb,
    tulips_Problem_not_in_shed, tulips_Problem_no_flower, tulips_Problem_no_such_leaves, tulips_Problem_bad_date,
    tulips_Problem_not_a_save, tulips_Problem_newer_save, tulips_Problem_damaged_save,
    tulips_Problem_impossible_garden, tulips_Problem_bad_cold,
  };
  for (size_t i = 0; i < sizeof problems / sizeof problems[0]; i++) {
    EXPECT(problems[i] == i);
    for (size_t j = 0; j < i; j++) {
      tulips_Str a = tulips_Problem_describe(problems[i]), b = tulips_Problem_describe(problems[j]);
      EXPECT(a.size != b.size || memcmp(a.data, b.data, a.size) != 0);
    }
  }
}

static void test_a_copy_outlives_its_original(void) {
  tulips_Garden garden, vase;
  begin(&garden);
  pass_days(&garden, 170);

  tulips_Garden_copy(&garden, &vase);
  EXPECT(tulips_Garden_cut_leaves(&vase, 0, 3).kind == tulips_NothingOrProblem_ok);
  pass_days(&garden, 90);
  tulips_Bulb uncut = tulips_Garden_record(&garden, 0).ok;
  EXPECT(uncut.leaves == 4 && uncut.stage == tulips_Stage_spent);
  tulips_drop_Garden(&garden);

  EXPECT(tulips_Garden_date(&vase).month == 4 && tulips_Garden_records(&vase).size == 1);
  pass_days(&vase, 90);
  tulips_Bulb cut = tulips_Garden_record(&vase, 0).ok;
  EXPECT(cut.leaves == 1 && cut.stage == tulips_Stage_spent && cut.earnings < uncut.earnings);
  tulips_drop_Garden(&vase);
}

static void test_a_mistake_keeps_the_garden(void) {
  tulips_Garden garden;
  begin(&garden);

  tulips_IntOrProblem bought = tulips_Garden_buy(&garden, &favorite, INT64_MAX);
  EXPECT(bought.kind == tulips_IntOrProblem_failed && bought.failed == tulips_Problem_bad_weight);

  tulips_BulbOrProblem record = tulips_Garden_record(&garden, -1);
  EXPECT(record.kind == tulips_BulbOrProblem_failed);
  tulips_Str message = tulips_Problem_describe(record.failed);
  const char *expected = "no bulb has that number";
  EXPECT(message.size == strlen(expected) && memcmp(message.data, expected, message.size) == 0);

  tulips_BulbSlice bulbs = tulips_Garden_records(&garden);
  EXPECT(bulbs.size == 1 && bulbs.data[0].spot.is_some && bulbs.data[0].spot.value.y == 20);
  tulips_drop_Garden(&garden);
}

#define EXPECT_RETURNS(call) EXPECT(tulips_TRY(NULL, call) == tulips_RETURNED)

// Gives the numbers to every call, in a garden that has bulb 0 in flower and bulb 1 in the shed.
static void make_every_call(int64_t a, int64_t b, int64_t c) {
  tulips_GardenOrProblem made;
  EXPECT_RETURNS(made = tulips_Garden_new(a, b, c));
  if (made.kind == tulips_GardenOrProblem_ok) tulips_drop_Garden(&made.ok);

  tulips_Garden garden;
  begin(&garden);
  pass_days(&garden, 170);
  EXPECT(tulips_Garden_buy(&garden, &favorite, 35000).ok == 1);

  tulips_Variety variety = {.tag = a, .flowering_weight = a, .cold_days = b, .warmth_to_bloom = c, .max_offsets = b};
  tulips_Spot spot = {.x = a, .y = b, .depth = c};
  tulips_Weather weather = {.outdoors = a, .shed = b, .sunshine = c};
  EXPECT_RETURNS(tulips_Garden_buy(&garden, &variety, 35000));
  EXPECT_RETURNS(tulips_Garden_buy(&garden, &favorite, a));
  EXPECT_RETURNS(tulips_Garden_buy_cooled(&garden, &variety, 35000, 63));
  EXPECT_RETURNS(tulips_Garden_buy_cooled(&garden, &favorite, a, b));
  EXPECT_RETURNS(tulips_Garden_plant(&garden, 1, &spot));
  EXPECT_RETURNS(tulips_Garden_plant(&garden, a, &spot));
  EXPECT_RETURNS(tulips_Garden_cut_flower(&garden, a));
  EXPECT_RETURNS(tulips_Garden_cut_leaves(&garden, a, b));
  EXPECT_RETURNS(tulips_Garden_pass_day(&garden, &weather));
  EXPECT_RETURNS(tulips_Garden_record(&garden, a));

  tulips_BloomList blooms;
  EXPECT_RETURNS(blooms = tulips_Garden_blooms(&garden, a));
  tulips_drop_BloomList(&blooms);

  tulips_RelativeListOrProblem tree;
  EXPECT_RETURNS(tree = tulips_Garden_family_tree(&garden, a));
  if (tree.kind == tulips_RelativeListOrProblem_ok) tulips_drop_RelativeList(&tree.ok);

  tulips_Area area = {.min_x = a, .min_y = a, .max_x = b, .max_y = c};
  tulips_HarvestOrProblem lifted;
  EXPECT_RETURNS(lifted = tulips_Garden_lift(&garden, &area));
  if (lifted.kind == tulips_HarvestOrProblem_ok) tulips_drop_Harvest(&lifted.ok);
  tulips_drop_Garden(&garden);
}

// A ranged type in an export's arguments would stop the call before any claim applied to it.
static void test_no_number_stops_a_call(void) {
  static const int64_t numbers[] = {INT64_MIN, -1, 0, 1, 2, 13, 31, 32, 9999, 10000000, INT64_MAX};
  size_t count = sizeof numbers / sizeof numbers[0];
  for (size_t i = 0; i < count * count * count; i++) {
    make_every_call(numbers[i % count], numbers[i / count % count], numbers[i / count / count]);
  }
}

// Plants the heaviest bulbs in rows of 250 in the garden's far corner, gives them three years of
// the longest and brightest springs, and lifts everything.
static void test_large_field(int bulbs, int spacing) {
  tulips_Garden garden = new_garden(2027, 10, 15);
  tulips_Variety giant = {.tag = INT64_MIN, .flowering_weight = 1, .warmth_to_bloom = 1000, .max_offsets = 5};
  Field field = {.columns = 250, .spacing = spacing, .first = {.x = 10000000 - 249 * spacing, .y = -10000000, .depth = 1}};
  plant_field(&garden, field, bulbs, giant, tulips_max_bought_weight);

  for (int day = 0; day < 3 * 365; day++) {
    tulips_Date today = tulips_Garden_date(&garden);
    int64_t outdoors = today.month == 2 && today.day <= 2 ? 600 : 80;
    pass_day(&garden, (tulips_Weather){.outdoors = outdoors, .shed = -900, .sunshine = 1440});
  }

  tulips_BloomList blooms = tulips_Garden_blooms(&garden, 2028);
  EXPECT(blooms.size == (size_t)bulbs);
  tulips_drop_BloomList(&blooms);

  tulips_Area everywhere = {.min_x = INT64_MIN, .min_y = INT64_MIN, .max_x = INT64_MAX, .max_y = INT64_MAX};
  tulips_HarvestOrProblem lifted = tulips_Garden_lift(&garden, &everywhere);
  EXPECT(lifted.kind == tulips_HarvestOrProblem_ok && lifted.ok.display.size >= 6 * (size_t)bulbs);
  tulips_drop_Harvest(&lifted.ok);
  tulips_drop_Garden(&garden);
}

static void test_a_line_of_five_centuries(void) {
  tulips_Garden garden;
  begin(&garden);
  pass_days(&garden, 500 * 365 + 121);

  tulips_RelativeListOrProblem tree = tulips_Garden_family_tree(&garden, 0);
  EXPECT(tree.kind == tulips_RelativeListOrProblem_ok);
  EXPECT(tree.ok.size == tulips_Garden_records(&garden).size && tree.ok.data[500].generation == 500);
  tulips_drop_RelativeList(&tree.ok);
  tulips_drop_Garden(&garden);
}

// Only a plant's own shade keeps a line's weights from overflowing. It limits a day to 3,900 mg, and so
// a spring to 705,900 mg. A mother keeps at most half of her own weight, so no bulb can pass twice that.
static void test_the_best_fed_line_stops_growing(void) {
  tulips_Garden garden = new_garden(2027, 10, 15);
  tulips_Variety giant = {.flowering_weight = tulips_max_bought_weight, .cold_days = 365, .warmth_to_bloom = 1000};
  plant(&garden, buy(&garden, giant, tulips_max_bought_weight), (tulips_Spot){.x = 0, .y = 0, .depth = 1});
  for (int day = 0; day < 200 * 365; day++) {
    tulips_Date today = tulips_Garden_date(&garden);
    int64_t outdoors = today.month == 2 && today.day <= 4 ? 600 : 1;
    pass_day(&garden, (tulips_Weather){.outdoors = outdoors, .shed = 170, .sunshine = 1440});
  }

  tulips_BulbSlice bulbs = tulips_Garden_records(&garden);
  EXPECT(bulbs.size == 201);
  for (size_t id = 0; id < bulbs.size; id++) EXPECT(900000 < bulbs.data[id].weight && bulbs.data[id].weight <= 1411800);
  reload(&garden);
  tulips_drop_Garden(&garden);
}

// These compare processor time, and allow for a busy machine and a coarse clock.
static bool is_about_as_quick(clock_t time, clock_t usual) { return time <= 4 * usual + CLOCKS_PER_SEC / 50; }

// A bed is one row of 100 places.
static Field bed(void) { return rows_of(100, 12, 0); }

// Each autumn, lifts a bed and plants 100 of its display bulbs again.
static clock_t time_years_of_a_bed(tulips_Garden *garden, int years) {
  clock_t start = clock();
  tulips_Area whole_bed = {.min_x = 0, .min_y = 0, .max_x = 1200, .max_y = 100};
  for (int year = 0; year < years; year++) {
    pass_days(garden, 365);
    tulips_Harvest harvest = tulips_Garden_lift(garden, &whole_bed).ok;
    for (size_t i = 0; i < harvest.display.size && i < 100; i++) plant(garden, harvest.display.data[i], spot_in(bed(), i));
    tulips_drop_Harvest(&harvest);
  }
  return clock() - start;
}

static void test_an_old_bed_is_as_quick_as_a_young_one(void) {
  tulips_Garden garden = new_garden(2027, 10, 15);
  plant_field(&garden, bed(), 100, favorite, 35000);
  clock_t young = time_years_of_a_bed(&garden, 5);
  time_years_of_a_bed(&garden, 140);
  clock_t old = time_years_of_a_bed(&garden, 5);
  EXPECT(tulips_Garden_records(&garden).size > 40000);
  EXPECT(is_about_as_quick(old, young));
  tulips_drop_Garden(&garden);
}

// Makes every call for each day of a year, about bulbs that are bought in that year. It leaves out
// `blooms`, which searches all of the garden's records.
static clock_t time_a_busy_year(tulips_Garden *garden) {
  clock_t start = clock();
  tulips_Area corner = {.min_x = 0, .min_y = 0, .max_x = 0, .max_y = 100};
  int64_t first = tulips_Garden_records(garden).size;
  for (int day = 0; day < 365; day++) {
    plant(garden, buy(garden, favorite, 35000), spot_in(bed(), day % 10));
    int64_t id = first + day / 2;
    EXPECT(tulips_Garden_record(garden, id).kind == tulips_BulbOrProblem_ok);
    tulips_Garden_cut_flower(garden, id);
    tulips_Garden_cut_leaves(garden, id, 1);
    tulips_RelativeList tree = tulips_Garden_family_tree(garden, id).ok;
    tulips_drop_RelativeList(&tree);
    tulips_Harvest harvest = tulips_Garden_lift(garden, &corner).ok;
    tulips_drop_Harvest(&harvest);
    pass_days(garden, 1);
  }
  return clock() - start;
}

// Returns a garden in October, whose bulbs all died in the shed at the end of May.
static tulips_Garden garden_of_the_dead(int bulbs) {
  tulips_Garden garden = new_garden(2027, 4, 30);
  for (int i = 0; i < bulbs; i++) buy(&garden, favorite, 35000);
  pass_days(&garden, 168);
  tulips_BulbSlice dead = tulips_Garden_records(&garden);
  for (int i = 0; i < bulbs; i++) EXPECT(dead.data[i].stage == tulips_Stage_missed_spring);
  return garden;
}

static void test_the_dead_slow_no_call(void) {
  tulips_Garden young = garden_of_the_dead(0), old = garden_of_the_dead(200000);
  EXPECT(is_about_as_quick(time_a_busy_year(&old), time_a_busy_year(&young)));
  tulips_drop_Garden(&young);
  tulips_drop_Garden(&old);
}

static void test_the_dead_slow_no_loaded_or_copied_garden(void) {
  tulips_Garden young = garden_of_the_dead(0), loaded = garden_of_the_dead(200000), copied;
  reload(&loaded);
  tulips_Garden_copy(&loaded, &copied);

  // A copy has no spare room, so its first new bulb may move all of its records, once.
  buy(&copied, favorite, 35000);
  clock_t usual = time_a_busy_year(&young);
  EXPECT(is_about_as_quick(time_a_busy_year(&loaded), usual));
  EXPECT(is_about_as_quick(time_a_busy_year(&copied), usual));
  tulips_drop_Garden(&young);
  tulips_drop_Garden(&loaded);
  tulips_drop_Garden(&copied);
}

// Returns a field of an early variety that was planted on 1 February, after so many hot days.
static tulips_Garden grow_field(Field field, int plants, int64_t weight, int64_t max_offsets, int days) {
  tulips_Garden garden = new_garden(2028, 2, 1);
  tulips_Variety early = {.flowering_weight = 15000, .warmth_to_bloom = 1, .max_offsets = max_offsets};
  plant_field(&garden, field, plants, early, weight);
  for (int day = 0; day < days; day++) pass_day(&garden, (tulips_Weather){.outdoors = 600, .shed = 170, .sunshine = 360});
  return garden;
}

// Times a copy, a save and a load of a field in which each mother has left five daughters.
static clock_t time_keeping_a_field(int mothers) {
  tulips_Garden garden = grow_field(rows_of(mothers, 12, 0), mothers, 500000, 4, 16), copied;
  EXPECT(tulips_Garden_records(&garden).size == 6 * (size_t)mothers);

  clock_t start = clock();
  tulips_Garden_copy(&garden, &copied);
  reload(&garden);
  clock_t time = clock() - start;
  EXPECT(have_the_same_save(&garden, &copied));
  tulips_drop_Garden(&garden);
  tulips_drop_Garden(&copied);
  return time;
}

static void test_keeping_660000_records_takes_time_in_proportion(void) {
  EXPECT(is_about_as_quick(time_keeping_a_field(110000), 20 * time_keeping_a_field(5500)));
}

static tulips_Harvest lift_around(tulips_Garden *garden, tulips_Spot spot, int64_t reach) {
  tulips_Area area = {.min_x = spot.x - reach, .min_y = spot.y - reach, .max_x = spot.x + reach, .max_y = spot.y + reach};
  tulips_HarvestOrProblem lifted = tulips_Garden_lift(garden, &area);
  EXPECT(lifted.kind == tulips_HarvestOrProblem_ok);
  return lifted.ok;
}

static void test_lifting_100000_plants_one_by_one_takes_seconds(void) {
  enum { PLANTS = 100000 };
  tulips_Garden gardens[2] = {new_garden(2027, 10, 15)};
  Field field = rows_of(400, 12, 0);
  plant_field(&gardens[0], field, PLANTS, favorite, 35000);
  pass_days(&gardens[0], 260);
  tulips_Garden_copy(&gardens[0], &gardens[1]);
  for (int is_backward = 0; is_backward < 2; is_backward++) {
    clock_t start = clock();
    for (int i = 0; i < PLANTS; i++) {
      int n = is_backward ? PLANTS - 1 - i : i;
      tulips_Harvest harvest = lift_around(&gardens[is_backward], spot_in(field, n), 0);
      EXPECT(harvest.display.size == 1 && harvest.display.data[0] == PLANTS + 3 * n && harvest.growing_on.size == 2);
      EXPECT(harvest.growing_on.data[0] == PLANTS + 3 * n + 1 && harvest.growing_on.data[1] == PLANTS + 3 * n + 2);
      tulips_drop_Harvest(&harvest);
      EXPECT(clock() - start < 10 * CLOCKS_PER_SEC);
    }

    tulips_drop_Garden(&gardens[is_backward]);
  }
}

typedef enum { AS_GROWN, LOADED, COPIED } Origin;

// Returns the garden itself, or else frees it and returns one that was loaded or copied from it.
static tulips_Garden with_origin(Origin origin, tulips_Garden garden) {
  if (origin == LOADED) reload(&garden);
  if (origin != COPIED) return garden;
  tulips_Garden copied;
  tulips_Garden_copy(&garden, &copied);
  tulips_drop_Garden(&garden);
  return copied;
}

// In a scattered order, lifts the ground around each plant and puts one of its bulbs back. Then lifts
// the whole garden, and that bare ground once more for each plant. The field first grows for so many days.
static clock_t time_picking_over(Field field, int plants, int days, Origin origin) {
  tulips_Garden garden = with_origin(origin, grow_field(field, plants, 35000, 2, days));
  clock_t start = clock();
  for (int64_t i = 0; i < plants; i++) {
    tulips_Spot spot = spot_in(field, i * 7919 % plants);
    tulips_Harvest harvest = lift_around(&garden, spot, field.spacing / 2);
    EXPECT(harvest.display.size + harvest.growing_on.size > 0);
    int64_t id = harvest.display.size > 0 ? harvest.display.data[0] : harvest.growing_on.data[0];
    plant(&garden, id, spot);
    tulips_drop_Harvest(&harvest);
  }

  for (int i = 0; i <= plants; i++) {
    tulips_Harvest harvest = lift_around(&garden, (tulips_Spot){0}, INT64_MAX);
    EXPECT(harvest.display.size + harvest.growing_on.size == (size_t)(i == 0 ? plants : 0));
    tulips_drop_Harvest(&harvest);
  }

  clock_t time = clock() - start;
  tulips_drop_Garden(&garden);
  return time;
}

static void test_the_rest_of_a_field_slows_no_lift(void) {
  // A block, a single row, a single column, a diagonal, and plants that are 100 m apart.
  const Field fields[] = {
    rows_of(100, 12, 0), rows_of(20000, 12, 0), rows_of(1, 12, 0), rows_of(1, 12, 12), rows_of(100, 10000, 0),
  };
  // The plants are then waiting, in leaf, and replaced by their daughters.
  static const int days[] = {0, 5, 16};
  for (size_t f = 0; f < sizeof fields / sizeof fields[0]; f++) {
    for (size_t d = 0; d < sizeof days / sizeof days[0]; d++) {
      for (Origin origin = AS_GROWN; origin <= COPIED; origin++) {
        clock_t small = time_picking_over(fields[f], 1000, days[d], origin);
        clock_t large = time_picking_over(fields[f], 20000, days[d], origin);
        EXPECT(is_about_as_quick(large, 20 * small));
      }
    }
  }
}

int main(void) {
  test_a_mistake_keeps_the_garden();
  test_no_number_stops_a_call();
  test_bloom_dates();
  test_cutting();
  test_an_impossible_date_is_refused();
  test_lifting();
  test_family_tree();
  test_a_cooled_bulb();
  test_loading_every_morning();
  test_a_bad_save_is_refused();
  test_problems_keep_their_numbers_and_have_their_own_messages();
  test_a_copy_outlives_its_original();
  test_large_field(2000, 0);
  test_large_field(2000, 12);
  test_a_line_of_five_centuries();
  test_the_best_fed_line_stops_growing();
  test_the_dead_slow_no_call();
  test_an_old_bed_is_as_quick_as_a_young_one();
  test_the_dead_slow_no_loaded_or_copied_garden();
  test_keeping_660000_records_takes_time_in_proportion();
  test_the_rest_of_a_field_slows_no_lift();
  test_lifting_100000_plants_one_by_one_takes_seconds();
  puts("The C tests passed.");
}
