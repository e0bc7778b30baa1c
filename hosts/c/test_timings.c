// Tests that calls stay quick in large and old gardens.
#include <time.h>
#include "gardens.h"

// These compare processor time, and allow for a busy machine and a coarse clock.
static bool is_about_as_quick(clock_t time, clock_t usual) { return time <= 4 * usual + CLOCKS_PER_SEC / 50; }

// A bed is one row of 100 places.
static Field bed(void) { return rows_of(100, 12, 0); }

// Each autumn, lifts a bed and plants 100 of its display bulbs again.
static clock_t time_years_of_a_bed(tulips_Garden *garden, int years) {
  clock_t start = clock();
  tulips_Area whole_bed = {.min_x = 0, .min_y = 0, .max_x = 1200, .max_y = 100};
  for (int year = 0; year < years; year++) {
    pass_days(garden, 365);
    tulips_Harvest harvest = tulips_Garden_lift(garden, &whole_bed).ok;
    for (size_t i = 0; i < harvest.display.size && i < 100; i++) plant(garden, harvest.display.data[i], spot_in(bed(), i));
    tulips_drop_Harvest(&harvest);
  }
  return clock() - start;
}

static void test_an_old_bed_is_as_quick_as_a_young_one(void) {
  tulips_Garden garden = new_garden(2027, 10, 15);
  plant_field(&garden, bed(), 100, favorite, 35000);
  clock_t young = time_years_of_a_bed(&garden, 5);
  time_years_of_a_bed(&garden, 140);
  clock_t old = time_years_of_a_bed(&garden, 5);
  EXPECT(tulips_Garden_records(&garden).size > 40000);
  EXPECT(is_about_as_quick(old, young));
  tulips_drop_Garden(&garden);
}

// Makes every call for each day of a year, about bulbs that are bought in that year. It leaves out
// `blooms`, which searches all of the garden's records.
static clock_t time_a_busy_year(tulips_Garden *garden) {
  clock_t start = clock();
  tulips_Area corner = {.min_x = 0, .min_y = 0, .max_x = 0, .max_y = 100};
  int64_t first = tulips_Garden_records(garden).size;
  for (int day = 0; day < 365; day++) {
    plant(garden, buy(garden, favorite, 35000), spot_in(bed(), day % 10));
    int64_t id = first + day / 2;
    EXPECT(tulips_Garden_record(garden, id).kind == tulips_BulbOrProblem_ok);
    tulips_Garden_cut_flower(garden, id);
    tulips_Garden_cut_leaves(garden, id, 1);
    tulips_RelativeList tree = tulips_Garden_family_tree(garden, id).ok;
    tulips_drop_RelativeList(&tree);
    tulips_Harvest harvest = tulips_Garden_lift(garden, &corner).ok;
    tulips_drop_Harvest(&harvest);
    pass_days(garden, 1);
  }
  return clock() - start;
}

// Returns a garden in October, whose bulbs all died in the shed at the end of May.
static tulips_Garden garden_of_the_dead(int bulbs) {
  tulips_Garden garden = new_garden(2027, 4, 30);
  for (int i = 0; i < bulbs; i++) buy(&garden, favorite, 35000);
  pass_days(&garden, 168);
  tulips_BulbSlice dead = tulips_Garden_records(&garden);
  for (int i = 0; i < bulbs; i++) EXPECT(dead.data[i].stage == tulips_Stage_missed_spring);
  return garden;
}

static void test_the_dead_slow_no_call(void) {
  tulips_Garden young = garden_of_the_dead(0), old = garden_of_the_dead(200000);
  EXPECT(is_about_as_quick(time_a_busy_year(&old), time_a_busy_year(&young)));
  tulips_drop_Garden(&young);
  tulips_drop_Garden(&old);
}

static void test_the_dead_slow_no_loaded_or_copied_garden(void) {
  tulips_Garden young = garden_of_the_dead(0), loaded = garden_of_the_dead(200000), copied;
  reload(&loaded);
  tulips_Garden_copy(&loaded, &copied);

  // A copy has no spare room, so its first new bulb may move all of its records, once.
  buy(&copied, favorite, 35000);
  clock_t usual = time_a_busy_year(&young);
  EXPECT(is_about_as_quick(time_a_busy_year(&loaded), usual));
  EXPECT(is_about_as_quick(time_a_busy_year(&copied), usual));
  tulips_drop_Garden(&young);
  tulips_drop_Garden(&loaded);
  tulips_drop_Garden(&copied);
}

// Returns a field of an early variety that was planted on 1 February, after so many hot days.
static tulips_Garden grow_field(Field field, int plants, int64_t weight, int64_t max_offsets, int days) {
  tulips_Garden garden = new_garden(2028, 2, 1);
  tulips_Variety early = {.flowering_weight = 15000, .warmth_to_bloom = 1, .max_offsets = max_offsets};
  plant_field(&garden, field, plants, early, weight);
  for (int day = 0; day < days; day++) pass_day(&garden, (tulips_Weather){.outdoors = 600, .shed = 170, .sunshine = 360});
  return garden;
}

// Times a copy, a save and a load of a field in which each mother has left five daughters.
static clock_t time_keeping_a_field(int mothers) {
  tulips_Garden garden = grow_field(rows_of(mothers, 12, 0), mothers, 500000, 4, 16), copied;
  EXPECT(tulips_Garden_records(&garden).size == 6 * (size_t)mothers);

  clock_t start = clock();
  tulips_Garden_copy(&garden, &copied);
  reload(&garden);
  clock_t time = clock() - start;
  EXPECT(have_the_same_save(&garden, &copied));
  tulips_drop_Garden(&garden);
  tulips_drop_Garden(&copied);
  return time;
}

static void test_keeping_660000_records_takes_time_in_proportion(void) {
  EXPECT(is_about_as_quick(time_keeping_a_field(110000), 20 * time_keeping_a_field(5500)));
}

static tulips_Harvest lift_around(tulips_Garden *garden, tulips_Spot spot, int64_t reach) {
  tulips_Area area = {.min_x = spot.x - reach, .min_y = spot.y - reach, .max_x = spot.x + reach, .max_y = spot.y + reach};
  tulips_HarvestOrProblem lifted = tulips_Garden_lift(garden, &area);
  EXPECT(lifted.kind == tulips_HarvestOrProblem_ok);
  return lifted.ok;
}

static void test_lifting_100000_plants_one_by_one_takes_seconds(void) {
  enum { PLANTS = 100000 };
  tulips_Garden gardens[2] = {new_garden(2027, 10, 15)};
  Field field = rows_of(400, 12, 0);
  plant_field(&gardens[0], field, PLANTS, favorite, 35000);
  pass_days(&gardens[0], 260);
  tulips_Garden_copy(&gardens[0], &gardens[1]);
  for (int is_backward = 0; is_backward < 2; is_backward++) {
    clock_t start = clock();
    for (int i = 0; i < PLANTS; i++) {
      int n = is_backward ? PLANTS - 1 - i : i;
      tulips_Harvest harvest = lift_around(&gardens[is_backward], spot_in(field, n), 0);
      EXPECT(harvest.display.size == 1 && harvest.display.data[0] == PLANTS + 3 * n && harvest.growing_on.size == 2);
      EXPECT(harvest.growing_on.data[0] == PLANTS + 3 * n + 1 && harvest.growing_on.data[1] == PLANTS + 3 * n + 2);
      tulips_drop_Harvest(&harvest);
      EXPECT(clock() - start < 10 * CLOCKS_PER_SEC);
    }

    tulips_drop_Garden(&gardens[is_backward]);
  }
}

typedef enum { AS_GROWN, LOADED, COPIED } Origin;

// Returns the garden itself, or else frees it and returns one that was loaded or copied from it.
static tulips_Garden with_origin(Origin origin, tulips_Garden garden) {
  if (origin == LOADED) reload(&garden);
  if (origin != COPIED) return garden;
  tulips_Garden copied;
  tulips_Garden_copy(&garden, &copied);
  tulips_drop_Garden(&garden);
  return copied;
}

// In a scattered order, lifts the ground around each plant and puts one of its bulbs back. Then lifts
// the whole garden, and that bare ground once more for each plant. The field first grows for so many days.
static clock_t time_picking_over(Field field, int plants, int days, Origin origin) {
  tulips_Garden garden = with_origin(origin, grow_field(field, plants, 35000, 2, days));
  clock_t start = clock();
  for (int64_t i = 0; i < plants; i++) {
    tulips_Spot spot = spot_in(field, i * 7919 % plants);
    tulips_Harvest harvest = lift_around(&garden, spot, field.spacing / 2);
    EXPECT(harvest.display.size + harvest.growing_on.size > 0);
    int64_t id = harvest.display.size > 0 ? harvest.display.data[0] : harvest.growing_on.data[0];
    plant(&garden, id, spot);
    tulips_drop_Harvest(&harvest);
  }

  for (int i = 0; i <= plants; i++) {
    tulips_Harvest harvest = lift_around(&garden, (tulips_Spot){0}, INT64_MAX);
    EXPECT(harvest.display.size + harvest.growing_on.size == (size_t)(i == 0 ? plants : 0));
    tulips_drop_Harvest(&harvest);
  }

  clock_t time = clock() - start;
  tulips_drop_Garden(&garden);
  return time;
}

static void test_the_rest_of_a_field_slows_no_lift(void) {
  // A block, a single row, a single column, a diagonal, and plants that are 100 m apart.
  const Field fields[] = {
    rows_of(100, 12, 0), rows_of(20000, 12, 0), rows_of(1, 12, 0), rows_of(1, 12, 12), rows_of(100, 10000, 0),
  };
  // The plants are then waiting, in leaf, and replaced by their daughters.
  static const int days[] = {0, 5, 16};
  for (size_t f = 0; f < sizeof fields / sizeof fields[0]; f++) {
    for (size_t d = 0; d < sizeof days / sizeof days[0]; d++) {
      for (Origin origin = AS_GROWN; origin <= COPIED; origin++) {
        clock_t small = time_picking_over(fields[f], 1000, days[d], origin);
        clock_t large = time_picking_over(fields[f], 20000, days[d], origin);
        EXPECT(is_about_as_quick(large, 20 * small));
      }
    }
  }
}

int main(void) {
  test_an_old_bed_is_as_quick_as_a_young_one();
  test_the_dead_slow_no_call();
  test_the_dead_slow_no_loaded_or_copied_garden();
  test_keeping_660000_records_takes_time_in_proportion();
  test_lifting_100000_plants_one_by_one_takes_seconds();
  test_the_rest_of_a_field_slows_no_lift();
  puts("The tests of timings passed.");
}
