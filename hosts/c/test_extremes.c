// Tests that no number, and no weight or age of a garden, stops a call.
#include "gardens.h"

#define EXPECT_RETURNS(call) EXPECT(tulips_TRY(NULL, call) == tulips_RETURNED)

// Gives the numbers to every call, in a garden that has bulb 0 in flower and bulb 1 in the shed.
static void make_every_call(int64_t a, int64_t b, int64_t c) {
  tulips_GardenOrProblem made;
  EXPECT_RETURNS(made = tulips_Garden_new(a, b, c));
  if (made.kind == tulips_GardenOrProblem_ok) tulips_drop_Garden(&made.ok);

  tulips_Garden garden;
  begin(&garden);
  pass_days(&garden, 170);
  EXPECT(tulips_Garden_buy(&garden, &favorite, 35000).ok == 1);

  tulips_Variety variety = {.tag = a, .flowering_weight = a, .cold_days = b, .warmth_to_bloom = c, .max_offsets = b};
  tulips_Spot spot = {.x = a, .y = b, .depth = c};
  tulips_Weather weather = {.outdoors = a, .shed = b, .sunshine = c};
  EXPECT_RETURNS(tulips_Garden_buy(&garden, &variety, 35000));
  EXPECT_RETURNS(tulips_Garden_buy(&garden, &favorite, a));
  EXPECT_RETURNS(tulips_Garden_buy_cooled(&garden, &variety, 35000, 63));
  EXPECT_RETURNS(tulips_Garden_buy_cooled(&garden, &favorite, a, b));
  EXPECT_RETURNS(tulips_Garden_plant(&garden, 1, &spot));
  EXPECT_RETURNS(tulips_Garden_plant(&garden, a, &spot));
  EXPECT_RETURNS(tulips_Garden_cut_flower(&garden, a));
  EXPECT_RETURNS(tulips_Garden_cut_leaves(&garden, a, b));
  EXPECT_RETURNS(tulips_Garden_pass_day(&garden, &weather));
  EXPECT_RETURNS(tulips_Garden_record(&garden, a));

  tulips_BloomList blooms;
  EXPECT_RETURNS(blooms = tulips_Garden_blooms(&garden, a));
  tulips_drop_BloomList(&blooms);

  tulips_RelativeListOrProblem tree;
  EXPECT_RETURNS(tree = tulips_Garden_family_tree(&garden, a));
  if (tree.kind == tulips_RelativeListOrProblem_ok) tulips_drop_RelativeList(&tree.ok);

  tulips_Area area = {.min_x = a, .min_y = a, .max_x = b, .max_y = c};
  tulips_HarvestOrProblem lifted;
  EXPECT_RETURNS(lifted = tulips_Garden_lift(&garden, &area));
  if (lifted.kind == tulips_HarvestOrProblem_ok) tulips_drop_Harvest(&lifted.ok);
  tulips_drop_Garden(&garden);
}

// A ranged type in an export's arguments would stop the call before any claim applied to it.
static void test_no_number_stops_a_call(void) {
  static const int64_t numbers[] = {INT64_MIN, -1, 0, 1, 2, 13, 31, 32, 9999, 10000000, INT64_MAX};
  size_t count = sizeof numbers / sizeof numbers[0];
  for (size_t i = 0; i < count * count * count; i++) {
    make_every_call(numbers[i % count], numbers[i / count % count], numbers[i / count / count]);
  }
}

// Plants the heaviest bulbs in rows of 250 in the garden's far corner, gives them three years of
// the longest and brightest springs, and lifts everything.
static void test_large_field(int bulbs, int spacing) {
  tulips_Garden garden = new_garden(2027, 10, 15);
  tulips_Variety giant = {.tag = INT64_MIN, .flowering_weight = 1, .warmth_to_bloom = 1000, .max_offsets = 5};
  Field field = {.columns = 250, .spacing = spacing, .first = {.x = 10000000 - 249 * spacing, .y = -10000000, .depth = 1}};
  plant_field(&garden, field, bulbs, giant, tulips_max_bought_weight);

  for (int day = 0; day < 3 * 365; day++) {
    tulips_Date today = tulips_Garden_date(&garden);
    int64_t outdoors = today.month == 2 && today.day <= 2 ? 600 : 80;
    pass_day(&garden, (tulips_Weather){.outdoors = outdoors, .shed = -900, .sunshine = 1440});
  }

  tulips_BloomList blooms = tulips_Garden_blooms(&garden, 2028);
  EXPECT(blooms.size == (size_t)bulbs);
  tulips_drop_BloomList(&blooms);

  tulips_Area everywhere = {.min_x = INT64_MIN, .min_y = INT64_MIN, .max_x = INT64_MAX, .max_y = INT64_MAX};
  tulips_HarvestOrProblem lifted = tulips_Garden_lift(&garden, &everywhere);
  EXPECT(lifted.kind == tulips_HarvestOrProblem_ok && lifted.ok.display.size >= 6 * (size_t)bulbs);
  tulips_drop_Harvest(&lifted.ok);
  tulips_drop_Garden(&garden);
}

static void test_a_line_of_five_centuries(void) {
  tulips_Garden garden;
  begin(&garden);
  pass_days(&garden, 500 * 365 + 121);

  tulips_RelativeListOrProblem tree = tulips_Garden_family_tree(&garden, 0);
  EXPECT(tree.kind == tulips_RelativeListOrProblem_ok);
  EXPECT(tree.ok.size == tulips_Garden_records(&garden).size && tree.ok.data[500].generation == 500);
  tulips_drop_RelativeList(&tree.ok);
  tulips_drop_Garden(&garden);
}

// Only a plant's own shade keeps a line's weights from overflowing. It limits a day to 3,900 mg, and so
// a spring to 705,900 mg. A mother keeps at most half of her own weight, so no bulb can pass twice that.
static void test_the_best_fed_line_stops_growing(void) {
  tulips_Garden garden = new_garden(2027, 10, 15);
  tulips_Variety giant = {.flowering_weight = tulips_max_bought_weight, .cold_days = 365, .warmth_to_bloom = 1000};
  plant(&garden, buy(&garden, giant, tulips_max_bought_weight), (tulips_Spot){.x = 0, .y = 0, .depth = 1});
  for (int day = 0; day < 200 * 365; day++) {
    tulips_Date today = tulips_Garden_date(&garden);
    int64_t outdoors = today.month == 2 && today.day <= 4 ? 600 : 1;
    pass_day(&garden, (tulips_Weather){.outdoors = outdoors, .shed = 170, .sunshine = 1440});
  }

  tulips_BulbSlice bulbs = tulips_Garden_records(&garden);
  EXPECT(bulbs.size == 201);
  for (size_t id = 0; id < bulbs.size; id++) EXPECT(900000 < bulbs.data[id].weight && bulbs.data[id].weight <= 1411800);
  reload(&garden);
  tulips_drop_Garden(&garden);
}

int main(void) {
  test_no_number_stops_a_call();
  test_large_field(2000, 0);
  test_large_field(2000, 12);
  test_a_line_of_five_centuries();
  test_the_best_fed_line_stops_growing();
  puts("The tests of extreme numbers passed.");
}
