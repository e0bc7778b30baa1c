// Can five bulbs fill a bed? This tries four ways of gardening for seven springs.
//
// As in a real caller, the weather, the bed and the gardener's habits are all on this side.
#include <inttypes.h>
#include <stdio.h>
#include <stdlib.h>
#include "tulips.h"

enum { FIRST_SPRING = 2028, SPRINGS = 7, COLUMNS = 30, ROWS = 5, PLACES = COLUMNS * ROWS };

typedef struct {
  const char *name;
  bool cuts_flowers;
  int leaves_cut;  // With each flower.
  bool lifts;
  int spacing;  // In centimeters.
} Habit;

static const Habit habits[] = {
  {.name = "Leave them alone", .spacing = 12},
  {.name = "Lift, but cut for the vase", .cuts_flowers = true, .leaves_cut = 3, .lifts = true, .spacing = 12},
  {.name = "Lift, but plant 4 cm apart", .cuts_flowers = true, .lifts = true, .spacing = 4},
  {.name = "Lift, deadhead, give room", .cuts_flowers = true, .lifts = true, .spacing = 12},
};

static const tulips_Variety favorite = {
  .tag = 1, .flowering_weight = 15000, .cold_days = 98, .warmth_to_bloom = 350, .max_offsets = 2,
};

static void give_up(tulips_Problem problem) {
  tulips_Str message = tulips_Problem_describe(problem);
  fprintf(stderr, "demo: %.*s\n", (int)message.size, message.data);
  exit(1);
}

static void check(tulips_NothingOrProblem result) {
  if (result.kind == tulips_NothingOrProblem_failed) give_up(result.failed);
}

// Roughly the monthly means of the central Netherlands, with some years milder than others.
static tulips_Weather weather_on(tulips_Date date) {
  static const int temperatures[] = {36, 39, 65, 98, 134, 162, 183, 179, 147, 109, 70, 42};
  static const int sunshine[] = {130, 190, 270, 390, 430, 420, 420, 380, 300, 230, 130, 110};
  static const int mildness[] = {-12, 6, -4, 0, 13};
  return (tulips_Weather){
    .outdoors = temperatures[date.month - 1] + mildness[date.year % 5],
    .shed = 170,
    .sunshine = sunshine[date.month - 1],
  };
}

// The vase takes a flower as it opens. Otherwise it's enjoyed until its petals fall.
static void cut_flowers(tulips_Garden *garden, const Habit *habit) {
  tulips_Flower ready = habit->leaves_cut > 0 ? tulips_Flower_open : tulips_Flower_seed_pod;
  for (size_t id = 0; id < tulips_Garden_records(garden).size; id++) {
    tulips_Bulb bulb = tulips_Garden_records(garden).data[id];  // A copy, since cutting ends the loan.
    if (bulb.stage != tulips_Stage_in_leaf || bulb.flower != ready) continue;
    check(tulips_Garden_cut_flower(garden, id));
    if (habit->leaves_cut > 0) check(tulips_Garden_cut_leaves(garden, id, habit->leaves_cut));
  }
}

static void tend_until(tulips_Garden *garden, const Habit *habit, int year, int month, int day) {
  for (;;) {
    tulips_Date today = tulips_Garden_date(garden);
    if (today.year == year && today.month == month && today.day == day) return;
    tulips_Weather weather = weather_on(today);
    check(tulips_Garden_pass_day(garden, &weather));
    if (habit->cuts_flowers) cut_flowers(garden, habit);
  }
}

// Plants a bulb in the bed's next free place. If there's none, it stays in the shed.
static void plant(tulips_Garden *garden, const Habit *habit, int64_t id, int *used) {
  if (*used == PLACES) return;
  tulips_Spot spot = {.x = *used / ROWS * habit->spacing, .y = *used % ROWS * habit->spacing, .depth = 15};
  check(tulips_Garden_plant(garden, id, &spot));
  ++*used;
}

static void lift_and_replant(tulips_Garden *garden, const Habit *habit, int year) {
  tulips_Area bed = {.min_x = 0, .min_y = 0, .max_x = COLUMNS * habit->spacing, .max_y = ROWS * habit->spacing};
  tulips_HarvestOrProblem lifted = tulips_Garden_lift(garden, &bed);
  if (lifted.kind == tulips_HarvestOrProblem_failed) give_up(lifted.failed);

  tend_until(garden, habit, year, 10, 15);
  tulips_Harvest *harvest = &lifted.ok;
  int used = 0;
  for (size_t i = 0; i < harvest->display.size; i++) plant(garden, habit, harvest->display.data[i], &used);
  for (size_t i = 0; i < harvest->growing_on.size; i++) plant(garden, habit, harvest->growing_on.data[i], &used);
  tulips_drop_Harvest(harvest);
}

// Makes a garden, tends it until the last spring's flowers are over, and prints their numbers.
static void grow(tulips_Garden *garden, const Habit *habit) {
  tulips_GardenOrProblem made = tulips_Garden_new(FIRST_SPRING - 1, 10, 15);
  if (made.kind == tulips_GardenOrProblem_failed) give_up(made.failed);
  *garden = made.ok;
  for (int used = 0; used < 5;) {
    tulips_IntOrProblem bought = tulips_Garden_buy(garden, &favorite, 31000 + 2000 * used);
    if (bought.kind == tulips_IntOrProblem_failed) give_up(bought.failed);
    plant(garden, habit, bought.ok, &used);
  }

  printf("%-28s", habit->name);
  for (int year = FIRST_SPRING; year < FIRST_SPRING + SPRINGS; year++) {
    if (habit->lifts && year > FIRST_SPRING) lift_and_replant(garden, habit, year - 1);
    tend_until(garden, habit, year, 7, 1);
    tulips_BloomList blooms = tulips_Garden_blooms(garden, year);
    printf("%6zu", blooms.size);
    tulips_drop_BloomList(&blooms);
  }
  putchar('\n');
}

static void draw_bed(const tulips_Garden *garden, const Habit *habit, int year) {
  bool has_flower[ROWS][COLUMNS] = {0};
  tulips_BloomList blooms = tulips_Garden_blooms(garden, year);
  for (size_t i = 0; i < blooms.size; i++) {
    tulips_Spot spot = tulips_Garden_records(garden).data[blooms.data[i].bulb].spot.value;
    has_flower[spot.y / habit->spacing][spot.x / habit->spacing] = true;
  }
  tulips_drop_BloomList(&blooms);

  printf("\nThe last bed in %d, with a Y for each flower:\n", year);
  for (int row = 0; row < ROWS; row++) {
    for (int column = 0; column < COLUMNS; column++) printf(" %c", has_flower[row][column] ? 'Y' : '.');
    putchar('\n');
  }
}

static void print_family(const tulips_Garden *garden, int64_t root, int generations) {
  tulips_RelativeListOrProblem tree = tulips_Garden_family_tree(garden, root);
  if (tree.kind == tulips_RelativeListOrProblem_failed) give_up(tree.failed);

  printf("\nThe first %d generations of bulb %" PRId64 "'s family, which has had %zu members:\n",
         generations, root, tree.ok.size);
  for (size_t i = 0; i < tree.ok.size; i++) {
    tulips_Relative relative = tree.ok.data[i];
    if (relative.generation >= generations) continue;
    tulips_Bulb bulb = tulips_Garden_records(garden).data[relative.bulb];
    printf("%*s#%" PRId64 ", %.1f g, ", 1 + 3 * (int)relative.generation, "", relative.bulb, bulb.weight / 1000.0);
    if (bulb.bloom.is_some) {
      tulips_Date date = bulb.bloom.value;
      printf("flowered on %d-%02d-%02d\n", (int)date.year, (int)date.month, (int)date.day);
    } else {
      puts(bulb.flower == tulips_Flower_too_small ? "too small to flower" : "didn't flower");
    }
  }
  tulips_drop_RelativeList(&tree.ok);
}

int main(void) {
  printf("%-28s", "Flowers from five bulbs");
  for (int spring = 0; spring < SPRINGS; spring++) printf("%6d", FIRST_SPRING + spring);
  putchar('\n');

  size_t count = sizeof habits / sizeof habits[0];
  for (size_t i = 0; i < count; i++) {
    tulips_Garden garden;
    grow(&garden, &habits[i]);
    if (i == count - 1) {
      draw_bed(&garden, &habits[i], FIRST_SPRING + SPRINGS - 1);
      print_family(&garden, 0, 3);
    }
    tulips_drop_Garden(&garden);
  }
}
