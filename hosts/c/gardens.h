// How the C tests make, plant and tend their gardens. Each of these steps has to succeed.
#include <string.h>
#include "expect.h"
#include "tulips.h"

static const tulips_Variety favorite = {
  .tag = 7, .flowering_weight = 15000, .cold_days = 98, .warmth_to_bloom = 300, .max_offsets = 2,
};

static inline tulips_Garden new_garden(int year, int month, int day) {
  tulips_GardenOrProblem made = tulips_Garden_new(year, month, day);
  EXPECT(made.kind == tulips_GardenOrProblem_ok);
  return made.ok;
}

static inline int64_t buy(tulips_Garden *garden, tulips_Variety variety, int64_t weight) {
  tulips_IntOrProblem bought = tulips_Garden_buy(garden, &variety, weight);
  EXPECT(bought.kind == tulips_IntOrProblem_ok);
  return bought.ok;
}

static inline void plant(tulips_Garden *garden, int64_t id, tulips_Spot spot) {
  EXPECT(tulips_Garden_plant(garden, id, &spot).kind == tulips_NothingOrProblem_ok);
}

// Makes a garden in which bulb 0 has just been planted.
static inline void begin(tulips_Garden *garden) {
  *garden = new_garden(2027, 10, 15);
  EXPECT(buy(garden, favorite, 35000) == 0);
  plant(garden, 0, (tulips_Spot){.x = 10, .y = 20, .depth = 15});
}

// Plants stand in rows of `columns`, and each row begins `slant` cm further along x than the last.
typedef struct {
  int64_t columns, spacing, slant;
  tulips_Spot first;
} Field;

// A field that begins at (0, 0), and is 15 cm deep.
static inline Field rows_of(int64_t columns, int64_t spacing, int64_t slant) {
  return (Field){columns, spacing, slant, .first = {.x = 0, .y = 0, .depth = 15}};
}

static inline tulips_Spot spot_in(Field field, int64_t n) {
  int64_t row = n / field.columns, column = n % field.columns;
  tulips_Spot spot = field.first;
  spot.x += column * field.spacing + row * field.slant;
  spot.y += row * field.spacing;
  return spot;
}

static inline void plant_field(tulips_Garden *garden, Field field, int plants, tulips_Variety variety, int64_t weight) {
  for (int n = 0; n < plants; n++) plant(garden, buy(garden, variety, weight), spot_in(field, n));
}

static inline void pass_day(tulips_Garden *garden, tulips_Weather weather) {
  EXPECT(tulips_Garden_pass_day(garden, &weather).kind == tulips_NothingOrProblem_ok);
}

// Passes days that are 5 °C from November to February, and 13 °C otherwise.
static inline void pass_days(tulips_Garden *garden, int days) {
  for (int day = 0; day < days; day++) {
    int64_t month = tulips_Garden_date(garden).month;
    bool is_winter = month >= 11 || month <= 2;
    pass_day(garden, (tulips_Weather){.outdoors = is_winter ? 50 : 130, .shed = 170, .sunshine = 360});
  }
}

// Saves a garden, frees it, and loads it again.
static inline void reload(tulips_Garden *garden) {
  tulips_Text save = tulips_Garden_save(garden);
  tulips_drop_Garden(garden);
  tulips_GardenOrProblem loaded = tulips_Garden_load((tulips_Bytes){(const uint8_t *)save.data, save.size});
  tulips_drop_Text(&save);
  EXPECT(loaded.kind == tulips_GardenOrProblem_ok);
  *garden = loaded.ok;
}

static inline bool have_the_same_save(const tulips_Garden *one, const tulips_Garden *other) {
  tulips_Text a = tulips_Garden_save(one), b = tulips_Garden_save(other);
  bool is_same = a.size == b.size && memcmp(a.data, b.data, a.size) == 0;
  tulips_drop_Text(&a);
  tulips_drop_Text(&b);
  return is_same;
}
