// Tests README.md's saving program, whose whole path is the argument. It works in the current folder.
#include <fcntl.h>
#include <string.h>
#include <sys/stat.h>
#include <sys/wait.h>
#include <unistd.h>
#include "expect.h"
#include "tulips.h"

static const char *program;

// Leaves just the empty folder `home`.
static void start_afresh(void) { EXPECT(system("rm -rf home && mkdir home") == 0); }

// Saves rows of bulbs that were planted on 15 October 2027.
static void write_garden(const char *path, int rows, int columns) {
  tulips_Garden garden = tulips_Garden_new(2027, 10, 15).ok;
  tulips_Variety variety = {
    .tag = 1, .flowering_weight = 15000, .cold_days = 98, .warmth_to_bloom = 300, .max_offsets = 2,
  };
  for (int i = 0; i < rows * columns; i++) {
    tulips_Spot spot = {.x = i % columns * 12, .y = i / columns * 12, .depth = 15};
    int64_t id = tulips_Garden_buy(&garden, &variety, 35000).ok;
    EXPECT(tulips_Garden_plant(&garden, id, &spot).kind == tulips_NothingOrProblem_ok);
  }

  tulips_Text save = tulips_Garden_save(&garden);
  FILE *file = fopen(path, "wb");
  EXPECT(file && fwrite(save.data, 1, save.size, file) == save.size && fclose(file) == 0);
  tulips_drop_Text(&save);
  tulips_drop_Garden(&garden);
}

// Returns a file's text, which lasts until the next call.
static const char *text_of(const char *path) {
  static char text[100000];
  FILE *file = fopen(path, "rb");
  EXPECT(file);
  text[fread(text, 1, sizeof text - 1, file)] = '\0';
  EXPECT(feof(file) && fclose(file) == 0);
  return text;
}

static bool has(const char *path, const char *text) { return strstr(text_of(path), text) != NULL; }

// Turns this process into a run, which is ended if it's held up.
static void become_a_run(const char *folder) {
  alarm(60);
  EXPECT(chdir(folder) == 0);
  execl(program, program, (char *)NULL);
  _exit(127);
}

static pid_t fork_or_fail(void) {
  pid_t child = fork();
  EXPECT(child >= 0);
  return child;
}

static pid_t start_run(const char *folder) {
  pid_t run = fork_or_fail();
  if (run == 0) become_a_run(folder);
  return run;
}

// Waits for a process, and returns -1 if a signal ended it.
static int exit_code_of(pid_t child) {
  int status;
  EXPECT(waitpid(child, &status, 0) == child);
  return WIFEXITED(status) ? WEXITSTATUS(status) : -1;
}

// Runs the program so many times in a row in each of two folders at once. All of the runs have to succeed.
static void run_side_by_side(const char *one, const char *other, int runs) {
  pid_t shells[2];
  for (int i = 0; i < 2; i++) {
    if ((shells[i] = fork_or_fail()) != 0) continue;
    for (int run = 0; run < runs; run++) EXPECT(exit_code_of(start_run(i == 0 ? one : other)) == 0);
    exit(0);
  }

  int first = exit_code_of(shells[0]), second = exit_code_of(shells[1]);
  EXPECT(first == 0 && second == 0);
}

static void test_two_shells_pass_a_day_for_each_run(void) {
  start_afresh();
  write_garden("home/garden.txt", 5, 30);
  run_side_by_side("home", "home", 100);
  EXPECT(has("home/garden.txt", "\n2028-05-02\n") && has("home/garden.txt", "\nend ca932cc7\n"));
}

static void test_two_first_runs_pass_two_days(void) {
  start_afresh();
  run_side_by_side("home", "home", 1);
  EXPECT(has("home/garden.txt", "\n2027-10-17\n") && has("home/garden.txt", "\nend bf7d541b\n"));
}

int main(int argc, char **argv) {
  EXPECT(argc == 2);
  program = argv[1];
  test_two_shells_pass_a_day_for_each_run();
  test_two_first_runs_pass_two_days();
  puts("The saving program's tests passed.");
}
