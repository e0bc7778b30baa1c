// Tests README.md's saving program, whose whole path is the argument. It works in the current folder,
// and steps through a run with Linux's ptrace.
#include <signal.h>
#include <string.h>
#include <sys/ptrace.h>
#include <sys/resource.h>
#include <sys/stat.h>
#include <sys/wait.h>
#include <unistd.h>
#include "gardens.h"

static const char *program;

static void shell(const char *commands) { EXPECT(system(commands) == 0); }

// Leaves just the empty folders `home` and `home/store`.
static void start_afresh(void) { shell("rm -rf home && mkdir -p home/store"); }

// Saves rows of bulbs that were planted on 15 October 2027.
static void write_garden(const char *path, int rows, int columns) {
  tulips_Garden garden = new_garden(2027, 10, 15);
  tulips_Variety tagged = favorite;
  tagged.tag = 1;
  plant_field(&garden, rows_of(columns, 12, 0), rows * columns, tagged, 35000);

  tulips_Text save = tulips_Garden_save(&garden);
  FILE *file = fopen(path, "wb");
  EXPECT(file && fwrite(save.data, 1, save.size, file) == save.size && fclose(file) == 0);
  tulips_drop_Text(&save);
  tulips_drop_Garden(&garden);
}

// Returns a file's text, which lasts until the next call.
static const char *text_of(const char *path) {
  static char text[100000];
  FILE *file = fopen(path, "rb");
  EXPECT(file);
  text[fread(text, 1, sizeof text - 1, file)] = '\0';
  EXPECT(feof(file) && fclose(file) == 0);
  return text;
}

static bool has(const char *path, const char *text) { return strstr(text_of(path), text) != NULL; }

// Turns this process into a run, which is ended if it's held up.
static void become_a_run(const char *folder) {
  alarm(60);
  EXPECT(chdir(folder) == 0);
  execl(program, program, (char *)NULL);
  _exit(127);
}

static pid_t fork_or_fail(void) {
  pid_t child = fork();
  EXPECT(child >= 0);
  return child;
}

static pid_t start_run(const char *folder) {
  pid_t run = fork_or_fail();
  if (run == 0) become_a_run(folder);
  return run;
}

// Waits for a process, and returns -1 if a signal ended it.
static int exit_code_of(pid_t child) {
  int status;
  EXPECT(waitpid(child, &status, 0) == child);
  return WIFEXITED(status) ? WEXITSTATUS(status) : -1;
}

// Runs the program so many times in a row in each of two folders at once. All of the runs have to succeed.
static void run_side_by_side(const char *one, const char *other, int runs) {
  pid_t shells[2];
  for (int i = 0; i < 2; i++) {
    if ((shells[i] = fork_or_fail()) != 0) continue;
    for (int run = 0; run < runs; run++) EXPECT(exit_code_of(start_run(i == 0 ? one : other)) == 0);
    exit(0);
  }

  int first = exit_code_of(shells[0]), second = exit_code_of(shells[1]);
  EXPECT(first == 0 && second == 0);
}

static void test_two_shells_pass_a_day_for_each_run(void) {
  start_afresh();
  write_garden("home/garden.txt", 5, 30);
  run_side_by_side("home", "home", 100);
  EXPECT(has("home/garden.txt", "\n2028-05-02\n") && has("home/garden.txt", "\nend ca932cc7\n"));
}

static void test_two_first_runs_pass_two_days(void) {
  start_afresh();
  run_side_by_side("home", "home", 1);
  EXPECT(has("home/garden.txt", "\n2027-10-17\n") && has("home/garden.txt", "\nend bf7d541b\n"));
}

// A run has to exit with 1, print a message, and change nothing in `home`.
static void expect_a_refusal(void) {
  shell("ls -ilR home > before.txt");
  pid_t run = fork_or_fail();
  if (run == 0) {
    EXPECT(freopen("message.txt", "w", stderr));
    become_a_run("home");
  }

  EXPECT(exit_code_of(run) == 1 && has("message.txt", "garden.txt"));
  shell("ls -ilR home | diff before.txt -");
}

static void test_a_link_is_followed_and_kept(void) {
  start_afresh();
  write_garden("home/store/mine.txt", 1, 5);
  shell("ln -s store/mine.txt home/garden.txt");
  EXPECT(exit_code_of(start_run("home")) == 0);
  EXPECT(has("home/store/mine.txt", "\n2027-10-16\n") && has("home/store/mine.txt", "\nend 862abdd6\n"));
  shell("test $(readlink home/garden.txt) = store/mine.txt");

  shell("mv home/store home/away");
  expect_a_refusal();
}

static void test_a_bad_save_is_refused_and_left_as_it_was(void) {
  static const struct { const char *commands, *message; } cases[] = {
    {"head -c -1 five.txt > bad.txt", "garden.txt: that save is damaged or incomplete\n"},
    {": > bad.txt", "garden.txt: that isn't a saved tulip garden\n"},
  };
  write_garden("five.txt", 1, 5);
  for (size_t i = 0; i < sizeof cases / sizeof cases[0]; i++) {
    start_afresh();
    shell(cases[i].commands);
    shell("cp bad.txt home/garden.txt");
    expect_a_refusal();
    EXPECT(strcmp(text_of("message.txt"), cases[i].message) == 0);
    shell("cmp bad.txt home/garden.txt");
  }
}

// A way to keep a garden of 15 October 2027 in `file`, for runs in `home` and in `other_home`.
typedef struct {
  const char *commands;  // These make it from five.txt, which is a save of five bulbs.
  const char *file, *other_home;
  size_t bulbs;
} Layout;

static const Layout layouts[] = {
  {"true", "home/garden.txt", "home", 0},
  {"cp five.txt home/garden.txt", "home/garden.txt", "home", 5},
  // The file that the link leads to may have any name.
  {"cp five.txt home/garden.new && ln -s garden.new home/garden.txt", "home/garden.new", "home", 5},
  // One run goes by a link, and the other straight to the file.
  {"cp five.txt home/store/garden.txt && ln -s store/garden.txt home", "home/store/garden.txt", "home/store", 5},
  // One goes by a whole path, and the other by way of a second link and a linked folder.
  {
    "cd home && cp ../five.txt store/mine.txt && ln -s \"$PWD/store/mine.txt\" garden.txt && mkdir shed && "
    "ln -s store drive && ln -s drive/mine.txt latest && ln -s ../latest shed/garden.txt",
    "home/store/mine.txt", "home/shed", 5,
  },
};

static void lay_out(const Layout *layout) {
  start_afresh();
  write_garden("five.txt", 1, 5);
  shell(layout->commands);
}

// Returns how far the garden has moved on. Its file has to be a whole save, unless there's been no garden yet.
static int days_passed(const Layout *layout) {
  if (layout->bulbs == 0 && access(layout->file, F_OK) != 0) return 0;
  const char *text = text_of(layout->file);
  tulips_GardenOrProblem loaded = tulips_Garden_load((tulips_Bytes){(const uint8_t *)text, strlen(text)});
  EXPECT(loaded.kind == tulips_GardenOrProblem_ok && tulips_Garden_records(&loaded.ok).size == layout->bulbs);
  tulips_Date today = tulips_Garden_date(&loaded.ok);
  EXPECT(today.year == 2027 && today.month == 10);
  tulips_drop_Garden(&loaded.ok);
  return today.day - 15;
}

// Starts a run in `home`, and pauses it after so many system calls. Returns 0 if it has finished by then.
static pid_t run_paused_after(int calls) {
  pid_t run = fork_or_fail();
  if (run == 0) {
    EXPECT(freopen("message.txt", "w", stderr) && ptrace(PTRACE_TRACEME, 0, NULL, NULL) == 0);
    become_a_run("home");
  }

  // It stops as it starts, and then on its way into and out of each call.
  for (int stops = 0;; stops++) {
    int status;
    EXPECT(waitpid(run, &status, 0) == run);
    if (WIFEXITED(status) && WEXITSTATUS(status) == 0) return 0;
    EXPECT(WIFSTOPPED(status) && WSTOPSIG(status) == SIGTRAP);
    if (stops == 2 * calls) return run;
    EXPECT(ptrace(PTRACE_SYSCALL, run, NULL, NULL) == 0);
  }
}

// Gives a run time to finish, unless it's waiting for its turn.
static void let_it_try(pid_t run) {
  siginfo_t ended = {0};
  for (int ms = 0; ms < 20 && ended.si_pid == 0; ms++) {
    usleep(1000);
    EXPECT(waitid(P_PID, run, &ended, WEXITED | WNOHANG | WNOWAIT) == 0);
  }
}

static void test_a_second_run_at_any_point_passes_a_second_day(const Layout *layout) {
  for (int calls = 0;; calls++) {
    lay_out(layout);
    pid_t first = run_paused_after(calls);
    if (!first) break;
    pid_t second = start_run(layout->other_home);
    let_it_try(second);
    EXPECT(ptrace(PTRACE_DETACH, first, NULL, NULL) == 0);
    EXPECT(exit_code_of(first) == 0 && exit_code_of(second) == 0);
    EXPECT(days_passed(layout) == 2);
  }
}

static void test_a_run_killed_at_any_point_leaves_a_whole_save(const Layout *layout) {
  for (int calls = 0;; calls++) {
    lay_out(layout);
    pid_t run = run_paused_after(calls);
    if (!run) break;
    EXPECT(kill(run, SIGKILL) == 0 && exit_code_of(run) == -1);
    int days = days_passed(layout);
    EXPECT(days == 0 || days == 1);
    EXPECT(exit_code_of(start_run(layout->other_home)) == 0 && days_passed(layout) == days + 1);
  }
}

static void test_a_run_that_runs_out_of_room_passes_no_day(const Layout *layout) {
  lay_out(layout);
  EXPECT(exit_code_of(start_run("home")) == 0);
  rlim_t needed = strlen(text_of(layout->file));
  for (rlim_t room = (needed - 1) % 50; room < needed; room += 50) {
    lay_out(layout);
    pid_t run = fork_or_fail();
    if (run == 0) {
      signal(SIGXFSZ, SIG_IGN);
      EXPECT(freopen("/dev/null", "w", stderr) && setrlimit(RLIMIT_FSIZE, &(struct rlimit){room, room}) == 0);
      become_a_run("home");
    }

    EXPECT(exit_code_of(run) == 1 && days_passed(layout) == 0);
    EXPECT(exit_code_of(start_run(layout->other_home)) == 0 && days_passed(layout) == 1);
  }
}

static void test_a_run_keeps_every_link_and_who_may_read_the_file(const Layout *layout) {
  lay_out(layout);
  shell("find home -type l -ls | sort > before.txt");
  EXPECT(exit_code_of(start_run("home")) == 0 && chmod(layout->file, 0640) == 0);
  EXPECT(exit_code_of(start_run(layout->other_home)) == 0 && days_passed(layout) == 2);
  shell("find home -type l -ls | sort | diff before.txt -");
  struct stat info;
  EXPECT(stat(layout->file, &info) == 0 && (info.st_mode & 0777) == 0640);
}

static void test_a_link_that_leads_to_no_file_is_refused(void) {
  static const char *const links[] = {
    "ln -s store/mine.txt home/garden.txt",
    "ln -s unplugged/mine.txt home/garden.txt",
    "ln -s latest home/garden.txt && ln -s store/mine.txt home/latest",
    "ln -s garden.txt home/garden.txt",
  };
  for (size_t i = 0; i < sizeof links / sizeof links[0]; i++) {
    start_afresh();
    shell(links[i]);
    expect_a_refusal();
  }
}

static void test_a_linked_file_that_goes_at_any_point_is_never_started_again(void) {
  Layout linked = {"cp five.txt home/store/mine.txt && ln -s store/mine.txt home/garden.txt", "home/garden.txt", "home", 5};
  for (int calls = 0;; calls++) {
    lay_out(&linked);
    pid_t run = run_paused_after(calls);
    if (!run) break;
    EXPECT(remove("home/store/mine.txt") == 0 && ptrace(PTRACE_DETACH, run, NULL, NULL) == 0);
    int code = exit_code_of(run);
    EXPECT(code == 0 || code == 1);

    // A run that had already read the garden may put it back.
    if (access(linked.file, F_OK) == 0) EXPECT(code == 0 && days_passed(&linked) == 1);
    shell("test -L home/garden.txt");
  }
}

int main(int argc, char **argv) {
  EXPECT(argc == 2);
  program = argv[1];
  for (size_t i = 0; i < sizeof layouts / sizeof layouts[0]; i++) {
    test_a_run_killed_at_any_point_leaves_a_whole_save(&layouts[i]);
    test_a_run_that_runs_out_of_room_passes_no_day(&layouts[i]);
    test_a_second_run_at_any_point_passes_a_second_day(&layouts[i]);
    test_a_run_keeps_every_link_and_who_may_read_the_file(&layouts[i]);
  }

  test_two_shells_pass_a_day_for_each_run();
  test_two_first_runs_pass_two_days();
  test_a_bad_save_is_refused_and_left_as_it_was();
  test_a_link_is_followed_and_kept();
  test_a_link_that_leads_to_no_file_is_refused();
  test_a_linked_file_that_goes_at_any_point_is_never_started_again();
  puts("The saving program's tests passed.");
}
