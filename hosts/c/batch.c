// A small batch runner. `batch run` divides its files among some workers, and starts each one as
// `batch work`, with nearly the options that it was given itself. A worker only says what it got.
#define _POSIX_C_SOURCE 200809L

#include <errno.h>
#include <inttypes.h>
#include <signal.h>
#include <spawn.h>
#include <stdio.h>
#include <sys/wait.h>
#include <unistd.h>

#include "argot_main.h"
#include "batch_output.h"

extern char **environ;

enum { EXIT_USAGE = 2, MAX_JOBS = 64, PAGE_WIDTH = 80 };

static const argot_Program about = {.name = ARGOT_NAME("batch"),
                                    .description = ARGOT_NAME("Divides files among workers.")};

enum { RUN, WORK };

static const argot_Command commands[] = {
  [RUN] = {.name = ARGOT_NAME("run"), .operand_words = ARGOT_NAME("FILE..."),
           .description = ARGOT_NAME("Start the workers.")},
  [WORK] = {.name = ARGOT_NAME("work"), .operand_words = ARGOT_NAME("FILE..."), .is_hidden = true},
};

enum { VERBOSE, QUIET, JOBS, SHARD, SUFFIX, TAG };

static const argot_Option options[] = {
  [VERBOSE] = {.name = ARGOT_NAME("verbose"), .letter = ARGOT_LETTER('v'),
               .kind = ARGOT_KIND_COUNT(3), .default_value = ARGOT_NUMBER(0),
               .description = ARGOT_NAME("Say more.")},
  [QUIET] = {.name = ARGOT_NAME("quiet"), .letter = ARGOT_LETTER('q'),
             .kind = ARGOT_KIND_FLAG, .default_value = ARGOT_FLAG(false),
             .description = ARGOT_NAME("Say nothing.")},
  [JOBS] = {.name = ARGOT_NAME("jobs"), .letter = ARGOT_LETTER('j'), .commands = ARGOT_COMMANDS(RUN),
            .kind = ARGOT_KIND_NUMBER(1, MAX_JOBS), .default_value = ARGOT_NUMBER(1),
            .description = ARGOT_NAME("How many workers to start.")},
  [SHARD] = {.name = ARGOT_NAME("shard"), .commands = ARGOT_COMMANDS(WORK),
             .kind = ARGOT_KIND_NUMBER(0, MAX_JOBS - 1), .default_value = ARGOT_NUMBER(0),
             .description = ARGOT_NAME("Which worker this is.")},
  [SUFFIX] = {.name = ARGOT_NAME("suffix"), .letter = ARGOT_LETTER('s'), .commands = ARGOT_COMMANDS(RUN, WORK),
              .kind = ARGOT_KIND_TEXT, .default_value = ARGOT_TEXT(".out"),
              .description = ARGOT_NAME("What to add to each file's name.")},
  [TAG] = {.name = ARGOT_NAME("tag"), .letter = ARGOT_LETTER('t'), .commands = ARGOT_COMMANDS(RUN, WORK),
           .kind = ARGOT_KIND_LIST, .default_value = ARGOT_EMPTY_LIST,
           .description = ARGOT_NAME("A label for each line."), .value_word = ARGOT_NAME("TAG")},
};

static const argot_Conflict conflicts[] = {{.first = VERBOSE, .second = QUIET}};

// The library's strings have a size and no zero byte at the end, so they're printed with %.*s.
#define SIZED(string) (int)(string).size, (string).size ? (const char *)(string).data : ""

static void report(argot_Problem *problem) {
  complain("%.*s", SIZED(problem->message));
  argot_drop_Problem(problem);
}

// Returns false after reporting why the page wasn't printed.
static bool print_page(const argot_Table *table, argot_IntOrNone command, FILE *stream) {
  argot_TextOrProblem page = argot_help_page(table, command, PAGE_WIDTH);
  if (page.kind == argot_TextOrProblem_failed) {
    report(&page.failed);
    return false;
  }

  bool is_written = fprintf(stream, "%.*s", SIZED(page.ok)) >= 0 && fflush(stream) == 0;
  if (!is_written) complain("can't write the output: %s", strerror(errno));
  argot_drop_Text(&page.ok);
  return is_written;
}

static int work(const argot_Record *record) {
  const argot_Value *values = record->values.data;
  if (values[QUIET].flag) return EXIT_SUCCESS;

  for (size_t i = 0; i < record->operands.size; i++) {
    argot_U8List file = record->operands.data[i];
    Line line;
    begin_line(&line);
    fprintf(line.stream, "shard %" PRId64 ": %.*s -> %.*s%.*s", values[SHARD].number, SIZED(file), SIZED(file),
            SIZED(values[SUFFIX].text));
    for (size_t t = 0; t < values[TAG].list.size; t++) {
      fprintf(line.stream, " [%.*s]", SIZED(values[TAG].list.data[t]));
    }

    int error = send_line(&line, STDOUT_FILENO);
    if (error) {
      complain("can't write the output: %s", strerror(error));
      return EXIT_FAILURE;
    }
  }

  return EXIT_SUCCESS;
}

// Returns the argv for one worker, or NULL after reporting why there's none.
static char **worker_argv(const char *program, const argot_Table *table, const argot_Record *record,
                          size_t shard, size_t shard_count) {
  size_t first = record->operands.size * shard / shard_count;
  size_t end = record->operands.size * (shard + 1) / shard_count;
  argot_Edit edits[] = {
    ARGOT_SET_COMMAND(WORK),  // This also resets --jobs, which only run has.
    ARGOT_SET(SHARD, ARGOT_NUMBER((int64_t)shard)),
    ARGOT_SET_OPERANDS(record->operands.data + first, end - first),
  };
  argot_RecordOrProblem worker = argot_edited(table, record, (argot_EditSlice)ARGOT_ALL(edits));
  if (worker.kind == argot_RecordOrProblem_failed) {
    report(&worker.failed);
    return NULL;
  }

  argot_U8ListListOrProblem written = argot_write(table, &worker.ok);
  argot_drop_Record(&worker.ok);
  if (written.kind == argot_U8ListListOrProblem_failed) {
    report(&written.failed);
    return NULL;
  }

  char **argv = argot_to_argv(program, &written.ok);
  argot_drop_U8ListList(&written.ok);
  return argv;
}

static bool start(char *const argv[], bool is_verbose, pid_t *worker) {
  if (is_verbose) {
    Line line;
    begin_line(&line);
    fputs("starting:", line.stream);
    for (size_t i = 1; argv[i]; i++) fprintf(line.stream, " %s", argv[i]);
    send_line(&line, STDERR_FILENO);
  }

  int error = posix_spawnp(worker, argv[0], NULL, NULL, argv, environ);
  if (error) complain("can't start a worker: %s", strerror(error));
  return !error;
}

static int run(const char *program, const argot_Table *table, const argot_Record *record) {
  size_t count = (size_t)record->values.data[JOBS].number;
  if (count > record->operands.size) count = record->operands.size;

  signal(SIGCHLD, SIG_DFL);  // If whoever started us ignores it, waitpid would get no status.

  pid_t workers[MAX_JOBS];
  size_t started = 0;
  while (started < count) {
    char **argv = worker_argv(program, table, record, started, count);
    bool has_started = argv && start(argv, record->values.data[VERBOSE].number > 0, &workers[started]);
    free(argv);
    if (!has_started) break;
    started++;
  }

  bool has_succeeded = started == count;
  for (size_t i = 0; i < started; i++) {
    int status;
    if (waitpid(workers[i], &status, 0) < 0 || status != 0) has_succeeded = false;
  }

  return has_succeeded ? EXIT_SUCCESS : EXIT_FAILURE;
}

static int respond(const char *program, const argot_Table *table, const argot_Parsed *parsed) {
  if (parsed->kind == argot_Parsed_help) {
    return print_page(table, parsed->help.command, stdout) ? EXIT_SUCCESS : EXIT_FAILURE;
  }

  const argot_Record *record = &parsed->record;
  if (!record->command.is_some) {
    print_page(table, ARGOT_MAIN_PAGE, stderr);
    return EXIT_USAGE;
  }

  return record->command.value == RUN ? run(program, table, record) : work(record);
}

int main(int argc, char *argv[]) {
  argot_TableOrProblem table =
    argot_Table_with_help(&about, (argot_OptionSlice)ARGOT_ALL(options), (argot_CommandSlice)ARGOT_ALL(commands),
                          (argot_ConflictSlice)ARGOT_ALL(conflicts));
  if (table.kind == argot_TableOrProblem_failed) {
    report(&table.failed);
    return EXIT_FAILURE;
  }

  int status = EXIT_USAGE;
  argot_ParsedOrProblem parsed = argot_parse_argv_with_help(&table.ok, argc, argv);
  if (parsed.kind == argot_ParsedOrProblem_failed) {
    report(&parsed.failed);
  } else {
    status = respond(argv[0], &table.ok, &parsed.ok);
    argot_drop_Parsed(&parsed.ok);
  }

  argot_drop_Table(&table.ok);
  return status;
}
