// Runs each call on more than a real command line can hold (Linux usually allows 2 MB in all, and
// 128 KB in one argument), with a table of a thousand options. It prints how long each call took.
// Each test makes its own options and arguments, so they may run in any order.
#include <stdio.h>
#include <time.h>

#include "argot_main.h"
#include "expect.h"

enum { OPTION_COUNT = 1000, ARGUMENT_COUNT = 200000, WORD_SIZE = 32, LONG_SIZE = 2000000 };
enum { CONFLICT_COUNT = 100 * OPTION_COUNT };

static void lap(const char *what) {
  static clock_t last;
  printf("%6.3f s  %s\n", (double)(clock() - last) / CLOCKS_PER_SEC, what);
  last = clock();
}

static void *allocate(size_t size) {
  void *zeros = calloc(1, size);
  EXPECT(zeros);
  return zeros;
}

typedef struct {
  argot_Option rows[OPTION_COUNT];
  char names[OPTION_COUNT][WORD_SIZE];
} Options;

// Option 0 is a count, -v, and the rest are lists with names such as --o017-items. Free the result.
static Options *many_options(bool are_lists_required) {
  Options *options = allocate(sizeof *options);
  options->rows[0] = (argot_Option){.name = ARGOT_NAME("verbose"), .letter = ARGOT_LETTER('v'),
                                    .kind = ARGOT_KIND_COUNT(INT64_MAX), .default_value = ARGOT_NUMBER(0)};
  for (int i = 1; i < OPTION_COUNT; i++) {
    size_t size = (size_t)sprintf(options->names[i], "o%03d-items", i);
    options->rows[i] = (argot_Option){.name = {options->names[i], size, 0}, .kind = ARGOT_KIND_LIST,
                                      .default_value = ARGOT_EMPTY_LIST, .is_required = are_lists_required};
  }

  return options;
}

static argot_Table make_table(bool are_lists_required) {
  Options *options = many_options(are_lists_required);
  argot_TableOrProblem made =
    argot_Table_new((argot_OptionSlice)ARGOT_ALL(options->rows), (argot_TextSlice){0}, (argot_ConflictSlice){0});
  EXPECT(made.kind == argot_TableOrProblem_ok);
  free(options);
  return made.ok;
}

typedef struct {
  char *argv[ARGUMENT_COUNT + 2];
  char words[ARGUMENT_COUNT][WORD_SIZE];
} Arguments;

// `format` makes an argument from an option's number. Free the result.
static Arguments *many_arguments(const char *format) {
  Arguments *arguments = allocate(sizeof *arguments);
  arguments->argv[0] = "test";
  for (int i = 0; i < ARGUMENT_COUNT; i++) {
    sprintf(arguments->words[i], format, 1 + i % (OPTION_COUNT - 1));
    arguments->argv[i + 1] = arguments->words[i];
  }

  return arguments;
}

static void test_many_arguments(const argot_Table *table, const char *format) {
  Arguments *arguments = many_arguments(format);
  argot_Record record = accepted(argot_parse_argv(table, ARGUMENT_COUNT + 1, arguments->argv));
  free(arguments);
  lap(format);

  argot_Record copy = accepted(argot_edited(table, &record, (argot_EditSlice){0}));
  argot_U8ListListOrProblem written = argot_write(table, &copy);
  EXPECT(written.kind == argot_U8ListListOrProblem_ok && written.ok.size == ARGUMENT_COUNT);
  lap("  copied and written");

  argot_drop_U8ListList(&written.ok);
  argot_drop_Record(&copy);
  argot_drop_Record(&record);
}

static void test_long_argument(const argot_Table *table) {
  char *long_word = allocate(LONG_SIZE + 1);
  char *one[] = {"test", long_word, NULL};
  memset(long_word, 'v', LONG_SIZE);
  long_word[0] = '-';
  argot_Record record = accepted(argot_parse_argv(table, 2, one));
  EXPECT(record.values.data[0].number == LONG_SIZE - 1);
  argot_drop_Record(&record);
  lap("a long bundle");

  long_word[1] = '-';
  argot_Problem problem = refused(argot_parse_argv(table, 2, one));
  EXPECT(problem.reason == argot_Reason_unknown_option && !problem.suggestion.is_some);
  argot_drop_Problem(&problem);
  lap("a long unknown option");

  // Each of these bytes is a character by itself, and needs escaping.
  for (int i = 2; i < LONG_SIZE; i++) long_word[i] = i % 2 ? '\'' : '\xff';
  problem = refused(argot_parse_argv(table, 2, one));
  EXPECT(problem.message.size == strlen("unknown option '--'") + 3 * (LONG_SIZE - 2) && !problem.suggestion.is_some);
  argot_drop_Problem(&problem);
  lap("one that's all escapes");
  free(long_word);
}

// Every option conflicts with a hundred others.
static argot_ConflictSlice many_conflicts(void) {
  static argot_Conflict conflicts[CONFLICT_COUNT];
  for (int i = 0; i < CONFLICT_COUNT; i++) {
    conflicts[i] = (argot_Conflict){.first = i / 100, .second = (i / 100 + 1 + i % 100) % OPTION_COUNT};
  }

  return (argot_ConflictSlice)ARGOT_ALL(conflicts);
}

// The program's description is a million words.
static void test_help(void) {
  char *description = allocate(LONG_SIZE);
  for (int i = 0; i < LONG_SIZE; i++) description[i] = i % 2 ? ' ' : 'a';
  Options *options = many_options(false);
  argot_Program program = {.name = ARGOT_NAME("test"), .description = {description, LONG_SIZE, 0}};
  argot_TableOrProblem made = argot_Table_with_help(&program, (argot_OptionSlice)ARGOT_ALL(options->rows),
                                                    (argot_CommandSlice){0}, many_conflicts());
  EXPECT(made.kind == argot_TableOrProblem_ok);
  free(options);
  free(description);

  Arguments *arguments = many_arguments("--o001-items=x");
  for (int i = 1; i < ARGUMENT_COUNT; i += 2) arguments->argv[i] = "-v";
  arguments->argv[ARGUMENT_COUNT] = "--he";
  argot_ParsedOrProblem parsed = argot_parse_argv_with_help(&made.ok, ARGUMENT_COUNT + 1, arguments->argv);
  free(arguments);
  EXPECT(parsed.kind == argot_ParsedOrProblem_ok && parsed.ok.kind == argot_Parsed_help);
  lap("help after many arguments");

  int64_t widths[] = {0, 80, INT64_MAX};
  for (size_t i = 0; i < ARGOT_LENGTH(widths); i++) {
    argot_TextOrProblem page = argot_help_page(&made.ok, ARGOT_MAIN_PAGE, widths[i]);
    EXPECT(page.kind == argot_TextOrProblem_ok && page.ok.size > LONG_SIZE + 20 * CONFLICT_COUNT);
    argot_drop_Text(&page.ok);
    lap("a long page");
  }

  argot_drop_Table(&made.ok);
}

static void test_required(void) {
  argot_Table table = make_table(true);
  lap("a table of required options");

  test_many_arguments(&table, "--o%03d-items=x");

  Arguments *arguments = many_arguments("--o%03d-items=x");
  arguments->argv[ARGUMENT_COUNT] = "--no-o999-items";
  argot_Problem problem = refused(argot_parse_argv(&table, ARGUMENT_COUNT + 1, arguments->argv));
  free(arguments);
  EXPECT(problem.reason == argot_Reason_missing_option && problem.option.value == OPTION_COUNT - 1);
  argot_drop_Problem(&problem);
  lap("the last one missing");

  argot_drop_Table(&table);
}

static void test_required_in_conflicts(void) {
  Options *options = many_options(true);
  argot_TableOrProblem made =
    argot_Table_new((argot_OptionSlice)ARGOT_ALL(options->rows), (argot_TextSlice){0}, many_conflicts());
  free(options);
  EXPECT(made.kind == argot_TableOrProblem_failed && made.failed.option.is_some && made.failed.option.value == 1);
  argot_drop_Problem(&made.failed);
  lap("required options in conflicts");
}

int main(void) {
  argot_Table table = make_table(false);
  lap("the table");

  test_many_arguments(&table, "file%d");
  test_many_arguments(&table, "--o%03d-items=x");
  test_many_arguments(&table, "--o%03d=x");
  test_long_argument(&table);
  argot_drop_Table(&table);

  test_help();
  test_required();
  test_required_in_conflicts();
}
