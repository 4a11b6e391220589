// Tests the library as C sees it: the table's macros, argv, and who frees what.
#include <stdio.h>

#include "argot_main.h"
#include "expect.h"

// Whether a text, or a list of bytes, is the same as a C string.
#define EQUALS(sized, string) \
  ((sized).size == strlen(string) && ((sized).size == 0 || !memcmp((sized).data, string, (sized).size)))

#define PARSE(table, ...) parse(table, (char *[]){"test", __VA_ARGS__, NULL})

enum { RUN, WORK };

static const argot_Text commands[] = {[RUN] = ARGOT_NAME("run"), [WORK] = ARGOT_NAME("work")};

enum { VERBOSE, QUIET, JOBS, LOG, PREFIX, MODE, ENV, TAG, LIMIT };

static const argot_Option options[] = {
  [VERBOSE] = {.name = ARGOT_NAME("verbose"), .letter = ARGOT_LETTER('v'), .kind = ARGOT_KIND_COUNT(3),
               .default_value = ARGOT_NUMBER(0)},
  [QUIET] = {.name = ARGOT_NAME("quiet"), .kind = ARGOT_KIND_FLAG, .default_value = ARGOT_FLAG(false)},
  [JOBS] = {.name = ARGOT_NAME("jobs"), .kind = ARGOT_KIND_NUMBER(1, 64), .default_value = ARGOT_NUMBER(1),
            .commands = ARGOT_COMMANDS(RUN)},
  [LOG] = {.name = ARGOT_NAME("log"), .kind = ARGOT_KIND_TEXT, .default_value = ARGOT_UNSET},
  [PREFIX] = {.name = ARGOT_NAME("prefix"), .kind = ARGOT_KIND_TEXT, .default_value = ARGOT_TEXT("out-")},
  [MODE] = {.name = ARGOT_NAME("mode"), .kind = ARGOT_KIND_CHOICE(ARGOT_NAME("safe"), ARGOT_NAME("fast")),
            .default_value = ARGOT_CHOICE(0)},
  [ENV] = {.name = ARGOT_NAME("env"), .kind = ARGOT_KIND_LIST, .default_value = ARGOT_LIST(ARGOT_BYTES("LANG=C"))},
  [TAG] = {.name = ARGOT_NAME("tag"), .kind = ARGOT_KIND_LIST, .default_value = ARGOT_EMPTY_LIST},
  [LIMIT] = {.name = ARGOT_NAME("limit"), .kind = ARGOT_KIND_NUMBER(0, 9), .default_value = ARGOT_UNSET},
};

static const argot_Conflict conflicts[] = {{.first = VERBOSE, .second = QUIET}, {.first = QUIET, .second = TAG}};

static argot_RecordOrProblem parse(const argot_Table *table, char *const argv[]) {
  int argc = 0;
  while (argv[argc]) argc++;
  return argot_parse_argv(table, argc, argv);
}

static void test_defaults(const argot_Table *table) {
  // A program can be started without even its own name.
  argot_Record record = accepted(parse(table, (char *[]){NULL}));
  const argot_Value *values = record.values.data;
  EXPECT(record.values.size == ARGOT_LENGTH(options) && record.operands.size == 0);
  EXPECT(!values[QUIET].flag && values[JOBS].number == 1 && values[LOG].kind == argot_Value_unset);
  EXPECT(EQUALS(values[PREFIX].text, "out-") && EQUALS(values[ENV].list.data[0], "LANG=C"));
  EXPECT(values[TAG].list.size == 0);
  argot_drop_Record(&record);
}

static void test_values(const argot_Table *table) {
  argot_Record record = accepted(PARSE(table, "-vv", "run", "--jobs", "8", "--log=", "--mode=fast", "\xff"));
  const argot_Value *values = record.values.data;
  EXPECT(record.command.is_some && record.command.value == RUN && values[VERBOSE].number == 2);
  EXPECT(values[JOBS].number == 8 && values[MODE].choice == 1);
  EXPECT(values[LOG].kind == argot_Value_text && values[LOG].text.size == 0);
  EXPECT(record.operands.size == 1 && EQUALS(record.operands.data[0], "\xff"));
  argot_drop_Record(&record);
}

static void test_problem(const argot_Table *table) {
  argot_Problem problem = refused(PARSE(table, "run", "--jobs=\x1b"));
  EXPECT(problem.reason == argot_Reason_bad_value);
  EXPECT(problem.option.is_some && problem.option.value == JOBS);
  EXPECT(problem.argument.is_some && problem.argument.value == 1);
  EXPECT(EQUALS(problem.message, "--jobs needs a whole number from 1 to 64, not '\\x1b'"));
  argot_drop_Problem(&problem);

  problem = refused(PARSE(table, "--queit"));
  EXPECT(problem.suggestion.is_some && EQUALS(problem.suggestion.value, "--quiet"));
  argot_drop_Problem(&problem);

  problem = refused(PARSE(table, "--quiet", "-v"));
  EXPECT(problem.reason == argot_Reason_conflict && !problem.argument.is_some);
  argot_drop_Problem(&problem);

  problem = refused(PARSE(table, "--quiet", "--tag=a"));
  EXPECT(problem.reason == argot_Reason_conflict && problem.option.value == TAG);
  argot_drop_Problem(&problem);
}

static void expect_written(const argot_Table *table, const argot_Record *record, char *const expected[]) {
  argot_U8ListListOrProblem written = argot_write(table, record);
  EXPECT(written.kind == argot_U8ListListOrProblem_ok);
  char **argv = argot_to_argv("test", &written.ok);
  argot_drop_U8ListList(&written.ok);

  size_t i = 0;
  for (; expected[i]; i++) EXPECT(argv[i] && !strcmp(argv[i], expected[i]));
  EXPECT(!argv[i]);
  free(argv);
}

static void test_edit_and_write(const argot_Table *table) {
  argot_Record record = accepted(PARSE(table, "-v", "run", "--jobs=8", "--mode=fast", "--", "a", "", "-c"));
  argot_Edit edits[] = {
    ARGOT_SET_COMMAND(WORK),
    ARGOT_RESET(VERBOSE),
    ARGOT_SET(LOG, ARGOT_STRING("-")),
    ARGOT_SET(PREFIX, ARGOT_TEXT("")),
    ARGOT_APPEND(ENV, "A=1"),
    ARGOT_SET_OPERANDS(record.operands.data + 1, 2),
  };
  argot_Record changed = accepted(argot_edited(table, &record, (argot_EditSlice)ARGOT_ALL(edits)));

  // Neither record depends on the other, though the edits pointed into the first.
  expect_written(table, &record,
                 (char *[]){"test", "run", "--verbose=1", "--jobs=8", "--mode=fast", "--", "a", "", "-c", NULL});
  argot_drop_Record(&record);
  expect_written(table, &changed, (char *[]){"test", "work", "--log=-", "--prefix=", "--mode=fast",
                                             "--env=LANG=C", "--env=A=1", "--", "", "-c", NULL});
  argot_drop_Record(&changed);
}

static void test_clear_command(const argot_Table *table) {
  argot_Record record = accepted(PARSE(table, "-v", "run", "--jobs=8", "work"));
  argot_Edit edits[] = {ARGOT_CLEAR_COMMAND};
  argot_Record changed = accepted(argot_edited(table, &record, (argot_EditSlice)ARGOT_ALL(edits)));
  expect_written(table, &changed, (char *[]){"test", "--verbose=1", "--", "work", NULL});
  argot_drop_Record(&changed);
  argot_drop_Record(&record);
}

static void test_edit_in_place(const argot_Table *table) {
  argot_Record record = accepted(PARSE(table, "run", "--jobs=8"));
  record.values.data[JOBS].number = 1;
  expect_written(table, &record, (char *[]){"test", "run", NULL});

  // An unset value needs its kind assigned too, as README.md says.
  record.values.data[LIMIT] = (argot_Value)ARGOT_NUMBER(5);
  expect_written(table, &record, (char *[]){"test", "run", "--limit=5", NULL});

  record.values.data[JOBS].number = 65;
  argot_U8ListListOrProblem written = argot_write(table, &record);
  EXPECT(written.kind == argot_U8ListListOrProblem_failed && written.failed.reason == argot_Reason_bad_value);
  argot_drop_Problem(&written.failed);
  argot_drop_Record(&record);
}

static void test_bad_table(void) {
  argot_Option twice[] = {options[QUIET], options[QUIET]};
  argot_TableOrProblem made = argot_Table_new((argot_OptionSlice)ARGOT_ALL(twice), (argot_TextSlice){0},
                                              (argot_ConflictSlice){0});
  EXPECT(made.kind == argot_TableOrProblem_failed && made.failed.reason == argot_Reason_bad_table);
  argot_drop_Problem(&made.failed);
}

static void test_other_alphabet(void) {
  argot_Text names[] = {ARGOT_NAME("старт")};
  argot_TableOrProblem made =
    argot_Table_new((argot_OptionSlice){0}, (argot_TextSlice)ARGOT_ALL(names), (argot_ConflictSlice){0});
  EXPECT(made.kind == argot_TableOrProblem_ok);

  argot_Problem problem = refused(PARSE(&made.ok, "СТАРТ'"));
  EXPECT(EQUALS(problem.message, "unknown subcommand 'СТАРТ\\'' (did you mean 'старт'?)"));
  argot_drop_Problem(&problem);
  argot_drop_Table(&made.ok);
}

static argot_Parsed parse_with_help(const argot_Table *table, char *first, char *second) {
  argot_ParsedOrProblem parsed = argot_parse_argv_with_help(table, 3, (char *[]){"test", first, second, NULL});
  EXPECT(parsed.kind == argot_ParsedOrProblem_ok);
  return parsed.ok;
}

static void expect_no_page(const argot_Table *table, argot_IntOrNone command, argot_Reason reason) {
  argot_TextOrProblem page = argot_help_page(table, command, 80);
  EXPECT(page.kind == argot_TextOrProblem_failed && page.failed.reason == reason);
  argot_drop_Problem(&page.failed);
}

static void test_help_off(const argot_Table *table) {
  argot_Problem problem = refused(PARSE(table, "--help"));
  EXPECT(problem.reason == argot_Reason_unknown_option);
  argot_drop_Problem(&problem);
  expect_no_page(table, ARGOT_MAIN_PAGE, argot_Reason_bad_table);
}

static void test_help_on(void) {
  argot_Program program = {.name = ARGOT_NAME("test")};
  argot_Command described[] = {{.name = ARGOT_NAME("run"), .operand_words = ARGOT_NAME("FILE")}};
  argot_Option rows[] = {options[LOG], options[QUIET]};
  rows[0].description = (argot_Text)ARGOT_NAME("Where to log.");
  rows[0].value_word = (argot_Text)ARGOT_NAME("PATH");
  rows[1].is_hidden = true;
  argot_TableOrProblem made = argot_Table_with_help(&program, (argot_OptionSlice)ARGOT_ALL(rows),
                                                    (argot_CommandSlice)ARGOT_ALL(described), (argot_ConflictSlice){0});
  EXPECT(made.kind == argot_TableOrProblem_ok);

  argot_Parsed parsed = parse_with_help(&made.ok, "--log", "-h");
  EXPECT(parsed.kind == argot_Parsed_record && EQUALS(parsed.record.values.data[0].text, "-h"));
  argot_drop_Parsed(&parsed);

  parsed = parse_with_help(&made.ok, "-h", "run");
  EXPECT(parsed.kind == argot_Parsed_help && parsed.help.command.is_some && parsed.help.command.value == RUN);
  argot_TextOrProblem page = argot_help_page(&made.ok, parsed.help.command, 16);
  EXPECT(page.kind == argot_TextOrProblem_ok);
  EXPECT(EQUALS(page.ok, "Usage: test run [OPTION]... FILE\n\nOptions:\n"
                         "  --log=PATH, --no-log\n      Where to\n      log.\n"
                         "  -h, --help\n      Show this\n      help.\n"));
  argot_drop_Text(&page.ok);
  argot_drop_Parsed(&parsed);

  argot_Problem problem = refused(PARSE(&made.ok, "--help"));
  EXPECT(problem.reason == argot_Reason_help_requested);
  argot_drop_Problem(&problem);

  expect_no_page(&made.ok, ARGOT_PAGE_OF(1), argot_Reason_unknown_command);
  expect_no_page(&made.ok, ARGOT_PAGE_OF(-1), argot_Reason_unknown_command);
  argot_drop_Table(&made.ok);
}

static void test_required(void) {
  argot_Option rows[] = {options[QUIET], options[LOG]};
  rows[1].is_required = true;
  argot_TableOrProblem made = argot_Table_new((argot_OptionSlice)ARGOT_ALL(rows), (argot_TextSlice){0},
                                              (argot_ConflictSlice){0});
  EXPECT(made.kind == argot_TableOrProblem_ok);

  argot_Record record = accepted(PARSE(&made.ok, "--lo", ""));
  expect_written(&made.ok, &record, (char *[]){"test", "--log=", NULL});
  argot_drop_Record(&record);

  argot_Problem problem = refused(PARSE(&made.ok, "--quiet"));
  EXPECT(problem.reason == argot_Reason_missing_option && EQUALS(problem.message, "--log is required"));
  EXPECT(problem.option.is_some && problem.option.value == 1);
  EXPECT(!problem.argument.is_some && !problem.suggestion.is_some);
  argot_drop_Problem(&problem);
  argot_drop_Table(&made.ok);
}

int main(void) {
  argot_TableOrProblem made =
    argot_Table_new((argot_OptionSlice)ARGOT_ALL(options), (argot_TextSlice)ARGOT_ALL(commands),
                    (argot_ConflictSlice)ARGOT_ALL(conflicts));
  EXPECT(made.kind == argot_TableOrProblem_ok);

  test_defaults(&made.ok);
  test_values(&made.ok);
  test_problem(&made.ok);
  test_edit_and_write(&made.ok);
  test_clear_command(&made.ok);
  test_edit_in_place(&made.ok);
  test_bad_table();
  test_other_alphabet();
  test_help_off(&made.ok);
  test_help_on();
  test_required();

  argot_drop_Table(&made.ok);
  puts("The C tests passed.");
}
