// Include this in place of the generated argot.h. It adds macros for writing a table as a static
// array, and conversions between the library's sized strings and C's argv.
//
// argot.h lists each call's claims. It says "not proved" if it came from `stet build`, which doesn't
// try them, and "proved" if it came from `stet release`. README.md says what they cover.
//
// Like the library, these functions abort if memory runs out.
#ifndef ARGOT_MAIN_H
#define ARGOT_MAIN_H

#include <stdlib.h>
#include <string.h>

#include "argot.h"

// ---- Initializers ----
// A capacity of 0 tells the library that the memory is the caller's, so it only reads or copies it.

#define ARGOT_LENGTH(array) (sizeof(array) / sizeof *(array))

// An array as a slice, as in `(argot_OptionSlice)ARGOT_ALL(options)`.
#define ARGOT_ALL(array) {(array), ARGOT_LENGTH(array)}

// A list of the items that follow their type.
#define ARGOT_ITEMS(type, ...) {(type[]){__VA_ARGS__}, ARGOT_LENGTH(((type[]){__VA_ARGS__})), 0}

// A string literal as a name or a description, which has to be UTF-8, and as a value, which needn't be.
#define ARGOT_NAME(literal) {"" literal, sizeof literal - 1, 0}
#define ARGOT_BYTES(literal) {(uint8_t *)"" literal, sizeof literal - 1, 0}

// An option's letter. Leave the field out if it has none.
#define ARGOT_LETTER(letter) {true, (letter)}

// The subcommands that an option belongs to. Leave the field out if it's global.
#define ARGOT_COMMANDS(...) ARGOT_ITEMS(int64_t, __VA_ARGS__)

// An option's kind.
#define ARGOT_KIND_FLAG {.kind = argot_Kind_flag}
#define ARGOT_KIND_COUNT(limit) {.kind = argot_Kind_count, .count = (limit)}
#define ARGOT_KIND_NUMBER(min, max) {.kind = argot_Kind_number, .number = {(min), (max)}}
#define ARGOT_KIND_TEXT {.kind = argot_Kind_text}
#define ARGOT_KIND_CHOICE(...) {.kind = argot_Kind_choice, .choice = ARGOT_ITEMS(argot_Text, __VA_ARGS__)}
#define ARGOT_KIND_LIST {.kind = argot_Kind_list}

// A value. Outside a table, put its type first, as in `(argot_Value)ARGOT_NUMBER(4)`.
#define ARGOT_UNSET {.kind = argot_Value_unset}
#define ARGOT_FLAG(is_on) {.kind = argot_Value_flag, .flag = (is_on)}
#define ARGOT_NUMBER(n) {.kind = argot_Value_number, .number = (n)}
#define ARGOT_TEXT(literal) {.kind = argot_Value_text, .text = ARGOT_BYTES(literal)}
#define ARGOT_STRING(string) {.kind = argot_Value_text, .text = argot_lend(string)}  // Not for a static table.
#define ARGOT_CHOICE(index) {.kind = argot_Value_choice, .choice = (index)}
#define ARGOT_LIST(...) {.kind = argot_Value_list, .list = ARGOT_ITEMS(argot_U8List, __VA_ARGS__)}
#define ARGOT_EMPTY_LIST {.kind = argot_Value_list, .list = {NULL, 0, 0}}

// An edit, for argot_edited. `new_value` is one of the values above.
#define ARGOT_SET(option, new_value) {.kind = argot_Edit_set, .set = {(option), new_value}}
#define ARGOT_RESET(option) {.kind = argot_Edit_reset, .reset = (option)}
#define ARGOT_APPEND(option, string) {.kind = argot_Edit_append, .append = {(option), argot_lend(string)}}
#define ARGOT_SET_OPERANDS(items, count) {.kind = argot_Edit_set_operands, .set_operands = {(items), (count), 0}}
#define ARGOT_SET_COMMAND(command) {.kind = argot_Edit_set_command, .set_command = {true, (command)}}
#define ARGOT_CLEAR_COMMAND {.kind = argot_Edit_set_command, .set_command = {false, 0}}

// Which page argot_help_page gives. A request's `command` may be passed there too.
#define ARGOT_MAIN_PAGE ((argot_IntOrNone){false, 0})
#define ARGOT_PAGE_OF(command) ((argot_IntOrNone){true, (command)})

// ---- Conversions ----

// Lends a C string to the library, as a text value, a list's item or an operand.
static inline argot_U8List argot_lend(const char *string) {
  return (argot_U8List){(uint8_t *)string, strlen(string), 0};
}

// Lends main's arguments, apart from the program's name, to the library. Free the slice's `data`.
static inline argot_BytesSlice argot_lend_argv(int argc, char *const argv[]) {
  size_t count = argc > 0 ? (size_t)argc - 1 : 0;
  argot_Bytes *arguments = malloc((count + 1) * sizeof *arguments);
  if (!arguments) abort();
  for (size_t i = 0; i < count; i++) {
    arguments[i] = (argot_Bytes){(const uint8_t *)argv[i + 1], strlen(argv[i + 1])};
  }

  return (argot_BytesSlice){arguments, count};
}

// Parses main's arguments, apart from the program's name. So a problem's `argument` is one less than
// its index in argv. The result doesn't point into argv.
static inline argot_RecordOrProblem argot_parse_argv(const argot_Table *table, int argc, char *const argv[]) {
  argot_BytesSlice arguments = argot_lend_argv(argc, argv);
  argot_RecordOrProblem parsed = argot_parse(table, arguments);
  free((void *)(uintptr_t)arguments.data);
  return parsed;
}

// The same, for a table that has help. Its `ok` is a record or a request for help.
static inline argot_ParsedOrProblem argot_parse_argv_with_help(const argot_Table *table, int argc,
                                                               char *const argv[]) {
  argot_BytesSlice arguments = argot_lend_argv(argc, argv);
  argot_ParsedOrProblem parsed = argot_parse_with_help(table, arguments);
  free((void *)(uintptr_t)arguments.data);
  return parsed;
}

// Makes an argv for exec or posix_spawn from what argot_write returned: `program`, the arguments and
// then NULL. The pointers and their strings are one block, so free it with one call of free.
static inline char **argot_to_argv(const char *program, const argot_U8ListList *arguments) {
  size_t count = arguments->size + 1;
  size_t size = (count + 1) * sizeof(char *) + strlen(program) + 1;
  for (size_t i = 0; i < arguments->size; i++) size += arguments->data[i].size + 1;
  char **argv = malloc(size);
  if (!argv) abort();

  char *next = (char *)(argv + count + 1);
  for (size_t i = 0; i < count; i++) {
    argot_U8List argument = i == 0 ? argot_lend(program) : arguments->data[i - 1];
    argv[i] = next;
    if (argument.size > 0) memcpy(next, argument.data, argument.size);
    next += argument.size;
    *next++ = '\0';
  }

  argv[count] = NULL;
  return argv;
}

#endif
