// What the C tests share.
#include <stdio.h>

#include "argot_main.h"

#define EXPECT(condition) \
  do { \
    if (!(condition)) { \
      fprintf(stderr, "%s:%d: FAILED: %s\n", __FILE__, __LINE__, #condition); \
      exit(1); \
    } \
  } while (0)

static inline argot_Record accepted(argot_RecordOrProblem parsed) {
  EXPECT(parsed.kind == argot_RecordOrProblem_ok);
  return parsed.ok;
}

static inline argot_Problem refused(argot_RecordOrProblem parsed) {
  EXPECT(parsed.kind == argot_RecordOrProblem_failed);
  return parsed.failed;
}
