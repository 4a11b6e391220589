// How batch.c prints. Nothing here calls the library.
//
// The runner and its workers share their output. stdio would send a line in pieces, and another's
// could get between them, so each is put together here and sent with one write.
#include <errno.h>
#include <fcntl.h>
#include <stdarg.h>
#include <stdbool.h>
#include <stdio.h>
#include <stdlib.h>
#include <sys/stat.h>
#include <unistd.h>

// Call begin_line, print to `stream`, and then call send_line.
typedef struct {
  FILE *stream;
  char *text;
  size_t size;
} Line;

static void begin_line(Line *line) {
  line->stream = open_memstream(&line->text, &line->size);
  if (!line->stream) abort();  // As the library does when memory runs out.
}

// A pipe splits a write of over 4 KB, so those who share one take turns. If it can't be locked, the
// line is still sent.
static void set_lock(int descriptor, short type) {
  (void)fcntl(descriptor, F_SETLKW, &(struct flock){.l_type = type, .l_whence = SEEK_SET});
}

// Ends the line, sends it and frees it. Returns 0, or the error that stopped it.
static int send_line(Line *line, int descriptor) {
  fputc('\n', line->stream);
  if (ferror(line->stream) || fclose(line->stream) != 0) abort();

  struct stat info;
  bool is_pipe = fstat(descriptor, &info) == 0 && S_ISFIFO(info.st_mode);
  if (is_pipe) set_lock(descriptor, F_WRLCK);

  int error = 0;
  for (size_t sent = 0; sent < line->size && !error;) {
    ssize_t count = write(descriptor, line->text + sent, line->size - sent);
    if (count < 0) error = errno;
    else sent += (size_t)count;
  }

  if (is_pipe) set_lock(descriptor, F_UNLCK);
  free(line->text);
  return error;
}

// Prints one line on standard error, after the program's name.
static void complain(const char *format, ...) {
  Line line;
  begin_line(&line);
  fputs("batch: ", line.stream);
  va_list values;
  va_start(values, format);
  vfprintf(line.stream, format, values);
  va_end(values);
  send_line(&line, STDERR_FILENO);
}
