// `capture file|pipe|terminal PROGRAM ARGUMENT...` runs a program with both of its outputs sent to
// one such place, and prints what arrived there. It fails if the program does.
#define _XOPEN_SOURCE 700

#include <errno.h>
#include <fcntl.h>
#include <sys/wait.h>
#include <termios.h>
#include <unistd.h>

#include "expect.h"

typedef struct {
  int reading, writing;
} Ends;

static Ends open_file(void) {
  char path[] = "tmp/capture-XXXXXX";
  int writing = mkstemp(path);
  int reading = open(path, O_RDONLY);
  EXPECT(writing >= 0 && reading >= 0 && unlink(path) == 0);
  return (Ends){reading, writing};
}

static Ends open_pipe(void) {
  int ends[2];
  EXPECT(pipe(ends) == 0);
  return (Ends){ends[0], ends[1]};
}

static Ends open_terminal(void) {
  int reading = posix_openpt(O_RDWR | O_NOCTTY);
  EXPECT(reading >= 0 && grantpt(reading) == 0 && unlockpt(reading) == 0);
  int writing = open(ptsname(reading), O_WRONLY | O_NOCTTY);

  struct termios modes;
  EXPECT(writing >= 0 && tcgetattr(writing, &modes) == 0);
  modes.c_oflag &= ~(tcflag_t)ONLCR;  // So a line ends as it does in a file.
  EXPECT(tcsetattr(writing, TCSANOW, &modes) == 0);
  return (Ends){reading, writing};
}

static void print_all(int reading) {
  char bytes[1000];
  ssize_t size;
  while ((size = read(reading, bytes, sizeof bytes)) > 0) EXPECT(fwrite(bytes, (size_t)size, 1, stdout) == 1);
  EXPECT(size == 0 || errno == EIO);  // That's how a terminal says that its last writer has gone.
}

int main(int argc, char *argv[]) {
  EXPECT(argc >= 3);
  bool is_file = !strcmp(argv[1], "file"), is_pipe = !strcmp(argv[1], "pipe");
  EXPECT(is_file || is_pipe || !strcmp(argv[1], "terminal"));
  Ends ends = is_file ? open_file() : is_pipe ? open_pipe() : open_terminal();

  pid_t child = fork();
  EXPECT(child >= 0);
  if (child == 0) {
    close(ends.reading);
    EXPECT(dup2(ends.writing, STDOUT_FILENO) >= 0 && dup2(ends.writing, STDERR_FILENO) >= 0);
    EXPECT(execv(argv[2], argv + 2) == 0);
  }

  close(ends.writing);
  if (!is_file) print_all(ends.reading);
  int status;
  EXPECT(waitpid(child, &status, 0) == child && status == 0);
  if (is_file) print_all(ends.reading);
}
