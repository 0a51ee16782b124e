// Preloaded into import.sh and its tools. Of the programs that start and the forks that they ask
// for, the one after the first FAIL_AFTER fails. A program then exits with 1, and says nothing.
// FAIL_TALLY gets a byte for each, and FAIL_NAME gets the name of the one that failed.
#define _GNU_SOURCE
#include <dlfcn.h>
#include <errno.h>
#include <fcntl.h>
#include <stdlib.h>
#include <string.h>
#include <unistd.h>

// Returns the size that the file had.
static long append(const char *variable, const char *text) {
  int file = open(getenv(variable), O_WRONLY | O_APPEND | O_CREAT, 0600);
  if (write(file, text, strlen(text)) < 0) abort();
  long size = lseek(file, 0, SEEK_CUR) - strlen(text);
  close(file);
  return size;
}

// FAIL_KIND is "program" or "fork", and only those are counted.
static int fails(const char *kind, const char *name) {
  if (strcmp(kind, getenv("FAIL_KIND")) != 0) return 0;
  if (append("FAIL_TALLY", ".") != atol(getenv("FAIL_AFTER"))) return 0;
  append("FAIL_NAME", name);
  return 1;
}

__attribute__((constructor)) static void start(void) {
  if (fails("program", program_invocation_short_name)) _exit(1);
}

pid_t fork(void) {
  if (!fails("fork", "fork")) return ((typeof(&fork))dlsym(RTLD_NEXT, "fork"))();
  errno = ENOMEM;
  return -1;
}

pid_t vfork(void) { return fork(); }
