// Preloaded into import.sh's tools. It lets them make KILL_AFTER changes to the disk between them,
// and kills their whole process group in place of the next. KILL_TALLY gets a byte for each change.
// With KILL_PAUSES, the group is only stopped there, and goes on after a SIGCONT.
#define _GNU_SOURCE
#include <dlfcn.h>
#include <fcntl.h>
#include <signal.h>
#include <stdio.h>
#include <stdlib.h>
#include <sys/stat.h>
#include <unistd.h>

static void count_change(void) {
  int tally = open(getenv("KILL_TALLY"), O_WRONLY | O_APPEND | O_CREAT, 0600);
  if (write(tally, ".", 1) != 1) abort();
  long made = lseek(tally, 0, SEEK_END) - 1, allowed = atol(getenv("KILL_AFTER"));
  if (getenv("KILL_PAUSES")) {
    if (made == allowed) kill(0, SIGSTOP);
  } else if (made >= allowed) {
    kill(0, SIGKILL);
  }
  close(tally);
}

#define COUNTED(type, name, parameters, arguments)              \
  type name parameters {                                        \
    count_change();                                             \
    return ((typeof(&name))dlsym(RTLD_NEXT, #name)) arguments;  \
  }

COUNTED(int, mkdir, (const char *path, mode_t mode), (path, mode))
COUNTED(int, mkdirat, (int at, const char *path, mode_t mode), (at, path, mode))
COUNTED(int, rmdir, (const char *path), (path))
COUNTED(int, unlinkat, (int at, const char *path, int flags), (at, path, flags))
COUNTED(int, renameat, (int a, const char *from, int b, const char *to), (a, from, b, to))
COUNTED(int, renameat2, (int a, const char *from, int b, const char *to, unsigned flags),
        (a, from, b, to, flags))
COUNTED(ssize_t, copy_file_range, (int from, off64_t *a, int to, off64_t *b, size_t n, unsigned flags),
        (from, a, to, b, n, flags))
