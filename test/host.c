// A process for the tool to examine. It obeys the commands on standard input, until that ends.
// Each command is `WORD NUMBER TEXT` and a zero byte, and its answer is one line. The class Host in
// harness.py has a method for each.
#define _GNU_SOURCE
#include <dlfcn.h>
#include <fcntl.h>
#include <link.h>
#include <pthread.h>
#include <stdio.h>
#include <stdlib.h>
#include <string.h>
#include <sys/mman.h>
#include <sys/wait.h>
#include <unistd.h>

static const char *decimal(long number) {
  static char digits[24];
  sprintf(digits, "%ld", number);
  return digits;
}

static const char *address_or_error(void *address) {
  return address ? decimal((long)address) : dlerror();
}

static const char *call(void *file, const char *name) {
  int (*function)(void) = dlsym(file, name);
  return function ? decimal(function()) : dlerror();
}

static const char *call_in_child(void *file, const char *name) {
  int (*function)(void) = dlsym(file, name);
  if (!function) return dlerror();
  if (fork() == 0) _exit(function());
  wait(NULL);
  return "ok";
}

// Asks which loaded file the loader gives for a name, and loads nothing.
static const char *answer_to(const char *name) {
  struct link_map *file = NULL;
  void *handle = dlopen(name, RTLD_NOW | RTLD_NOLOAD);
  return handle && dlinfo(handle, RTLD_DI_LINKMAP, &file) == 0 ? file->l_name : "nothing";
}

// Maps a file as a debugger would. A page that's written to looks relocated.
static const char *map(const char *path, int is_written) {
  int file = open(path, O_RDONLY);
  char *page = mmap(NULL, 4096, PROT_READ | PROT_WRITE, MAP_PRIVATE, file, 0);
  close(file);
  if (page == MAP_FAILED) return "mmap failed";
  if (is_written) page[0] = 0;
  return "ok";
}

// A process does this to make room for a title.
static const char *wipe_environment(void) {
  for (char **entry = environ; *entry; entry++) memset(*entry, 0, strlen(*entry));
  return "ok";
}

static void *idle(void *unused) {
  for (;;) pause();
}

static const char *start_thread(void) {
  pthread_t thread;
  return pthread_create(&thread, NULL, idle, NULL) ? "no thread" : "ok";
}

// Forks. The child takes the later commands, and gives its id once the parent has met its fate.
static const char *hand_over(const char *fate) {
  int ends[2];
  if (pipe2(ends, O_CLOEXEC)) return "no pipe";
  if (fork() != 0) {
    if (!strcmp(fate, "exits")) _exit(0);
    if (!strcmp(fate, "restarts")) execle("./host", "./host", NULL, (char *[]){"RESTARTED=1", NULL});
    close(ends[1]);
    _exit(wait(NULL) < 0);
  }

  char unused;
  close(ends[1]);
  read(ends[0], &unused, 1);
  return decimal(getpid());
}

static const char *obey(const char *word, long number, const char *text) {
  void *file = (void *)number;  // as dlopen gave it
  if (!strcmp(word, "dlopen")) return address_or_error(dlopen(text, number));
  if (!strcmp(word, "dlmopen")) return address_or_error(dlmopen(LM_ID_NEWLM, text, RTLD_NOW));
  if (!strcmp(word, "dlsym")) return address_or_error(dlsym(file, text));
  if (!strcmp(word, "dlclose")) return dlclose(file) ? dlerror() : "ok";
  if (!strcmp(word, "call")) return call(file, text);
  if (!strcmp(word, "call_in_child")) return call_in_child(file, text);
  if (!strcmp(word, "answer_to")) return answer_to(text);
  if (!strcmp(word, "map")) return map(text, number);
  if (!strcmp(word, "chdir")) return chdir(text) ? "no folder" : "ok";
  if (!strcmp(word, "wipe_environment")) return wipe_environment();
  if (!strcmp(word, "start_thread")) return start_thread();
  if (!strcmp(word, "fork")) return hand_over(text);
  return "no such command";
}

static void *serve(void *unused) {
  char *command = NULL;
  size_t capacity = 0;
  setlinebuf(stdout);
  puts("ok");
  while (getdelim(&command, &capacity, 0, stdin) > 0) {
    char *rest = command;
    char *word = strsep(&rest, " ");
    long number = atol(strsep(&rest, " "));
    puts(obey(word, number, rest));
  }

  _exit(0);
}

int main(void) {
  if (getenv("RESTARTED")) return wait(NULL) < 0;
#ifdef EXIT_MAIN_THREAD
  pthread_t thread;
  pthread_create(&thread, NULL, serve, NULL);
  pthread_exit(NULL);
#endif
  serve(NULL);
}
