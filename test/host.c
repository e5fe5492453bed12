// A process for the tool to examine. It loads the files that standard input names, until that ends.
// Each command is a letter, a path and a zero byte.
#define _GNU_SOURCE
#include <dlfcn.h>
#include <fcntl.h>
#include <link.h>
#include <pthread.h>
#include <stdio.h>
#include <stdlib.h>
#include <string.h>
#include <sys/mman.h>
#include <sys/wait.h>
#include <unistd.h>

static void *idle(void *unused) {
  for (;;) pause();
}

static void *plugin;  // the file that was last opened with 'o', 'd', 'l' or 'z'

static const char *open_plugin(const char *path, int flags) {
  return (plugin = dlopen(path, flags)) ? "ok" : dlerror();
}

// Forks. The child takes the later commands, and gives its id once the parent has met its fate.
static const char *hand_over(const char *fate) {
  static char id[16];
  int ends[2];
  if (pipe2(ends, O_CLOEXEC)) return "no pipe";
  if (fork() != 0) {
    if (!strcmp(fate, "exits")) _exit(0);
    if (!strcmp(fate, "restarts")) execle("./host", "./host", NULL, (char *[]){"RESTARTED=1", NULL});
    close(ends[1]);
    _exit(wait(NULL) < 0);
  }

  close(ends[1]);
  read(ends[0], id, 1);
  sprintf(id, "%d", getpid());
  return id;
}

static const char *load(char command, const char *path) {
  if (command == 'o') return open_plugin(path, RTLD_NOW);
  if (command == 'n') return dlmopen(LM_ID_NEWLM, path, RTLD_NOW) ? "ok" : dlerror();
  if (command == 'd') return open_plugin(path, RTLD_NOW | RTLD_DEEPBIND);
  if (command == 'l') return open_plugin(path, RTLD_LAZY | RTLD_GLOBAL);
  if (command == 'z') return open_plugin(path, RTLD_LAZY);
  if (command == 'g') return dlopen(path, RTLD_NOW | RTLD_GLOBAL) ? "ok" : dlerror();
  if (command == 's') return dlsym(plugin, path) ? "ok" : dlerror();
  if (command == 'u') return dlclose(plugin) ? dlerror() : "ok";
  if (command == 'c') return chdir(path) ? "no folder" : "ok";

  // 'e' writes over the environment, as a process does to make room for a title.
  if (command == 'e') {
    for (char **entry = environ; *entry; entry++) memset(*entry, 0, strlen(*entry));
    return "ok";
  }

  // 't' starts a thread.
  pthread_t thread;
  if (command == 't') return pthread_create(&thread, NULL, idle, NULL) ? "no thread" : "ok";

  // 'x' calls a function of a file that 'l' opened, and 'f' does so in a forked child.
  if (command == 'x' || command == 'f') {
    int (*function)(void) = dlsym(RTLD_DEFAULT, path);
    if (!function) return dlerror();
    if (command == 'x') function();
    else if (fork() == 0) _exit(function());
    else wait(NULL);
    return "ok";
  }

  // 'v' gives the value that a function of the plug-in returns.
  if (command == 'v') {
    static char value[16];
    int (*function)(void) = dlsym(plugin, path);
    sprintf(value, "%d", function());
    return value;
  }

  if (command == 'k') return hand_over(path);

  // 'q' asks which loaded file the loader gives for a name, and loads nothing.
  if (command == 'q') {
    struct link_map *file = NULL;
    void *handle = dlopen(path, RTLD_NOW | RTLD_NOLOAD);
    return handle && dlinfo(handle, RTLD_DI_LINKMAP, &file) == 0 ? file->l_name : "nothing";
  }

  // 'r' maps a file as a debugger would. 'w' also writes to a page, so that it looks relocated.
  int file = open(path, O_RDONLY);
  char *map = mmap(NULL, 4096, PROT_READ | PROT_WRITE, MAP_PRIVATE, file, 0);
  close(file);
  if (map == MAP_FAILED) return "mmap failed";
  if (command == 'w') map[0] = 0;
  return "ok";
}

static void *serve(void *unused) {
  char *command = NULL;
  size_t capacity = 0;
  setlinebuf(stdout);
  puts("ok");
  while (getdelim(&command, &capacity, 0, stdin) > 0) puts(load(command[0], command + 1));
  _exit(0);
}

int main(void) {
  if (getenv("RESTARTED")) return wait(NULL) < 0;
#ifdef EXIT_MAIN_THREAD
  pthread_t thread;
  pthread_create(&thread, NULL, serve, NULL);
  pthread_exit(NULL);
#endif
  serve(NULL);
}
