// A process for the tool to examine. It loads the files that standard input names, until that ends.
// Each command is a letter, a path and a zero byte.
#define _GNU_SOURCE
#include <dlfcn.h>
#include <fcntl.h>
#include <pthread.h>
#include <stdio.h>
#include <sys/mman.h>
#include <unistd.h>

static const char *load(char command, const char *path) {
  if (command == 'o') return dlopen(path, RTLD_NOW) ? "ok" : dlerror();
  if (command == 'n') return dlmopen(LM_ID_NEWLM, path, RTLD_NOW) ? "ok" : dlerror();

  int file = open(path, O_RDONLY);
  void *map = mmap(NULL, 4096, PROT_READ | (command == 'x' ? PROT_EXEC : 0), MAP_PRIVATE, file, 0);
  close(file);
  return map == MAP_FAILED ? "mmap failed" : "ok";
}

static void *serve(void *unused) {
  char *command = NULL;
  size_t capacity = 0;
  setlinebuf(stdout);
  puts("ok");
  while (getdelim(&command, &capacity, 0, stdin) > 0) puts(load(command[0], command + 1));
  _exit(0);
}

int main(void) {
#ifdef EXIT_MAIN_THREAD
  pthread_t thread;
  pthread_create(&thread, NULL, serve, NULL);
  pthread_exit(NULL);
#endif
  serve(NULL);
}
