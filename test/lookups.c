// Preloaded into chown, chgrp and groupmod, so that they look accounts up in the copy under $copy,
// and not among this machine's. groupmod 4.13 does that for a GID even with --prefix.
#include <grp.h>
#include <pwd.h>
#include <stdio.h>
#include <stdlib.h>
#include <string.h>

static FILE *open_copy(const char *name) {
  char path[4096];
  snprintf(path, sizeof path, "%s/etc/%s", getenv("copy"), name);
  FILE *file = fopen(path, "r");
  if (!file) abort();
  return file;
}

struct passwd *getpwnam(const char *name) {
  FILE *file = open_copy("passwd");
  struct passwd *user;
  while ((user = fgetpwent(file)) && strcmp(user->pw_name, name) != 0) {}
  fclose(file);
  return user;
}

struct group *getgrnam(const char *name) {
  FILE *file = open_copy("group");
  struct group *group;
  while ((group = fgetgrent(file)) && strcmp(group->gr_name, name) != 0) {}
  fclose(file);
  return group;
}

struct group *getgrgid(gid_t gid) {
  FILE *file = open_copy("group");
  struct group *group;
  while ((group = fgetgrent(file)) && group->gr_gid != gid) {}
  fclose(file);
  return group;
}
