// The C side of glibc.stet.
#include <errno.h>
#include <grp.h>
#include <pwd.h>
#include <stdio.h>
#include <stdlib.h>
#include <string.h>
#include "stet.h"

// Reads the next entry into a record. Returns 0, ENOENT at the end of the file, or another error.
typedef int ReadEntry(FILE *stream, char *buffer, size_t buffer_size, Record *record);

static Bytes copy_string(const char *string) { return stet_bytes(string, strlen(string)); }

static int read_user(FILE *stream, char *buffer, size_t buffer_size, Record *record) {
  struct passwd user, *found;
  int error = fgetpwent_r(stream, &user, buffer, buffer_size, &found);
  if (error) return error;

  record->name = copy_string(user.pw_name);
  record->id = user.pw_uid;
  record->primary_gid = (U32OrNone){.is_some = true, .value = user.pw_gid};
  return 0;
}

static int read_group(FILE *stream, char *buffer, size_t buffer_size, Record *record) {
  struct group group, *found;
  int error = fgetgrent_r(stream, &group, buffer, buffer_size, &found);
  if (error) return error;

  record->name = copy_string(group.gr_name);
  record->id = group.gr_gid;
  for (char **member = group.gr_mem; member && *member; member++) {
    stet_push(&record->members, copy_string(*member));
  }
  return 0;
}

static StetOutcome read_all(Bytes contents, ReadEntry *read_entry, StetOutcome ok(RecordList result)) {
  RecordList records = {0};
  if (contents.size == 0) return ok(records);

  // A stream that's opened for reading never writes to its memory.
  FILE *stream = fmemopen((void *)contents.data, contents.size, "r");
  if (!stream) return stet_fail("%s", strerror(errno));

  size_t buffer_size = 1024;
  char *buffer = stet_allocate(buffer_size);
  long start = 0;
  int error = 0;
  while (!error) {
    Record record = {0};
    error = read_entry(stream, buffer, buffer_size, &record);
    if (!error) {
      record.end = start = ftell(stream);
      stet_push(&records, record);
    } else if (error == ERANGE) {
      // The line didn't fit. Older versions of glibc don't go back to its start by themselves.
      buffer_size *= 2;
      buffer = stet_allocate(buffer_size);
      clearerr(stream);
      error = fseek(stream, start, SEEK_SET) == 0 ? 0 : errno;
    }
  }

  fclose(stream);
  return error == ENOENT ? ok(records) : stet_fail("%s", strerror(error));
}

static StetOutcome glibc_read_passwd(Bytes contents, StetOutcome ok(RecordList result)) {
  return read_all(contents, read_user, ok);
}

static StetOutcome glibc_read_group(Bytes contents, StetOutcome ok(RecordList result)) {
  return read_all(contents, read_group, ok);
}
