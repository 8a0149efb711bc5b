// Reads account files with glibc's fgetpwent_r and fgetgrent_r. glibc.c answers the port.
//
// glibc skips a line that it can't parse, and guesses at some others, without a word. So each
// record says where it ended, which lets the caller find the lines that have none.
import glue

// Names are bytes, since nothing has checked yet that they're UTF-8.
pub data Record {
  end: Size,  // the offset just after the record's line
  name: List<u8>,
  id: u32,
  primary_gid: u32? = none,      // for a user
  members: List<List<u8>> = [],  // for a group
}

// These take a file's contents, so the C code needs no access to files.
pub port Glibc {
  read_passwd(contents: [u8]) readonly -> List<Record> fails glue.LibraryError
  read_group(contents: [u8]) readonly -> List<Record> fails glue.LibraryError
}
