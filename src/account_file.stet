// Reads passwd and group files, and writes the combined ones.
//
// No line vanishes as a file is read. A line is an entry only if it's well formed, and glibc read
// the same names and numbers from it.
import ./glibc { Glibc, Record }
import ./ids { Id, Kind, max_id }

pub data Entry {
  line: Int,
  name: Text,
  id: Id,
  primary_gid: Id? = none,   // for a user
  members: List<Text> = [],  // for a group
  original: List<u8> = [],   // the line as it was read
}

pub data BadLine { line: Int, flaw: Flaw }
pub data AccountFile { entries: List<Entry>, bad_lines: List<BadLine> }

pub type Flaw =
  | stray_byte(Text)
  | network_accounts
  | field_count(found: Int, expected: Int)
  | bad_name(Text)
  | bad_id(Kind, Text)
  | repeated_name(Text, first_line: Int)
  | skipped_by_glibc
  | misread_by_glibc
  | commented_out_group
  | control_character

pub fn Flaw.explanation(self) -> Text {
  match self {
    :stray_byte(what) => "the line has {what} in it"
    :network_accounts =>
      "a line that starts with + or - refers to NIS accounts, which aren't in this file"
    :field_count(found, expected) => "expected {expected} fields between colons, but found {found}"
    :bad_name(name) => "\"{name}\" isn't a usable name"
    :bad_id(kind, text) => "the {kind.id_name} \"{text}\" isn't a number from 0 to {max_id}"
    :repeated_name(name, first_line) => "{name} is already on line {first_line}"
    :skipped_by_glibc => "glibc skips this line"
    :misread_by_glibc => "glibc reads another name or number than this line shows"
    :commented_out_group => "glibc still gives this commented-out group to its members. "
      + "Delete the line on the server itself, and copy the file again."
    :control_character => "the line has a control character in it. "
      + "Mend it on the server itself, and copy the file again."
  }
}

// Nothing but spaces comes before the first #, or the end of the line. Nor does it have a byte that
// other programs take for the end of a line, behind which an account could hide.
pub spec fn is_blank_or_comment(line: [u8]) -> Bool {
  every at, byte in line {
    byte is not 0 | '\r' and (byte.is_space() or any before in 0..=at { line[before] == '#' })
  }
}

// What C's isspace accepts, which glibc skips before a member's name.
const c_spaces = ascii_set(" \t\n\x0b\x0c\r")

pub spec fn names_among(parts: [List<u8>]) -> List<List<u8>> {
  parts.map(part => part.trim_start_chars(c_spaces)).filter(name => name.size > 0)
}

// It's digits, perhaps after blanks and a sign, as strtoul takes them.
spec fn is_c_number(field: [u8]) -> Bool {
  any start in 0..field.size {
    (every at in start..field.size { field[at].is_digit() }) and every at in 0..start {
      c_spaces.has(field[at]) or (at == start - 1 and field[at] is '+' | '-')
    }
  }
}

// A login gets the GID of any line of the group file that lists it, whatever the first field has.
spec fn gives_a_group(kind: Kind, line: [u8]) -> Bool {
  opaque

  fields = line.parts(':')
  kind is :group
    and fields.size > 3
    and is_c_number(fields[2])
    and (fields.size > 4 or any byte in fields[3] { byte != ',' and not c_spaces.has(byte) })
}

spec fn has_no_effect(kind: Kind, line: [u8]) -> Bool {
  is_blank_or_comment(line) and not gives_a_group(kind, line)
}

// The entry has the name, the ID, and the primary GID or the members that are written on the line.
pub spec fn is_written_on(kind: Kind, entry: Entry, line: [u8]) -> Bool {
  fields = line.parts(':')
  entry.original == line
    and fields.size > 3
    and entry.name.bytes == fields[0]
    and fields[2].parse_digits(10) == entry.id
    and match kind {
      :user => entry.primary_gid is some(gid) and fields[3].parse_digits(10) == gid
      :group => entry.members.map(member => member.bytes) == names_among(fields[3].parts(','))
    }
}

// groupmod can't write such a line back, and only finds that out halfway through its work.
spec fn has_control_byte(line: [u8]) -> Bool {
  any byte in line { 1 <= byte <= 31 or byte == 127 }
}

spec fn is_from(kind: Kind, entry: Entry, lines: [List<u8>]) -> Bool {
  1 <= entry.line <= lines.size
    and not is_blank_or_comment(lines[entry.line - 1])
    and not has_control_byte(lines[entry.line - 1])
    and is_written_on(kind, entry, lines[entry.line - 1])
}

// There's one entry for each line that isn't blank or a comment, and no other. No comment gives
// anyone a group, no entry's line has a control character, and no name is repeated.
pub spec fn is_whole_file(kind: Kind, entries: [Entry], contents: [u8]) -> Bool {
  opaque

  lines = contents.parts('\n')
  (every at, line in lines {
    has_no_effect(kind, line) or any entry in entries { entry.line == at + 1 }
  })
    and (every entry in entries { is_from(kind, entry, lines) })
    and entries.all_distinct(entry => entry.name)
}

pub fn read(kind: Kind, contents: [u8]) -> AccountFile {
  claim if succeeds and result.bad_lines.is_empty() {
    is_whole_file(kind, result.entries, contents)
  }

  // No line vanishes, whatever the C code returns.
  claim if succeeds {
    every at, line in contents.parts('\n') {
      has_no_effect(kind, line)
        or (any entry in result.entries {
          entry.line == at + 1 and is_written_on(kind, entry, line)
        })
        or (any bad in result.bad_lines { bad.line == at + 1 })
    }
  }

  lines = contents.split('\n').list()
  records = records_by_line(kind, contents, lines)
  var entries = List<Entry>(), bad_lines = List<BadLine>(), first_lines = Map<Text, Int>()
  for at, line in lines {
    invariant every entry in entries { first_lines.has(entry.name) }

    found = read_line(kind, at + 1, line, records[at], edit first_lines) catch flaw {
      bad_lines.push(BadLine { line: at + 1, flaw })
      continue
    }

    if take found is some(entry) { entries.push(entry) }
  }

  AccountFile { entries, bad_lines }
}

// What glibc read from each of the file's lines. A record only says where its line ends.
fn records_by_line(kind: Kind, contents: [u8], lines: [[u8]]) -> List<Record?> {
  records = match kind {
    :user => Glibc.read_passwd(contents)
    :group => Glibc.read_group(contents)
  }

  var ends = List<Int>(), end = 0
  for line in lines {
    end = min(end + line.size + 1, contents.size)  // The last line may have no newline.
    ends.push(end)
  }

  var by_line: List<Record?> = List.filled(lines.size, none)
  for record in take records {
    at = ends.partition_point(line_end => line_end < record.end)
    if ends.get(at) == record.end { by_line[at] = record }
  }

  by_line
}

const control_bytes = ascii_set_where(byte => byte < ' ' or byte == 127)

// Returns none for a line that has no effect, and fails with a bad line's first flaw. `first_lines`
// has the line of each name that's been read so far.
fn read_line(
  kind: Kind,
  line_number: Int,
  line: [u8],
  found: Record?,
  edit first_lines: Map<Text, Int>,
) -> Entry? {
  claim if succeeds {
    if result is some(entry) {
      entry.line == line_number
        and is_written_on(kind, entry, line)
        and not is_blank_or_comment(line)
        and not has_control_byte(line)
    } else {
      has_no_effect(kind, line)
    }
  }

  if shows_no_account(line) {
    if kind is :group and has_gid_and_members(line) { fail Flaw.commented_out_group }
    return none
  }

  entry = read_entry(kind, line_number, line, found)
  if first_lines.get(entry.name) is some(first) { fail Flaw.repeated_name(entry.name, first) }
  first_lines[entry.name] = line_number

  // This comes last, so that it hides no other flaw, even a later line with the same name.
  if line.find_in(control_bytes) is not none { fail Flaw.control_character }
  entry
}

fn shows_no_account(line: [u8]) -> Bool {
  claim result == is_blank_or_comment(line)

  if line.has(0) or line.has('\r') { return false }
  first = line.find_where(byte => not byte.is_space()) else return true
  line[first] == '#'
}

// fgetgrent_r skips a comment, but glibc doesn't when it looks for a login's groups.
fn has_gid_and_members(line: [u8]) -> Bool {
  claim result == gives_a_group(:group, line)

  [_, _, gid, members] = line.split_n(':', 4) else return false
  is_signed_number(gid) and members.any(byte => byte != ',' and not c_spaces.has(byte))
}

// Any size counts, since older versions of glibc wrap a number that's too large.
fn is_signed_number(field: [u8]) -> Bool {
  claim result == is_c_number(field)

  var start = field.skip(0, c_spaces)
  if field.get(start) is some('+' | '-') { start += 1 }
  start < field.size and field[start..].all(byte => byte.is_digit())
}

fn read_entry(kind: Kind, line_number: Int, line: [u8], found: Record?) -> Entry {
  claim if succeeds {
    result.line == line_number and is_written_on(kind, result, line)
  }

  if line.has(0) { fail Flaw.stray_byte("a zero byte") }
  if line.has('\r') { fail Flaw.stray_byte("a carriage return") }
  if line.starts_with("\u{feff}") { fail Flaw.stray_byte("a byte order mark") }
  if line.starts_with("+") or line.starts_with("-") { fail Flaw.network_accounts }

  fields = line.split(':').list()
  expected = if kind is :user { 7 } else { 4 }
  if fields.size != expected { fail Flaw.field_count(fields.size, expected) }

  // glibc takes "-0" for 0, and older versions wrap a number that's too large.
  name = read_name(fields[0])
  id = read_id(kind, fields[2])
  primary_gid: Id? = if kind is :user { read_id(:group, fields[3]) } else { none }
  members: List<Text> = if kind is :group { read_members(fields[3]) } else { [] }

  record = found else fail Flaw.skipped_by_glibc
  if record.name != fields[0]
      or record.id != id
      or record.primary_gid.map(gid => Int(gid)) != primary_gid
      or record.members != members.map(member => copy member.bytes) {
    fail Flaw.misread_by_glibc
  }

  Entry { line: line_number, name, id, primary_gid, members, original: line }
}

fn read_members(field: [u8]) -> List<Text> {
  claim if succeeds {
    result.map(member => member.bytes) == names_among(field.parts(','))
  }

  parts = field.split(',').list()
  var members = List<Text>()
  for part in parts {
    name = part.trim_start_chars(c_spaces)
    if name.size > 0 { members.push(read_name(name)) }
  }

  members
}

// The members of a group whose names were written after a space.
pub fn spaced_members(group: Entry) -> List<Text> {
  parts = group.original.cut_last(':').1 else return []
  parts.split(',').filter_map(part => {
    name = part.trim_start_chars(c_spaces)
    if name.size < part.size { name.utf8_lossy() } else { none }
  })
}

fn read_id(kind: Kind, field: [u8]) -> Id {
  claim if succeeds { field.parse_digits(10) == result }

  number = field.parse_digits(10) else fail Flaw.bad_id(kind, field.utf8_lossy())
  Id.of(number) else fail Flaw.bad_id(kind, field.utf8_lossy())
}

fn read_name(field: [u8]) -> Text {
  claim if succeeds { result.bytes == field }

  name = field.utf8() else fail Flaw.bad_name(field.utf8_lossy())
  if not is_safe_word(name) { fail Flaw.bad_name(name) }
  name
}

// Any name, even a member's, has to be one word in merge.txt and in a list of members, and safe to
// show in a command.
fn is_safe_word(name: Str) -> Bool {
  if name.is_empty() or name.chars.any(c => c is ' ' | ',' or c.is_unsafe_to_print()) {
    return false
  }

  // find reads these as its own syntax, however they're quoted.
  name != ";" and not name.contains("\{}")
}

// An account's own name also begins its line. So it can't have a colon, or a first character with
// which the line would be read as something else.
pub fn is_safe_first_field(name: Str) -> Bool {
  is_safe_word(name)
    and not name.has(':')
    and not ["#", "+", "-", "\u{feff}"].any(mark => name.starts_with(mark))
}

// Writes each entry's name, ID, and primary GID or members among the other fields of its line.
pub fn write(kind: Kind, entries: [Entry]) -> List<u8> {
  var contents = List<u8>()
  for entry in entries {
    fields = entry.original.split(':').list()
    contents.extend("{entry.name}:")
    contents.extend(fields[1])
    contents.extend(":{entry.id}:")
    match kind {
      :user => contents.extend("{entry.primary_gid else panic("a user has a primary GID")}")
      :group => contents.extend(entry.members.join(","))
    }

    for field in fields[4..] {
      contents.push(':')
      contents.extend(field)
    }

    contents.push('\n')
  }

  contents
}
