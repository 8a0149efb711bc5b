// renumber [--combined FILE] FOLDER
//
// Prints a plan for giving two servers one set of user and group IDs, or one of the merged server's
// files. It changes nothing itself.
import cli
import glue
import io
import printf
import ./account_file
import ./combined
import ./ids { Kind, Refusal }
import ./merge
import ./plan
import ./proofs/membership
import ./proofs/rename_steps
import ./report

// Plans a safe order for changing user and group IDs when two servers are merged. FOLDER has
// merge.txt, and a folder for each server with copies of its passwd and group files.
data Options {
  folder: cli.File,
  combined: CombinedFile?,  // print this file for the merged server, in place of the plan
}

table CombinedFile | kind: Kind {
  passwd           | :user
  group            | :group
}

Options is cli.Cli { folder as "FOLDER", combined as "--combined" }

// The only plan that's printed is one for all that was loaded from the folder.
claim before report.render(made) {
  any merge.load returned loaded { made.is_for(loaded) }
}

claim before io.write_stdout(printed) {
  (any report.render returned text { text.bytes == printed })
    or any account_file.write returned contents { contents == printed }
}

claim never uses Stdout except [io.write_stdout, cli.read, cli.report]

// With that plan, everyone ends up in the groups they started in, and in no others.
claim before report.render(made) { membership.is_kept(made) }
claim before report.render(made) { membership.combining_lets_nobody_in(made) }

// Its renames never give two accounts one name, or change whom a list names.
claim before report.render(made) {
  any merge.load returned loaded { rename_steps.is_safe(loaded, made.renames) }
}

// No account ends on a reserved number or borrows one, in the plan or behind a combined file.
claim before report.render(made) {
  any merge.load returned loaded { made.keeps_reserved_clear(loaded) }
}

claim before combined.files(made) {
  any merge.load returned loaded { made.keeps_reserved_clear(loaded) }
}

// A file is only printed from a merged server in which nobody loses a group or gains one.
claim before combined.files(made) {
  any merge.load returned loaded {
    made.is_for(loaded) and rename_steps.is_safe(loaded, made.renames)
  }
}

claim before combined.files(made) { membership.is_kept(made) }

claim before account_file.write(kind, entries) {
  any combined.files(made) returned merged {
    combined.harms_nobody(merged, made) and entries == merged.entries(kind)
  }
}

fn output_for(folder: Path, wanted: CombinedFile?) -> List<u8> {
  made = plan.for_merge(merge.load(folder))
  proof membership.everyone_keeps_their_groups(made)
  proof membership.nobody_is_let_in(made)
  if wanted is some(file) {
    return account_file.write(file.kind, combined.files(made).entries(file.kind))
  }

  report.render(made).into_bytes()
}

fn refuse(refusal: Refusal) -> u8 {
  for reason in refusal.reasons { io.print_error(printf.replace_control_chars(reason)) }
  io.print_error("renumber: no plan, because of {refusal.reasons.size.with_noun("problem")}")
  1
}

fn main() -> u8 {
  options = cli.read<Options>("renumber") catch e { return cli.report(e) }
  output = output_for(options.folder.path(), options.combined) catch e {
    return match e {
      Refusal(refusal) => refuse(refusal)
      io.Error(error) => io.report(2, "renumber: {error}")
      glue.LibraryError(error) => io.report(2, "renumber: glibc failed: {error.message}")
    }
  }

  io.write_stdout(output) catch e {
    what = if options.combined is none { "plan" } else { "file" }
    return io.report(3, "renumber: the {what} is incomplete: {e}")
  }

  0
}
