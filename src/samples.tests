// Builds small merges for other modules' tests.
import ./account_file { Entry }
import ./ids { Id }
import ./merge { Machine, Machines, Merge }
import ./merge_file

// The servers are a and b. Each list, such as "ann=1000 bob=1001", gives both a server's users and
// its groups. The instructions start on line 2.
pub fn merge_of(on_a: Str, on_b: Str, instructions: Str) -> Merge {
  Merge {
    machines: Machines { first: machine("a", on_a), second: machine("b", on_b) },
    instructions: merge_file.parse("servers a b\n{instructions}").instructions,
  }
}

fn machine(name: Str, accounts: Str) -> Machine {
  entries = accounts.words().map(word => {
    (account, digits) = word.cut('=')
    Entry { line: 1, name: account, id: Id(digits?.to_int() else panic("write NAME=ID")) }
  })

  Machine { name, users: entries, groups: entries }
}
