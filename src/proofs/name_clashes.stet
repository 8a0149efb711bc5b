// Shows that a rename clashes with the names in use just if there's a reason to refuse it.
part of rename_check

// Two of this server's renames have the name.
spec fn is_repeated(
  name: Text,
  server: Server,
  asked: [Rename],
  name_in: fn(Rename) -> Text,
) -> Bool {
  any later in 0..asked.size {
    any earlier in 0..later {
      asked[earlier].server == server
        and asked[later].server == server
        and name_in(asked[earlier]) == name
        and name_in(asked[later]) == name
    }
  }
}

spec fn are_owners(owners: Map<Text, Size>, server: Server, accounts: [Account]) -> Bool {
  (every name: Text { owners.has(name) == has_account(accounts, server, name) })
    and every account in accounts {
      if account.server == server { owners.get(account.name) == account.owner }
    }
}

spec fn are_final_holders(
  holders: Map<Text, Holder>,
  server: Server,
  asked: [Rename],
  accounts: [Account],
) -> Bool {
  every name: Text {
    every owner: Size {
      (holders.get(name) is some(holder) and holder != :owner(owner)) == any account in accounts {
        account.server == server
          and new_name(server, account.name, asked) == name
          and account.owner != owner
      }
    }
  }
}

spec fn NamesInUse.describes(
  self,
  server: Server,
  asked: [Rename],
  accounts: [Account],
  machines: Machines,
  kind: Kind,
) -> Bool {
  machine = machines.of(server)
  (every name: Text {
    @renamed_twice.has(name) == is_repeated(name, server, asked, rename => rename.from)
      and @given_twice.has(name) == is_repeated(name, server, asked, rename => rename.to)
      and @members.has(name) == (kind is :user and lists_name(machine, name))
      and @spaced_lines.has(name) == (kind is :user and lists_after_space(machine, name))
  })
    and are_owners(@owners, server, accounts)
    and are_final_holders(@final_holders, server, asked, accounts)
}

spec fn is_clear(rename: Rename, names: [NamesInUse; 2]) -> Bool {
  opaque

  here = names[Int(rename.server)]
  there = names[Int(rename.server.other())]
  is_safe_first_field(rename.to)
    and not here.renamed_twice.has(rename.from)
    and not here.given_twice.has(rename.to)
    and not here.owners.has(rename.to)
    and not here.members.has(rename.to)
    and not here.spaced_lines.has(rename.from)
    and not (here.owners.get(rename.from) is some(owner)
      and there.final_holders.get(rename.to) is some(holder)
      and holder != :owner(owner))
}

proof fn clashes_are_the_reasons(
  names: [NamesInUse; 2],
  asked: [Rename],
  accounts: [Account],
  machines: Machines,
  kind: Kind,
) {
  require names[0].describes(:first, asked, accounts, machines, kind)
  require names[1].describes(:second, asked, accounts, machines, kind)
  claim are_allowed(asked, accounts, machines, kind)
    == every rename in asked { is_clear(rename, names) }
}
