// Plans the users, or the groups, of both servers.
import ./ids { Account, Server }
import ./numbering
import ./ordering
import ./safety { SafePlan }

// The accounts have to be free of conflicts.
pub fn make(accounts: [Account]) -> SafePlan {
  claim result.accounts == accounts

  chosen = numbering.choose(accounts)
  steps = Server.all.flat_map(server => {
    ordering.steps_on(server, accounts, chosen.final_ids, chosen.spare)
  })

  SafePlan.checked(accounts, steps, chosen.final_ids)
    else panic("the plan failed its own safety check, so it isn't shown")
}
