// Makes up renames, models which of them can't be made, and checks that just those are refused.
import random
import server/scenarios { run_command, write_file }
import ./made_up { few_names }
import ./world { World, noun }

// A new name for the row at this position.
pub data Wish { at: Size, to: Text }

pub fn made_up_wishes(world: World, edit rng: random.Rng) -> List<Wish> {
  names = few_names + ["gus", "hal", "ida", "jo", "kit", "+x"]
  List.filled_by(rng.below(8), _ => Wish {
    at: rng.below(world.rows.size),
    to: names[rng.below(names.size)],
  })
}

// The account is renamed twice, or the new name isn't usable, isn't free on its own server or is
// one that a stranger ends with on the other. No made-up list has a space, so that reason is left
// out.
fn World.is_refused(self, wish: Wish, wishes: [Wish]) -> Bool {
  row = @rows[wish.at]
  if wishes.count(other => other.at == wish.at) > 1 or wish.to == "+x" { return true }
  for at, other in @rows {
    final = wishes.last_where(each_wish => each_wish.at == at)?.to else other.name
    if other.is_beside(row) {
      gets_it = at != wish.at and wishes.has(Wish { at, to: wish.to })
      if other.name == wish.to or gets_it { return true }
    } else if other.server == row.server {
      if other.members.has(wish.to) { return true }
    } else if other.is_group == row.is_group and other.who != row.who and final == wish.to {
      return true
    }
  }

  false
}

fn World.rename_line(self, wish: Wish) -> Text {
  row = @rows[wish.at]
  "rename {noun(row.is_group)} {row.server}:{row.name} {wish.to}\n"
}

// Drops each wish that's rightly refused, until the rest can be granted. Returns how many went.
pub fn settle_wishes(world: World, edit wishes: List<Wish>) -> Int {
  var settled = 0
  world.write_files()
  loop {
    refused = wishes.filter(wish => world.is_refused(wish, wishes))
    if refused.is_empty() { return settled }
    write_file(
      "in/merge.txt",
      world.merge_text + wishes.map(wish => world.rename_line(wish)).join(""),
    )
    result = run_command("in")
    expect result.exit_code == 1 and result.stdout == ""
    expect result.stderr.lines().filter_map(line => copy (try line.split_text(": ").get(1)))
      == refused.sorted_by(wish => world.rows[wish.at].is_group).map(wish => {
        "can't rename {world.rows[wish.at].server}:{world.rows[wish.at].name} to {wish.to}"
      }) + ["no plan, because of {refused.size.with_noun("problem")}"]

    wishes.retain(wish => not refused.has(wish))
    settled += refused.size
  }
}

pub fn grant(edit world: World, wish: Wish) {
  world.merge_text.add(world.rename_line(wish))
  world.old_names[wish.at] = world.rows[wish.at].name
  world.rename(wish.at, wish.to)
}

// Gives a new name to each account on b that has a stranger's on a.
pub fn rename_namesakes(edit world: World) {
  for at in world.namesakes() { grant(edit world, Wish { at, to: "new{at}" }) }
}
