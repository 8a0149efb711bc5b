// Makes up servers, runs the program on their files, and follows the printed commands one at a time
// on the model in model/. The rest of the plan's text has to say what those commands do, and the
// combined files have to fit the result.
import random
import server/scenarios { run_command }
import ./main
import ./model/combined_files { check_combined_files }
import ./model/following { follow }
import ./model/made_up { made_up_world, number_pools, reserve_some, tangled_world }
import ./model/member_lists { settle_lists }
import ./model/renaming { grant, made_up_wishes, rename_namesakes, settle_wishes }
import ./model/world { World }

// Counts what the made-up servers led to, so that a test can tell that it tried enough of each.
data Tally { refusals: Int = 0, settled_names: Int = 0, plans_with_spares: Int = 0 }

// Returns the servers as the plan leaves them, or none if their pins rightly conflict.
fn Tally.walk_through(edit self, take made_up: World) -> World? {
  var world = made_up
  world.write_files()
  if world.has_conflicting_pins() {
    result = run_command("in")
    expect result.exit_code == 1
      and result.stdout == ""
      and result.stderr.starts_with("conflicting pins: ")
    @refusals += 1
    return none
  }

  @settled_names += settle_lists(edit world)
  result = run_command("in")
  expect result.exit_code == 0
  if result.stdout.contains("a spare") { @plans_with_spares += 1 }
  follow(world, result.stdout)
}

test "every rule holds after every printed command, and the plan says what they do" with scenarios {
  pool = each(number_pools)
  var tally = Tally {}
  scenarios.run(main.main, autostart: false, () => {
    for seed in 0..200 { _ = tally.walk_through(made_up_world(u64(seed), pool)) }
  })

  expect tally.refusals >= 10 and tally.plans_with_spares >= 10
}

test "the rules hold however the two servers' names are tangled" with scenarios {
  var tally = Tally {}
  scenarios.run(main.main, autostart: false, () => {
    for seed in 0..300 { _ = tally.walk_through(tangled_world(u64(seed))) }
  })

  expect tally.settled_names >= 100
}

test "no command puts an account on a reserved number, and none is left on one" with scenarios {
  pool = each(number_pools)
  var tally = Tally {}, stuck = 0, cleared = 0
  scenarios.run(main.main, autostart: false, () => {
    for seed in 0..120 {
      var world = made_up_world(u64(seed), pool), rng = random.new(u64(seed + 1000))
      if world.has_conflicting_pins() { continue }
      reserve_some(edit world, edit rng, pool)
      rename_namesakes(edit world)
      in_the_way = world.rows.filter(row => world.is_reserved(row.is_group, row.id))
      pinned = in_the_way.count(row => row.is_pinned)
      if pinned > 0 {
        world.write_files()
        result = run_command("in")
        expect result.exit_code == 1 and result.stdout == ""
        expect result.stderr.count(", but that number is reserved. ") == pinned
        stuck += 1
        continue
      }

      end = tally.walk_through(world) else panic("there's no conflict")
      expect check_combined_files(end)
      if not in_the_way.is_empty() { cleared += 1 }
    }
  })

  expect stuck >= 10 and cleared >= 10 and tally.plans_with_spares >= 10
}

test "just the renames that clash or have a bad name are refused, and the rest can be followed"
    with scenarios {
  var tally = Tally {}, refused = 0, granted = 0
  scenarios.run(main.main, autostart: false, () => {
    for seed in 0..300 {
      var world = tangled_world(u64(seed)), rng = random.new(u64(seed + 1000))
      if world.has_conflicting_pins() { continue }
      var wishes = made_up_wishes(world, edit rng)
      refused += settle_wishes(world, edit wishes)
      granted += wishes.size
      for wish in wishes { grant(edit world, wish) }
      _ = tally.walk_through(world)
    }
  })

  expect refused >= 100 and granted >= 100
}

test "the combined files are those of the servers that the plan leaves" with scenarios {
  is_tangled = each(true, false)
  var tally = Tally {}, combined = 0, refused = 0
  scenarios.run(main.main, autostart: false, () => {
    for seed in 0..300 {
      var world = if is_tangled {
        tangled_world(u64(seed))
      } else {
        made_up_world(u64(seed), number_pools[0])
      }

      if world.has_conflicting_pins() { continue }
      var rng = random.new(u64(seed + 1000))
      var wishes = made_up_wishes(world, edit rng)
      _ = settle_wishes(world, edit wishes)
      for wish in wishes { grant(edit world, wish) }
      if seed % 2 > 0 { rename_namesakes(edit world) }

      end = tally.walk_through(world) else panic("there's no conflict")
      if check_combined_files(end) { combined += 1 } else { refused += 1 }
    }
  })

  expect combined >= 100 and refused >= 10
}
