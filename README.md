# renumber

Plans a safe order for changing user and group IDs when two servers are merged. It chooses final
numbers that move as few accounts as it can, and prints the commands for each server, borrowing a
spare ID wherever the moves form a cycle. It only reads copies, and changes nothing itself.

    stet build         # needs a C compiler and glibc, and writes tmp/main and tmp/main.foreign
    tmp/main sample    # prints sample/plan.txt

Part of that plan:

    Steps on borealis
      1. Move user bob from 1000 to 1004, a spare, until step 3
           usermod -u 1004 bob
           find ${DISKS:?} -xdev -uid 1000 -exec chown -h bob {} +
      2. Move user asmith from 1001 to 1000

It exits with 0 for a plan, 1 if it lists problems and gives no plan, 2 if the command line is wrong
or a file can't be read, and 3 if the plan couldn't be written.

## The folder
Put each server's `passwd` and `group` in a folder with its name, as in [sample/](sample), and write
`merge.txt` beside those. It begins with `servers`, and `#` starts a comment.

| A line of merge.txt | Means |
|-|-|
| `servers atlas borealis` | These are the two folders. The first server keeps its numbers where that costs no extra move. |
| `same user atlas:alice borealis:asmith` | These accounts are one person. |
| `common users root nobody bob` | Each of these names is the same person on both servers. |
| `pin user borealis:postgres atlas:34` | These accounts, given by name or by ID, can't move. |

Write `group` or `groups` to say the same of groups. Accounts are different unless merge.txt says
otherwise, even if they have the same name. IDs 0 and 65534 are always pinned.

## What's proved, and what isn't
**Checked on every run, by a check that's proved** (src/safety.stet). A plan is rehearsed before
it's printed, and can only pass if:
- two different people on a server never share an ID, after any number of steps, and nor do two groups
- no step pools two IDs, or parts accounts that shared one
- a pinned account never moves, even for a while
- each person and group ends with one number on both servers, which nobody else has

**Proved** (src/account_file.stet). Whatever the C code returns, each line of a passwd or group file
is blank, a comment, listed as bad, or read as an entry with the name and ID that are written on it.

**Only tested:**
- that good lines are accepted and bad ones stop the run
- that merge.txt's people and pins are the ones that get checked
- that conflicts are explained, and that there's always a plan if there are none
- that no other plan changes fewer IDs, against a search of every choice on small servers
- that the printed commands do what the steps say, and leave everyone with their groups and files.
  They're followed one at a time on a model, and the sample's with the real usermod and groupmod.
  The `find` commands are only run on the model.
- the C code, which calls `fgetpwent_r` and `fgetgrent_r` in a sandbox

100,000 users and as many groups on each server take about a second, and 200 MB.
