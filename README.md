# renumber

Plans a safe order for changing user and group IDs when two servers are merged. It chooses final
numbers that move as few accounts as it can, and prints the commands for each server, borrowing a
spare ID wherever the moves form a cycle. It also prints the merged server's passwd and group. It only
reads copies, and changes nothing itself.

    stet build         # needs a C compiler and glibc, and writes tmp/main and tmp/main.foreign
    tmp/main sample    # prints sample/plan.txt
    tmp/main --combined passwd sample
    tmp/main --combined group sample

Part of that plan:

    Steps on borealis
      1. Move user bob from 1000 to 1004, a spare, until step 3
           usermod -u 1004 bob
           find ${DISKS:?} -xdev -uid 1000 -exec chown -h bob {} +
      2. Move user asmith from 1001 to 1000

It exits with 0 for a plan or a combined file, 1 if it lists problems and gives neither, 2 if the
command line is wrong or a file can't be read, and 3 if the output couldn't be written.

## The folder
Put each server's `passwd` and `group` in a folder with its name, as in [sample/](sample), and write
`merge.txt` beside those. It begins with `servers`, and a word that begins with `#` starts a comment.

| A line of merge.txt | Means |
|-|-|
| `servers atlas borealis` | These are the two folders. The first server keeps its numbers where that costs no extra move. |
| `same user atlas:alice borealis:asmith` | These accounts are one person. |
| `common users root nobody bob` | Each of these names is the same person on both servers. |
| `pin user borealis:postgres atlas:34` | These accounts, given by name or by ID, can't move. |
| `rename user borealis:ann annb` | This account gets a new name, before anything moves. Other lines still go by the old one. |
| `reserve users 5000-5999 7001` | These numbers are kept clear on both servers. A range includes its ends. Lines add up, and may overlap. |

Write `group` or `groups` to say the same of groups. Only `pin` finds accounts by ID. They're different
unless merge.txt says otherwise, even if they have the same name. IDs 0 and 65534 are always pinned.

A commented-out group that has members, such as `#interns:x:1001:eve`, is refused, since glibc still gives
eve that GID. Delete the line on the server itself, and copy the file again. Other comments may stay.

An account's line is refused if it has a tab or another control character, a byte from 1 to 31 or 127, since
groupmod would fail halfway. Mend it on the server itself, and copy the file again. Comments and blank lines
may have tabs. Both kinds of line stop the plan and the combined files, even if nothing has to move.

Members are listed by name, so a list on one server could let in a user of the other once the files
are combined. If that person isn't in the group already, there's no plan until you've settled it.
If a person's primary groups differ, the plan warns you, since a combined passwd can keep only one.

A new name has to be free on its own server, in the member lists too for a user. It can't be one that a
different person or group ends with on the other. A user can't be renamed while a list on their server
has a space before their name, as in `bob, ann`, since `usermod -l` would miss it.

An account on a reserved number is moved off it, and new numbers and spares pass over those. If that
account is pinned, as 0 and 65534 always are, there's no plan until you remove the pin or leave its number
out. Nor is there if the plan needs a new number or a spare and none is left: `no free UID` or `no free GID`.

## The combined files
`--combined passwd` and `--combined group` print that file for the merged server, with the names and
numbers that the plan ends at. Make them from the same folder as the plan, and not from new copies.

The first server's accounts come first. A name that's on both servers gets the first server's line,
and a group's line lists the members from both. If a dropped passwd line had another primary group,
that group lists the user instead. Both refuse whatever the plan does, and any name that two different
users or groups end with, until you add a `common` line or a `rename` line for it. Either line changes the
plan, so make a new one and follow it first. If you've taken any steps, start from new copies.

## Limits
- The commands are only safe while nothing else moves files. A folder that's moved during a `find` can
  leave its files to someone else, and one that's replaced by a link can give away any file, even root's.
  So until you're done, stop the processes of every user but root, even those who don't move, and any job
  or other machine that moves files on those disks. The plan says so, but can't check it.
- The commands don't check where they start from. A swap that's run twice, or on the other server, trades two
  people's files. A new plan in the middle of a step can give files away.
- An empty copy, or one that was cut short, can pass. Check that yours are whole.
- ACLs aren't changed, so an old entry lets in whoever holds its number next.
- usermod changes the owner of a home folder even if it's outside `DISKS`, which matters if other machines
  mount it. A rename leaves /etc/subuid under the old name.
- A person can end among the services' numbers, or a service among people's.
- `no free UID` or `no free GID` can come while gaps below the highest number are unused.
- Shadow files aren't combined.
- A dropped passwd line's home and shell are lost. So is its password field, so a locked login can open.
- Two people may be left with one home folder.
- A new name only has to suit the files. usermod and groupmod may refuse some, such as very long ones.
- It doesn't ask LDAP, so reserve its numbers in merge.txt, or they may be kept or picked. Names aren't
  checked against LDAP's.

## What's proved, and what isn't
**Proved,** for any files and whatever the C code returns. src/main.stet ties the rules about a plan, or
the combined files, to what's handed to the printing code.

| Rule | Where |
|-|-|
| No line vanishes. There's only a plan if each line of the four files is blank, a comment, or an account with the name, the ID, and the primary GID or the members that are written on it. There are no other accounts. | account_file, merge |
| If there's a plan, no comment in a group file has both a GID and a member. That glibc gives a group for no other comment is only tested, against its parser. | account_file, merge |
| If there's a plan, no account's line has a byte from 1 to 31, or 127. | account_file, merge |
| The plan covers all those accounts, under the names that merge.txt gives them. It pins just those whose name or ID is in a pin, with 0 and 65534. Two accounts are one person just if `same` or `common` lines join them, directly or through others. | merge_file, roster, owners, plan |
| The check of renames passes exactly if no account is renamed twice, no two on a server get one name, and each rename has a usable name and keeps the rules under "The folder". Which names are usable, and which follow a space, is only tested. | renames, plan |
| After any number of renames, no two users on a server share a name, nor do two groups, and each member list names the users that it did. They end at the names that the rest of the plan has, and the rules below are about the files with those names. | renaming |
| Two different people on a server never share an ID, after any number of steps, and nor do two groups. No step pools two IDs, or parts accounts that shared one. | safety |
| A pinned account never moves, even for a while. | safety |
| No account ends on a number that a `reserve` line gives for its kind, and no step moves one there, even as a spare. | merge_file, reserved, unused, numbering, ordering, plan |
| Each person and group ends with one number on both servers, which nobody else has. | safety |
| After any number of steps, each user is in just the groups they started in, as a primary or a listed member. They only end with the GID of a group on the other server if merge.txt makes it the same as one of theirs. | membership |
| Once the files are combined, no name in either server's member lists gives anyone a GID that they wouldn't get by logging in to one of the servers. The check of member lists only objects if a name would let someone from the other server into a group that they aren't in. | intruders, plan, membership |
| The search for people whose primary groups differ between the servers finds each of them once, and nobody else. Printing their warnings is only tested. | primary_groups |
| The check for conflicts objects exactly if a pinned account has a reserved number, or no plan could keep the three rules above on shared IDs, pins and one final number each. | conflicts, numbering, ordering, plan |
| Once the five files have been read with no bad line or missing primary group, planning only refuses if merge.txt names an account that doesn't exist, there's a conflict, a rename isn't allowed, a listed name would let someone in, or the folder is short of numbers. | plan |
| A folder only counts as short if it has no more free UIDs than people, or no more free GIDs than groups. Accounts that merge.txt makes the same count once. A free number is from 1000 up, outside 60000 to 65535, not reserved, on neither server, and above all that are in use below 60000. | owners, roster, unused, numbering, plan |
| The combined files have every account under its final name and number, no name twice, and no other account. If there's a plan, they're refused exactly if two different users or groups end with one name. | combined |
| In the combined files, every login keeps each GID that its own server gives it at the end of the plan, and gets none that its person doesn't have on one of the servers. | combined |

**Where the proofs stop:**
- At a list of whole steps. They say nothing of the plan's text, or of stopping between one step's
  commands. They take it that a group's primary members follow it, as they do with groupmod, and that
  a user's new name replaces the old in their server's lists, as it does with usermod.
- At the combined files' accounts, and not their text. They don't cover files that you join by hand.
- At whether there's a reason to refuse. They don't say which one is printed, or that a folder which counts
  as short gets a plan if the numbers that are left would do.
- At runs that finish. They don't rule out a crash or an endless search, which would print no plan.
- At the bytes that were read. That the five paths are the right ones is only tested.

**Checked on every run:** a plan is still rehearsed before it's printed, and what glibc reads is
compared with each account's line.

**Only tested:**
- that good lines and harmless comments are accepted, and the wording of problems and warnings
- that `no free UID` or `no free GID` only comes if the plan really needed one more
- that every name that would let someone in is reported, once for each line and in order
- that each person whose primary groups differ gets a warning, which accounts and groups it names, and
  the order of those warnings
- that every pin on a reserved number is reported, and the order of the rounds
- that every rename that can't be made is reported, and the order of the renames' steps
- the combined files' text: which file is printed, the order of lines and members, which line is kept,
  which of a login's groups is its primary one, and that other fields are kept byte for byte. Made-up
  servers' files are compared with a model's.
- that no other plan changes fewer IDs, against a search of every choice on small servers
- which new numbers and spares are picked, and that a very wide account doesn't swell the tables
- the plan's text. The commands for made-up servers, with IDs at each edge, are followed one at a
  time on a model. The rules have to hold after each, and the summary, the tables and the headings
  have to say what the commands did.
- the sample's commands, with the real usermod, groupmod, find, chown and chgrp, on copies and on
  real files, and the same for names with each punctuation mark, for each byte in the other fields, and
  for a few renames. Those scripts need root or fakeroot, and are skipped without.
- the C code, which calls `fgetpwent_r` and `fgetgrent_r` in a sandbox

100,000 users and as many groups on each server take about a second and 250 MB, for the plan or either
file. Renaming every one of them takes up to twice as long, and 370 MB. Moving them all off reserved
numbers, with 400,000 ranges, takes 300 MB and little more time. A range's width makes no difference.
