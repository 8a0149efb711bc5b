# renumber

When two Linux servers become one, the same user number can mean a different person on each, and so can a
group number. `renumber` plans how to give both servers one set of numbers. It moves as few accounts as it
can, and prints the commands for each server in a safe order, borrowing a spare number wherever accounts have
to trade places. It also prints the merged server's `passwd` and `group`. It only reads copies of your files,
and changes nothing itself.

## From two servers to one
You can run this example as it's shown, from the top of this project.

**1. Build the program.** That needs Stet, a C compiler and glibc. It writes tmp/main and tmp/main.foreign,
which have to stay together.

```sh
stet build
```

**2. Copy the files.** Make a folder, and in it one for each server, with copies of that server's /etc/passwd
and /etc/group. Here they come from two made-up servers, atlas and borealis.

```sh
mkdir -p tmp/merge/atlas tmp/merge/borealis
cp sample/atlas/passwd sample/atlas/group tmp/merge/atlas
cp sample/borealis/passwd sample/borealis/group tmp/merge/borealis
```

**3. Write merge.txt** beside those folders. It says which accounts are the same, and which can't move.

```sh
cat > tmp/merge/merge.txt <<'END'
servers atlas borealis

# These have the same name on both servers.
common users root nobody postgres bob
common groups root sudo postgres bob developers

# These have a different name on each.
same user atlas:alice borealis:asmith
same group atlas:alice borealis:asmith
same group atlas:nogroup borealis:nobody

# These can't move.
pin users borealis:postgres atlas:backup
pin group borealis:postgres
END
```

**4. Make the plan.** If something is wrong with the folder, you get a list of problems to mend instead.

```sh
tmp/main tmp/merge
```

That prints [sample/plan.txt](sample/plan.txt), which has everyone's final number, advice on following the
plan, and each server's steps. Bob and Alice have to trade numbers on borealis, so Bob borrows a spare:

```text
Steps on borealis
  1. Move user bob from 1000 to 1004, a spare, until step 3
       usermod -u 1004 bob
       find ${DISKS:?} -xdev -uid 1000 -exec chown -h bob {} +
  2. Move user asmith from 1001 to 1000
       usermod -u 1000 asmith
       find ${DISKS:?} -xdev -uid 1001 -exec chown -h asmith {} +
  3. Move user bob from 1004 to 1001
```

**5. Make the combined files,** from the same folder as the plan, and not from new copies. Do it before you
take any steps, since a refusal here can change the plan.

```sh
tmp/main --combined passwd tmp/merge > tmp/merge/passwd
tmp/main --combined group tmp/merge > tmp/merge/group
tail -n 3 tmp/merge/passwd
```

```text
carmen:x:1002:1501:Carmen Ruiz:/home/carmen:/bin/bash
asmith:x:1000:1000:Alice Smith:/home/asmith:/bin/bash
dmitri:x:1003:1500:Dmitri Volkov:/home/dmitri:/bin/bash
```

**6. Follow the plan** on the real servers, as root, once you've read its advice and the [limits](#limits)
below. When both servers are done, the combined files have the names and numbers that they've ended at.

The program exits with 0 for a plan or a combined file, 1 if it lists problems and gives neither, 2 if the
command line is wrong or a file can't be read, and 3 if the output couldn't be written.

## Writing merge.txt
It begins with `servers`, and a word that begins with `#` starts a comment.

| A line of merge.txt | Means |
|-|-|
| `servers atlas borealis` | These are the two folders. The first server keeps its numbers where that costs no extra move. |
| `same user atlas:alice borealis:asmith` | These accounts are one person. |
| `common users root nobody bob` | Each of these names is the same person on both servers. |
| `pin user borealis:postgres atlas:34` | These accounts, given by name or by ID, can't move. |
| `rename user borealis:ann annb` | This account gets a new name, before anything moves. Other lines still go by the old one. |
| `reserve users 5000-5999 7001` | These numbers are kept clear on both servers. A range includes its ends. Lines add up, and may overlap. |

Write `group` or `groups` to say the same of groups. Only `pin` finds accounts by ID. Two accounts belong to
different people unless merge.txt says otherwise, even if they have the same name. IDs 0 and 65534 are always
pinned.

## When there's no plan
The program says what's wrong. These are the refusals that may surprise you.

- **A commented-out group has members,** as in `#interns:x:1001:eve`. glibc still gives eve that GID, so delete
  the line on the server itself, and copy the file again. Other comments may stay.
- **An account's line has a tab** or another control character, which is a byte from 1 to 31, or 127. groupmod
  would fail halfway, so mend the line on the server itself, and copy the file again. Comments and blank lines
  may have tabs. Both this and a commented-out group are refused even if nothing has to move.
- **A member list would let someone in.** Members are listed by name, so a list on one server could let in a
  user of the other once the files are combined. That's refused unless the person is in the group already.
- **A rename can't be made.** A new name has to be free on its own server, in the member lists too for a user.
  It can't be one that a different person or group ends with on the other. A user can't be renamed while a
  list on their server has a space before their name, as in `bob, ann`, since `usermod -l` would miss it.
- **A pinned account has a reserved number.** Any other account is moved off one, and new numbers and spares
  pass over them. Remove the pin, or leave its number out of the `reserve` lines.
- **There's `no free UID` or `no free GID`.** The plan needs a new number or a spare, and none is left.

## The combined files
The first server's accounts come first. A name that's on both servers gets the first server's line, and a
group's line lists the members from both. A passwd line has only one primary group, so the plan warns you if a
person's primary groups differ. If a dropped line had another one, that group lists the user instead.

Both files are refused whenever the plan is. They're also refused if two different users or groups end with
one name, until you add a `common` line or a `rename` line for it. Either line changes the plan, so make a new
one and follow it first. If you've taken any steps, start from new copies.

## Limits
- The commands are only safe while nothing else moves files. A folder that's moved during a `find` can
  leave its files to someone else, and one that's replaced by a link can give away any file, even root's.
  So until you're done, stop the processes of every user but root, even those who don't move, and any job
  or other machine that moves files on those disks. The plan says so, but can't check it.
- The commands don't check where they start from. A swap that's run twice, or on the other server, trades two
  people's files. A new plan in the middle of a step can give files away.
- An empty copy, or one that was cut short, can pass. Check that yours are whole.
- ACLs aren't changed, so an old entry lets in whoever holds its number next.
- usermod changes the owner of a home folder even if it's outside `DISKS`, which matters if other machines
  mount it. A rename leaves /etc/subuid under the old name.
- A person can end among the services' numbers, or a service among people's.
- `no free UID` or `no free GID` can come while gaps below the highest number are unused.
- Shadow files aren't combined.
- A dropped passwd line's home and shell are lost. So is its password field, so a locked login can open.
- Two people may be left with one home folder.
- A new name only has to suit the files. usermod and groupmod may refuse some, such as very long ones.
- It doesn't ask LDAP, so reserve its numbers in merge.txt, or they may be kept or picked. Names aren't
  checked against LDAP's.

100,000 users and as many groups on each server take about a second and 250 MB, for the plan or either
file. Renaming every one of them takes up to twice as long, and 370 MB. Moving them all off reserved
numbers, with 400,000 ranges, takes 300 MB and little more time. A range's width makes no difference.

## What's proved, and what's only tested
### What you can rely on
If you get a plan, these promises are proved, for any files and whatever the C code returns.

- **Two people never share a number.** After any number of steps, two different people on a server have
  different IDs, and so do two groups. No step pools two IDs, or parts accounts that shared one.
- **A pinned account never moves,** even for a while.
- **Everyone stays in their groups.** After any number of steps, each user is in just the groups they started
  in. They only end with the GID of a group on the other server if merge.txt makes it the same as one of theirs.
- **The servers end up agreeing.** Each person and group ends with one number on both, which nobody else has.
- **No line vanishes.** Each line of the four files is blank, a comment, or an account that's planned with the
  name, numbers and members that are written on it. There are no other accounts. No account's line has a control
  character, and no comment in a group file has both a GID and a member.
- **The plan does what merge.txt says.** Just the accounts that it pins are pinned, with 0 and 65534. Two
  accounts are one person just if its lines join them, directly or through others. Just the accounts that it
  renames get new names. No account ends on a reserved number, or borrows one.
- **Renames mix nobody up.** After any number of them, no two users on a server share a name, nor do two
  groups, and each member list names the users that it did.
- **Combining the files harms nobody.** No name in a member list lets anyone into a group that they weren't in.
  The combined files have every account under its final name and number, no name twice, and no other account.
  Every login keeps the groups that its own server gives it, and gets none that its person has on neither.

### When it refuses or warns
These are proved too.

- Once the five files have been read with no bad line or missing primary group, planning only refuses for five
  reasons: merge.txt names an account that doesn't exist, there's a conflict, a rename isn't allowed, a listed
  name would let someone in, or the folder is short of numbers.
- There's a conflict exactly if a pinned account has a reserved number, or no plan could keep the promises on
  shared numbers, pins and one final number each.
- The renames pass exactly if no account is renamed twice, no two on a server get one name, and each new name
  is usable and keeps the rules under "When there's no plan".
- A folder is only short if it has no more free UIDs than people, or no more free GIDs than groups. A free
  number is from 1000 up, outside 60000 to 65535, not reserved, on neither server, and above all that are in
  use below 60000.
- If there's a plan, the combined files are refused exactly if two different users or groups end with one name.
- The search for people whose primary groups differ finds each of them once, and nobody else.

### Where the proofs stop
- They're about a list of whole steps. They say nothing of the plan's text, or of stopping between one step's
  commands. They take it that a group's primary members follow it, as they do with groupmod, and that a user's
  new name replaces the old in their server's lists, as it does with usermod.
- They're about the combined files' accounts, and not their text. They don't cover files that you join by hand.
- They say whether there's a reason to refuse, but not which one is printed. Nor do they say that a folder which
  counts as short gets a plan if the numbers that are left would do.
- They're about runs that finish. They don't rule out a crash or an endless search, which would print no plan.
- They start from the bytes that were read. That the five paths are the right ones is only tested.

Two things are also checked on every run. The plan is rehearsed before it's printed, and what glibc reads is
compared with each account's line.

### What's only tested
- **The plan's text.** The commands for made-up servers are followed one at a time on a model. The promises
  have to hold after each, and the summary, the tables and the headings have to say what the commands did.
  Other tests cover the order of the renames, and that a very wide account doesn't swell the tables.
- **The real tools.** Scripts follow the sample's plan with the real usermod, groupmod, find, chown and chgrp,
  on copies and on real files. They do the same for names with each punctuation mark, for each byte in the
  other fields, and for a few renames. They need root or fakeroot, and are skipped without.
- **The choice of numbers.** A search of every choice on small servers finds no plan that changes fewer IDs.
  Tests also cover which new numbers and spares are picked, and that `no free UID` or `no free GID` only comes
  if the plan really needed one more.
- **The combined files' text.** Made-up servers' files are compared with a model's. That covers which file is
  printed, the order of lines and members, which line is kept, and which of a login's groups is its primary
  one. Other tests show that the remaining fields are kept byte for byte.
- **Reading the files.** Tests show that good lines and harmless comments are accepted, which names are usable,
  and which follow a space. They also try the C code, which calls `fgetpwent_r` and `fgetgrent_r` in a sandbox,
  and check against glibc's parser that no other comment gives anyone a group.
- **Problems and warnings.** Tests cover their wording, their order and whom they name. They also show that
  every problem of a kind is listed, and that a warning is printed for each person whose primary groups differ.

## Working on it
`stet prove` proves the claims, and `stet test --scripts` runs the tests. [NOTES.md](NOTES.md) has the finer rules.

Start at src/main.stet, whose claims tie the promises to what's handed to the printing code. `merge.load` reads
the folder, `plan.for_merge` makes the plan, and src/report.stet or src/combined.stet gives the output. The
promises about numbers are stated in src/safety.stet, and those about groups and renames in src/proofs/, where
nothing runs.

A rule is tested in the .tests file beside the module that has it, with helpers from src/folders.tests and
src/samples.tests. src/walkthrough.tests tries all the rules together, on the model in src/model/. The scripts
in test/ run the built program.
