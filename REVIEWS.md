# Reviews

## 2027-01-06, at e8715c2

### What I tried
- 6,000 random folders with pins, shared IDs, renames and reserved ranges at each edge. I followed the 3,266
  plans on a model of my own, and checked both combined files. A search of every choice agreed on the
  conflicts, the fewest moves and the preference for the first server. Nothing was wrong.
- Odd `reserve` words, names and member lists, Windows line endings, lines around 1 and 2 KB, empty and cut
  files, links, a full disk, and the combined files fed back in.
- 100,000 users with up to 12 million listed members on each server. Time grew in proportion, to 19 s for the
  plan and 29 s for the combined group file.
- Small plans with the real usermod and groupmod (4.13) on copies, asking the real `id` (glibc 2.36) after each
  command. To make `id` read the copies in ./etc, I gave it a scratch libc.so.6 by LD_LIBRARY_PATH, with the
  strings `/etc/group` and `/etc/passwd` changed to `etc//group` and `etc//passwd`.

### Bug 1: with a commented-out group line, the plan gives someone a group or takes one away
glibc gives a login the GID of each group line that lists it, even if that line starts with `#`.

    merge.txt   servers a b
                common groups users
    a/passwd    ann:x:1000:100::/home/ann:/bin/sh
    a/group     users:x:100:
                dev:x:1000:ann
    b/passwd    bob:x:1001:100::/home/bob:/bin/sh
                eve:x:1002:100::/home/eve:/bin/sh
    b/group     users:x:100:
                payroll:x:1000:bob
                #interns:x:1001:eve

**The right answer** is a plan that leaves eve out of payroll, or a refusal that names the line. SPEC.md says
that everyone ends up in the groups they started in, and NOTES.md's rule 3 adds "and in no others".

**The program** exits with 0 and no warning, and prints `groupmod -g 1001 payroll` for b. `id eve` then goes
from `groups=100(users),1001` to `groups=100(users),1001(payroll)`. The combined group file leaves the
comment out, so she's in payroll until that file is installed.

I saw three more forms of it, each with exit 0 and no warning. Here a/group has no dev.

| Added to merge.txt | b/group, after users | What `id` shows |
|-|-|-|
| `rename user b:eve eva` | `#sudo:x:27:bob,eva` and `sudo:x:27:bob` | She gains sudo. |
| `reserve groups 1000` | `#payroll:x:1000:bob,eve` and `payroll:x:1000:bob` | She loses payroll. |
| `common groups p q`, which a has at 1000 and 1001 | `q:x:1000:`, `p:x:1001:` and `#old:x:1002:eve` | She's in q while it's on the spare. |

### Bug 2, a small one: a comment with no space before it becomes part of a new name
The input is `rename user b:bob rob#temp`. **The right answer** is the name rob, or a refusal, since README.md
says that `#` starts a comment. **The program** exits with 0 and prints `usermod -l 'rob#temp' bob`, which the
real usermod carries out.

### A claim that says too little
The claim on when `plan.for_merge` refuses would be met by code that refused every folder with an account in
it. Its case for running out of numbers takes any numbering of the owners, and `is_short_of_numbers` is
always true once an owner's number is 4294967295 or more. I proved that last part in a scratch copy. Each
check's own claim still says when that check objects, and I saw no wrong refusal.

### For the owner to decide
I saw each of these. They follow README.md and NOTES.md, but could hurt.
- **A locked login can be opened.** With `common user ann`, a's `ann::1000:100::/home/ann:/bin/sh` replaces b's
  `ann:!:1000:100::/srv/ann:/usr/sbin/nologin` in the combined passwd, without a word. README.md mentions the
  home and shell, but not the password field. Should a difference get a warning?
- **Two people get one home.** After `rename user b:ann annb`, the combined passwd gives /home/ann to both
  ann and annb. That's the usual result of renaming a namesake. Should they be named in a warning?
- **A copy that was cut short can pass.** An empty b/passwd gets a plan. A last line that's cut after the home,
  as in `y:x:1000:50::/home/y:`, goes into the combined passwd with no shell. Should a file with no accounts,
  or no final newline, get a warning?
- **`no free UID` can come while thousands are free.** With users at 1000, 1001 and 5000,
  `reserve users 5000-4294967294` is refused, with no advice, though nobody has 1002 to 4999. It's also
  refused if one number is left for one newcomer and one swap, though the swap could borrow it first.
- **A range over 65534 is refused** on any server that has the account nobody there, as with
  `reserve users 60000-99999`. The advice is clear. This is the open question in NOTES.md.
- **A plan can stop at a name that usermod refuses,** such as one of 40 letters. That command fails with a
  message, and the combined files would have the name all the same.

## 2027-01-06, at f1ce004
The code is as it was for the review above, so its two bugs are still there. That one looked at the numbers
and the account files. This one looks at the files on disk, and at plans that are stopped, retried or repeated.

### What I tried
- 300 random pairs of servers, with shadow and gshadow, homes, mail, hard and soft links, shared IDs, pins,
  renames and reservations. I ran their 4,722 commands with the real tools on copies, and stopped between steps
  506 times to make a new plan from new copies. After every step, each file, password, membership and pin was
  as it should be. The last plan's combined files agreed with the result.
- The commands while a folder changes, after one fails, twice over, and on the wrong server. The tools were
  Debian 12's: usermod and groupmod 4.13 with `--prefix`, find 4.9 and chown 9.1, with test/lookups.c preloaded.
- Odd command lines and folder names, a pipe for a file, closed input and output, the program through a link or
  without main.foreign, and merge.txt doubled, in UTF-16 or ending in zeros. Each gave the plan or a clear error.
- 100,000 accounts in one ring, in one chain, in swaps and on one ID, up to 300,000 problems, and a 20 MB
  comment. None took more than 2.2 s. A million users on each server took 18 s and 1 GB.

### Bug 1: a user who doesn't move can make the plan give away files, even /etc/passwd

    merge.txt   servers a b
                common users ann bob
                common group users
    a/passwd    ann:x:1000:100::/home/ann:/bin/sh
                bob:x:1001:100::/home/bob:/bin/sh
    b/passwd    bob:x:1000:100::/home/bob:/bin/sh
                ann:x:1001:100::/home/ann:/bin/sh
                eve:x:1002:100::/home/eve:/bin/sh
    each group  users:x:100:

The plan says to stop only the processes of those who move, so eve goes on working on b. She owns a folder
`proj`, in which bob has a file. Step 1 runs `find ${DISKS:?} -xdev -uid 1000 -exec chown -h bob {} +`.

**The right answer** is that every file ends with the person who owned it, if the administrator does all that
the plan says. No owner would accept that one person's files, or root's, go to another.

**With the program's commands,** each of these happened in 3 runs of 3. All six commands exited with 0.

| While that find runs | At the end of the plan |
|-|-|
| `proj` is moved from a folder that find hasn't reached to one that it has passed. | Bob's file is ann's. |
| Bob's file is named `passwd`. Once find has passed it, `proj` is replaced by a link to /etc. | /etc/passwd is bob's. |

I had 100,000 other files on the disk to keep find busy, and made the change 80 ms after it began. I played
eve's part as root, in folders that she owned, and the link led to the copy's etc.

### Bug 2: a groupmod that fails, and is tried again as the plan says, leaves a user in the wrong group
`<TAB>` is a tab. A backspace, or the escape that an arrow key leaves in a name, does the same.

    merge.txt   servers a b
                common group payroll
                pin group a:payroll
    a/passwd    ann:x:1000:1000::/home/ann:/bin/sh
    a/group     payroll:x:1000:
    b/passwd    bob:x:1001:1000:Bob<TAB>Smith:/home/bob:/bin/sh
    b/group     lab:x:1000:
                payroll:x:1001:

**The right answer** is that bob ends in lab and not in payroll, by SPEC.md and NOTES.md's rule 3, or a refusal
that names his line.

**The program** exits with 0 and no warning. Its `groupmod -g 1002 lab` exits with 10, saying "failure while
writing changes" to passwd, though the group file has been changed. The plan says to "go on from that very
command". The second try exits with 0, whether or not the tab has been taken out, and so does every later
command. Bob's primary GID is still 1000, which is now payroll's. So he has lost lab and gained payroll, until
the combined passwd is installed. Latin-1, UTF-8 and 1,100 letters in that field did no harm.

### For the owner to decide
I saw each of these. They follow README.md, NOTES.md or the plan's own advice, but could hurt.
- **The combined file's advice can change numbers after the plan has been followed.** Say a has ann at 1000 and
  bob at 1001, and b has ann and carl there. The plan warns of the two anns, and moves b's to 1002 and carl to
  1003. Later, `--combined passwd` refuses, and suggests `common user ann`. With that line it exits with 0, and
  gives carl 1002, which owns ann's files. Should the advice say that this changes the plan?
- **A swap that's run twice, or on the other server, trades two people's files.** In bug 1's folder, run b's
  steps again, or run them on a. Every command exits with 0, and ann has bob's file and bob has ann's. The only
  sign is `usermod: no changes`. Should a step check the number that it starts from?
- **A new plan in the middle of a step gives files away.** After just bug 1's first usermod, a plan from new
  copies gave bob's file to ann. The plan's advice does warn of this.
- **An ACL goes to someone else.** After that swap, an entry for bob's 1000 is ann's. The plan says that ACLs
  aren't touched, but not that they let someone else in until they're put back.
- **usermod changes a home that's outside DISKS,** which matters if other machines mount it. And if a home is a
  link, usermod changes the number and then exits with 12. A second try passes.
- **A rename leaves /etc/subuid under the old name,** so a namesake would get that range. The plan's list of
  what a rename leaves doesn't have it.
- **A person can end among the services' numbers, and a service among people's.** Where a's people start at 500,
  ann went from 1000 on b down to 500, and b's bob from 501 to 999. Moved off a reserved 64045, ceph got 1001.
- **`pin user a:0034` is refused** with `a has no user 0034`, even if passwd writes that ID as `0034`.
  `reserve` takes leading zeros.
