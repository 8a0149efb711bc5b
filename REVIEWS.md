# Reviews

## 2027-01-06, at e8715c2

### What I tried
- 6,000 random folders with pins, shared IDs, renames and reserved ranges at each edge. I followed the 3,266
  plans on a model of my own, and checked both combined files. A search of every choice agreed on the
  conflicts, the fewest moves and the preference for the first server. Nothing was wrong.
- Odd `reserve` words, names and member lists, Windows line endings, lines around 1 and 2 KB, empty and cut
  files, links, a full disk, and the combined files fed back in.
- 100,000 users with up to 12 million listed members on each server. Time grew in proportion, to 19 s for the
  plan and 29 s for the combined group file.
- Small plans with the real usermod and groupmod (4.13) on copies, asking the real `id` (glibc 2.36) after each
  command. To make `id` read the copies in ./etc, I gave it a scratch libc.so.6 by LD_LIBRARY_PATH, with the
  strings `/etc/group` and `/etc/passwd` changed to `etc//group` and `etc//passwd`.

### Bug 1: with a commented-out group line, the plan gives someone a group or takes one away
glibc gives a login the GID of each group line that lists it, even if that line starts with `#`.

    merge.txt   servers a b
                common groups users
    a/passwd    ann:x:1000:100::/home/ann:/bin/sh
    a/group     users:x:100:
                dev:x:1000:ann
    b/passwd    bob:x:1001:100::/home/bob:/bin/sh
                eve:x:1002:100::/home/eve:/bin/sh
    b/group     users:x:100:
                payroll:x:1000:bob
                #interns:x:1001:eve

**The right answer** is a plan that leaves eve out of payroll, or a refusal that names the line. SPEC.md says
that everyone ends up in the groups they started in, and NOTES.md's rule 3 adds "and in no others".

**The program** exits with 0 and no warning, and prints `groupmod -g 1001 payroll` for b. `id eve` then goes
from `groups=100(users),1001` to `groups=100(users),1001(payroll)`. The combined group file leaves the
comment out, so she's in payroll until that file is installed.

I saw three more forms of it, each with exit 0 and no warning. Here a/group has no dev.

| Added to merge.txt | b/group, after users | What `id` shows |
|-|-|-|
| `rename user b:eve eva` | `#sudo:x:27:bob,eva` and `sudo:x:27:bob` | She gains sudo. |
| `reserve groups 1000` | `#payroll:x:1000:bob,eve` and `payroll:x:1000:bob` | She loses payroll. |
| `common groups p q`, which a has at 1000 and 1001 | `q:x:1000:`, `p:x:1001:` and `#old:x:1002:eve` | She's in q while it's on the spare. |

### Bug 2, a small one: a comment with no space before it becomes part of a new name
The input is `rename user b:bob rob#temp`. **The right answer** is the name rob, or a refusal, since README.md
says that `#` starts a comment. **The program** exits with 0 and prints `usermod -l 'rob#temp' bob`, which the
real usermod carries out.

### A claim that says too little
The claim on when `plan.for_merge` refuses would be met by code that refused every folder with an account in
it. Its case for running out of numbers takes any numbering of the owners, and `is_short_of_numbers` is
always true once an owner's number is 4294967295 or more. I proved that last part in a scratch copy. Each
check's own claim still says when that check objects, and I saw no wrong refusal.

### For the owner to decide
I saw each of these. They follow README.md and NOTES.md, but could hurt.
- **A locked login can be opened.** With `common user ann`, a's `ann::1000:100::/home/ann:/bin/sh` replaces b's
  `ann:!:1000:100::/srv/ann:/usr/sbin/nologin` in the combined passwd, without a word. README.md mentions the
  home and shell, but not the password field. Should a difference get a warning?
- **Two people get one home.** After `rename user b:ann annb`, the combined passwd gives /home/ann to both
  ann and annb. That's the usual result of renaming a namesake. Should they be named in a warning?
- **A copy that was cut short can pass.** An empty b/passwd gets a plan. A last line that's cut after the home,
  as in `y:x:1000:50::/home/y:`, goes into the combined passwd with no shell. Should a file with no accounts,
  or no final newline, get a warning?
- **`no free UID` can come while thousands are free.** With users at 1000, 1001 and 5000,
  `reserve users 5000-4294967294` is refused, with no advice, though nobody has 1002 to 4999. It's also
  refused if one number is left for one newcomer and one swap, though the swap could borrow it first.
- **A range over 65534 is refused** on any server that has the account nobody there, as with
  `reserve users 60000-99999`. The advice is clear. This is the open question in NOTES.md.
- **A plan can stop at a name that usermod refuses,** such as one of 40 letters. That command fails with a
  message, and the combined files would have the name all the same.
