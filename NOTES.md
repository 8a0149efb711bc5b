# Notes

## What must always hold
1. Two different people on a server never share an ID, wherever I stop.
2. What I pinned keeps its number throughout. If my pins conflict, I'm told why, and get no plan.
3. Everyone ends up in the groups they started in, and in no others. That's about each server's own groups:
   making two servers' groups the same joins their members once the servers are merged.
4. At the end, each person has one number on both servers, and nobody else has it. So does each group.
5. No line of my files vanishes: it's an account, a comment or blank, or else I'm told what's wrong. If I get
   a plan, no commented-out line gives anyone a group, and no account's line has a byte from 1 to 31, or 127.
6. Nobody is moved without need.
7. If I get a plan, no name in either server's member lists lets anyone into a group that they weren't in.
8. I'm warned of every person whose primary groups differ between the servers, and of nobody else's.
9. Every account is in the combined files under its final name and number, and no name has two lines in a file.
10. In the combined files every login keeps every group it had, and no person gains a group that they weren't
    in on either server.
11. Wherever I stop, no two users on a server share a name, and nor do two groups.
12. If I get a plan, no account ends on a reserved number, and none borrows one on the way.

## Other rules
SPEC.md and README.md give the rest.

- **The folder.** A link that leads outside it isn't followed. merge.txt has to be UTF-8. It may have Windows
  line endings and a byte order mark, but no other carriage return.
- **Names.** A name is UTF-8 of any length, with no space, comma or control character. It can't be `;` or have
  `{}` in it, since find would misread it. The other text fields may be in any encoding. In a list of members,
  spaces before a name and empty places are skipped, as glibc skips them.
- **Bad lines.** A line of an account file is refused if:
  - it has a zero byte or a carriage return, even in a comment, or starts with a byte order mark or NIS's `+` or `-`
  - it hasn't exactly seven fields in passwd, or four in group, though glibc accepts other counts
  - a name isn't as above, or an ID isn't plain decimal digits from 0 to 4294967294
  - glibc skips it, or reads another name, number or member from it
  - an earlier line of its file has its name
  - it's an account's and has a control character. That's only reported if nothing else is wrong with the
    line, whose name still counts if a later line repeats it.
  - it's a group file's comment, its third field is digits, however many, perhaps after blanks and a sign, and
    anything but blanks and commas follows its third colon. Blanks there are glibc's, so they include vertical
    tabs and form feeds.
- **Shared IDs.** Accounts that already share an ID on a server are refused unless merge.txt makes them the
  same. Then they move in one step, and count as one when the fewest moves are chosen. One person with two IDs
  on one server is refused, and so is one group, since their files or members would be pooled for good.
- **Namesakes.** Even the two roots are different people unless merge.txt makes them the same. The plan warns
  of each name that two different users or groups end with.
- **Pins.** A pin holds every account on its server that has that name or that ID, and is refused if there's
  none, even if the ID is reserved. Other lines take a word that looks like a number as a name. Each pinned
  account on a reserved number is one conflict, after those between that kind's pins. So `60000-99999` has to
  be split around 65534 if a server has an account there.
- **Reserved numbers.** A `reserve` line needs at least one word. Its IDs may have leading zeros, and `7-7` is a
  range. Someone who's moved off a reserved number may end on the one that they have on the other server.
- **Renames.** They're a server's first steps, users and then groups, in the order of their files. Pinned
  accounts may be renamed. A user's new name replaces the old in their own server's member lists only, and all
  that follows is as if the files had always had the new names. Each refused line is one problem, users'
  before groups', and if two lines clash, both are listed. It gets the first of these reasons that applies:
  1. The account is renamed twice, even to one name.
  2. The files wouldn't accept the new name.
  3. An account of that kind on that server has the name, even this one, or one that's renamed too.
  4. Another account of that kind on that server gets it.
  5. It's for a user, and a member list on that server has it.
  6. A different person or group on the other server ends with it.
  7. It's for a user, whose old name follows a space in a member list on their own server.
- **Member lists.** A listed name is refused if the other server has a user of that name, and that person isn't
  in the group already: none of their accounts is a listed or primary member, on its own server, of that group
  or of one that merge.txt makes the same. There's one problem for each such name on each line, the first
  server's first. So a group with two names gets two if both its lines list the name, since both need mending.
  Any other listed name with no account only gets a warning.
- **Primary groups.** One that isn't in the server's group file is refused, since any group could come to have
  its number. Two differ unless merge.txt makes them the same, whatever their names and GIDs. A person gets one
  warning. It names their first account on the first server whose primary group differs from that of any of
  theirs on the second, and the first of those. A group with several names goes by the first in its file.
  These come after the other warnings, in the order of the first server's passwd, by the account that's named.
- **New numbers and spares.** A new number is one that neither server uses, and that isn't reserved. For an
  account below 1000 it's the highest free one from 999 down to 100. Otherwise, or if those run out, it follows
  the highest in use from 1000 to 59999, skipping 60000 to 65535. A reserved number is in use just if an account
  has it now. Gaps from 1000 up to the highest in use are never filled, since they may be deleted accounts'.
  The spare is the next such number from 1000 up. There's one for users and one for groups, which each cycle
  borrows in turn. A plan with no cycle needs none.
- **The plan's tables.** A cell that's wider than 60 columns runs over, and doesn't widen the other rows.
- **The combined files.** Each server's accounts are in the order of its file, and their IDs and primary GIDs
  have no leading zeros. Other fields are kept byte for byte, and comments and blank lines are left out.
  Different names of one person or group keep their own lines, with one ID.
- **A combined group's members.** Its line lists the first server's members under that name and then the
  second's, each once, with only commas between. Names with no account stay. A user whose dropped passwd line
  had another primary group goes at the end of the first line with that GID, unless a line with that GID lists
  them. That's in the order of the second server's passwd.
- **Rounds.** Problems come in rounds, and all of a round's are listed: merge.txt's syntax, bad lines, missing
  primary groups, unknown accounts in merge.txt, conflicts, renames, names that would let someone in, and then
  no free UID or GID. Either combined file has one more round, for namesakes, in the order of the plan's
  warnings. Every refusal ends with a "no plan" line. Users' pins are only compared once no users conflict on
  one server, and likewise for groups.
