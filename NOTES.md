# Notes

## Open questions
There are none.

## What must always hold
1. Two different people on a server never share an ID, wherever I stop.
2. What I pinned keeps its number throughout. If my pins conflict, I'm told why, and get no plan.
3. Everyone ends up in the groups they started in, and in no others.
4. At the end, each person has one number on both servers, and nobody else has it. So does each group.
5. No line of my files vanishes: it's an account, a comment or blank, or else I'm told what's wrong.
6. Nobody is moved without need.
7. If I get a plan, no name in either server's member lists lets anyone into a group that they weren't in.
8. I'm warned of every person whose primary groups differ between the servers, and of nobody else's.
9. Every account is in the combined files under its final name and number, and no name has two lines in a file.
10. In the combined files every login keeps every group it had, and no person gains a group that they weren't
    in on either server.
11. Wherever I stop, no two users on a server share a name, and nor do two groups.
12. If I get a plan, no account ends on a reserved number, and none borrows one on the way.
13. If I get a plan, no commented-out line gives anyone a group.
14. If I get a plan, no account's line has a byte from 1 to 31, or 127.

## Other rules
- One person with two IDs on one server is refused, and so is one group, since their files or members
  would be pooled for good.
- A shared name is only one person, or one group, if merge.txt says so, even for root. The plan warns of
  other namesakes, and only renames what merge.txt tells it to.
- 0 and 65534 are always pinned, for users and for groups.
- A pin of an ID that isn't in its server's file is refused, even if it's reserved.
- Each pinned account on a reserved number is one conflict, after those between that kind's pins. That
  includes 0 and 65534, so `60000-99999` has to be split around 65534 if a server has an account there.
- Someone who's moved off a reserved number may end on the one that they have on the other server.
- A `reserve` line needs at least one word. Its IDs may have leading zeros, and `7-7` is a range.
- An ID is plain decimal digits, from 0 to 4294967294.
- A passwd line has exactly seven fields and a group line four, though glibc accepts other counts.
- A name is UTF-8 with no space, comma or control character, and appears once in its file. It can't be
  `;` or have `{}` in it, since find would misread it. The other text fields may be in any encoding.
  Names have no length limit. merge.txt has to be UTF-8.
- In a list of members, spaces before a name and empty places are skipped, as glibc skips them.
- A line is refused if glibc skips it, or reads another name, number or member from it.
- A pin holds every account on its server that has that name or that ID. `same`, `common` and
  `rename` take only names, even those that look like numbers. They all go by the names in the files.
- A rename is refused if the account is renamed twice, even to one name, or if the files wouldn't accept
  the new name. So it is if, on that server, an account of that kind has the name (even itself, or one
  that's renamed too), another gets it, or, for a user, a member list has it. So it is if, on the other
  server, a different person or group ends with it. Last, so it is if a user's old name follows a space
  in a member list on their own server. Pinned accounts may be renamed.
- Each such line of merge.txt is one problem, with the first of those reasons that applies. Users' come
  before groups'. If two lines clash, both are listed.
- A user's new name replaces the old in their own server's member lists only. All that follows the
  round of renames is as if the files had always had the new names.
- Renames are a server's first steps, users and then groups, in the order of their files.
- The combined files have the first server's accounts and then the second's, in file order, with final
  names, IDs and primary GIDs. Those numbers have no leading zeros. Other fields are kept byte for byte,
  and comments and blank lines are left out.
- A name that's on both servers gets only the first server's line. Different names of one person or
  group keep their own lines, with one ID.
- A combined group's line lists the first server's members under that name and then the second's, each
  once, with only commas between. Names with no account stay.
- If a dropped passwd line had another primary group than the kept one, its name goes at the end of the
  first line with that GID, unless a line with that GID lists it. That's in the order of the second
  server's passwd.
- A line of an account file is refused if it has a zero byte or a carriage return, even in a comment,
  or if it starts with a byte order mark or NIS's `+` or `-`.
- A control character is only reported if nothing else is wrong with its line. That line's name still
  counts, if a later line repeats it.
- A group file's comment is a bad line if its third field is digits, however many, perhaps after blanks
  and a sign, and anything but blanks and commas follows its third colon. Blanks there are glibc's, so they
  include vertical tabs and form feeds.
- merge.txt may have Windows line endings and a byte order mark, but no other carriage return.
- A primary group that isn't in the server's group file is refused, since any group could come to
  have its number.
- A listed name is refused if the other server has a user of that name, and that person isn't in the
  group already: none of their accounts is a listed or primary member, on its own server, of that
  group or of one that merge.txt makes the same. Otherwise a listed name with no account only gets a
  warning.
- There's one such problem for each name on each line of a group file, the first server's first. So a
  group with two names gets two if both its lines list the name, since both need mending.
- Two primary groups differ unless merge.txt makes them the same, whatever their names and GIDs. A
  person gets one warning. It names their first account on the first server whose primary group
  differs from that of any of theirs on the second, and the first of those. A group with several names
  goes by the first in its file. These come after the other warnings, in the order of the first
  server's passwd, by the account that's named.
- Accounts that already share an ID on a server are refused unless merge.txt makes them the same.
  Then they move in one step, and count as one when the fewest moves are chosen.
- Rule 3 is about each server's own groups. Making two servers' groups the same joins their members
  once the servers are merged.
- A new number is one that neither server uses, and that isn't reserved. For an account below 1000 it's
  the highest free one from 999 down to 100. Otherwise, or if those run out, it follows the highest in
  use from 1000 to 59999, skipping 60000 to 65535. A reserved number is in use just if an account has it now.
- The spare is the next such number from 1000 up. There's one for users and one for groups, which
  each cycle borrows in turn. A plan with no cycle needs none.
- `no free UID` or `no free GID` means that those numbers have run out. Gaps from 1000 up to the highest
  in use aren't filled even then, since they may be deleted accounts'.
- In the tables, a cell that's wider than 60 columns runs over, and doesn't widen the other rows.
- Problems come in rounds, and all of a round's are listed: merge.txt's syntax, bad lines, missing
  primary groups, unknown accounts in merge.txt, conflicts, renames, names that would let someone in,
  and then no free UID or GID. Either combined file has one more round, for each name that two different
  users or groups end with, in the order of the plan's warnings. It ends with the same "no plan" line.
  Users' pins are only compared once no users conflict on one server, and likewise for groups.
- A link in the folder that leads outside it isn't followed.
