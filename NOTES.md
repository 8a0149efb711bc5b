# Notes

## Open questions
- **Can one person have two IDs on one server?** The plan would have to pool their files, which
  can't be undone, and pooling two groups would give each the other's members. So a `same` line that
  asks for it is refused, with an explanation.
- **Does the same name on both servers mean the same person?** SPEC.md has the administrator say so,
  so it doesn't, even for root. The plan lists such names, and renames nothing.
- **Can root or nobody move?** SPEC.md pins only what the administrator names, but the kernel gives
  0 and 65534 their meaning. So those two are always pinned, for users and for groups.

## What must always hold
1. Two different people on a server never share an ID, wherever I stop.
2. What I pinned keeps its number throughout. If my pins conflict, I'm told why, and get no plan.
3. Everyone ends up in the groups they started in, and in no others.
4. At the end, each person has one number on both servers, and nobody else has it. So does each group.
5. No line of my files vanishes: it's an account, a comment or blank, or else I'm told what's wrong.
6. Nobody is moved without need.
