Renumbering plan for atlas and borealis
  atlas: move 1 of 7 users and 2 of 8 groups, in 3 steps
  borealis: move 3 of 6 users and 2 of 8 groups, in 7 steps

Final numbers for users
    UID  atlas                borealis
      0  root (pinned)        root (pinned)
     26  postgres (from 105)  postgres (pinned)
     34  backup (pinned)      -
   1000  alice                asmith (from 1001)
   1001  bob                  bob (from 1000)
   1002  carmen               -
   1003  -                    dmitri (from 1002)
  65534  nobody (pinned)      nobody (pinned)

Final numbers for groups
    GID  atlas                   borealis
      0  root (pinned)           root (pinned)
     26  postgres (from 110)     postgres (pinned)
     27  sudo                    sudo
     34  backup                  -
   1000  alice                   asmith (from 1001)
   1001  bob                     bob (from 1000)
   1500  -                       designers
   1501  developers (from 1500)  developers
  65534  nogroup (pinned)        nobody (pinned)

How to follow this plan
  - Set DISKS to the mount points of the server's own file systems: DISKS='/ /home /var'
  - Look for files that belong to no account: find ${DISKS:?} -xdev -nouser -o -nogroup
    Settle those first, or they'll go to whoever is moved to their number, even as a spare.
  - Until you're done, add no accounts, and stop the processes of every user but root, even those
    who don't move, and any job or other machine that moves files on DISKS. A process keeps its
    old numbers, and a folder that's moved or replaced during a find can give files away.
  - Take a server's steps in order, as root. Either server can go first.
  - You can stop anywhere, but go on from that very command, and never past one that failed.
    Finish the step before you make a new plan, which wouldn't know of the files left behind.
  - chown and chgrp clear set-user-ID and set-group-ID bits and file capabilities, and don't
    touch ACLs or quotas. Note those first, and put them back afterward.

Steps on atlas
  1. Move user postgres from 105 to 26
       usermod -u 26 postgres
       find ${DISKS:?} -xdev -uid 105 -exec chown -h postgres {} +
  2. Move group postgres from 110 to 26
       groupmod -g 26 postgres
       find ${DISKS:?} -xdev -gid 110 -exec chgrp -h postgres {} +
  3. Move group developers from 1500 to 1501
       groupmod -g 1501 developers
       find ${DISKS:?} -xdev -gid 1500 -exec chgrp -h developers {} +

Steps on borealis
  1. Move user bob from 1000 to 1004, a spare, until step 3
       usermod -u 1004 bob
       find ${DISKS:?} -xdev -uid 1000 -exec chown -h bob {} +
  2. Move user asmith from 1001 to 1000
       usermod -u 1000 asmith
       find ${DISKS:?} -xdev -uid 1001 -exec chown -h asmith {} +
  3. Move user bob from 1004 to 1001
       usermod -u 1001 bob
       find ${DISKS:?} -xdev -uid 1004 -exec chown -h bob {} +
  4. Move user dmitri from 1002 to 1003
       usermod -u 1003 dmitri
       find ${DISKS:?} -xdev -uid 1002 -exec chown -h dmitri {} +
  5. Move group bob from 1000 to 1502, a spare, until step 7
       groupmod -g 1502 bob
       find ${DISKS:?} -xdev -gid 1000 -exec chgrp -h bob {} +
  6. Move group asmith from 1001 to 1000
       groupmod -g 1000 asmith
       find ${DISKS:?} -xdev -gid 1001 -exec chgrp -h asmith {} +
  7. Move group bob from 1502 to 1001
       groupmod -g 1001 bob
       find ${DISKS:?} -xdev -gid 1502 -exec chgrp -h bob {} +
