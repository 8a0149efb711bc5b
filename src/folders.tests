// Helps any module's tests to run the real main, and the real C code, on a simulated machine. The
// folder is always m, and its servers are a and b.
import server/scenarios { CommandResult, run_command, write_file }
import ./main

// The lines of one server's files.
pub data Files { passwd: List<Text>, group: List<Text> }

pub fn user(name: Str, uid: Int, gid: Int) -> Text { "{name}:x:{uid}:{gid}::/home/{name}:/bin/sh" }

// Writes the folder, and then runs the scene. The instructions start on line 2 of merge.txt.
pub fn with_folder(instructions: Str, a: Files, b: Files, scene: fn()) {
  scenarios.run(main.main, autostart: false, () => {
    write_file("m/merge.txt", "servers a b\n{instructions}\n")
    for (server, files) in [("a", a), ("b", b)] {
      write_file("m/{server}/passwd", files.passwd.map(line => "{line}\n").join(""))
      write_file("m/{server}/group", files.group.map(line => "{line}\n").join(""))
    }

    scene()
  })
}

// Ann and Bob have each other's numbers on b, and staff has another.
pub fn with_swap(scene: fn()) {
  with_folder(
    "common users ann bob\ncommon group staff",
    Files { passwd: ["ann:x:1000:50::/:", "bob:x:1001:50::/:"], group: ["staff:x:50:"] },
    Files { passwd: ["bob:x:1000:60::/:", "ann:x:1001:60::/:"], group: ["staff:x:60:ann"] },
    scene,
  )
}

pub fn run_on(instructions: Str, a: Files, b: Files, arguments: Str = "m") -> CommandResult {
  var result = CommandResult {}
  with_folder(instructions, a, b, () => { result = run_command(arguments) })
  result
}

// Each server has its own Ann and its own lab, and Cy has another login on b.
pub fn run_with_renames(arguments: Str) -> CommandResult {
  instructions = """
    rename group b:lab lab2
    rename user b:ann annb
    rename user b:cyrus cy
    common group staff
    common user bob
    same user a:cy b:cyrus
    """

  a = Files {
    passwd: [
      "ann:x:1000:50:Ann Hale:/home/ann:/bin/bash",
      "bob:x:1001:50:Bob:/home/bob:/bin/bash",
      "cy:x:1002:60:Cy:/home/cy:/bin/bash",
    ],
    group: ["staff:x:50:", "sudo:x:27:ann", "lab:x:60:bob"],
  }

  b = Files {
    passwd: [
      "# People",
      "cyrus:x:1001:50:Cyrus:/home/cyrus:/bin/sh",
      "bob:x:1002:50:Robert:/srv/bob:/bin/zsh",
      "",
      "ann:x:1005:70:Ann Ruiz,Room 4,,:/home/aruiz:/bin/sh",
    ],
    group: ["staff:x:50:ann", "lab:x:70:ann,cyrus"],
  }

  run_on(instructions, a, b, arguments)
}

// The arguments for the plan, and for each combined file.
pub const every_output: List<Text> = ["m", "--combined passwd m", "--combined group m"]

// A run that lists these problems, and then counts them.
pub fn refused(problems: [Text]) -> CommandResult {
  total = "renumber: no plan, because of {problems.size.with_noun("problem")}"
  CommandResult { exit_code: 1, stderr: "{problems.join("\n")}\n{total}\n" }
}

pub fn planned(plan: Str) -> CommandResult { CommandResult { exit_code: 0, stdout: plan } }

pub fn printed(lines: [Str]) -> CommandResult {
  CommandResult { exit_code: 0, stdout: lines.map(line => "{line}\n").join("") }
}

// Every plan that has steps has these lines.
pub const usual_advice = """
  How to follow this plan
    - Set DISKS to the mount points of the server's own file systems: DISKS='/ /home /var'
    - Look for files that belong to no account: find $\{DISKS:?} -xdev -nouser -o -nogroup
      Settle those first, or they'll go to whoever is moved to their number, even as a spare.
    - Until you're done, add no accounts, and stop the processes of every user but root, even those
      who don't move, and any job or other machine that moves files on DISKS. A process keeps its
      old numbers, and a folder that's moved or replaced during a find can give files away.
    - Take a server's steps in order, as root. Either server can go first.
    - You can stop anywhere, but go on from that very command, and never past one that failed.
      Finish the step before you make a new plan, which wouldn't know of the files left behind.
    - chown and chgrp clear set-user-ID and set-group-ID bits and file capabilities, and don't
      touch ACLs or quotas. Note those first, and put them back afterward.
  """
