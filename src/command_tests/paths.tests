// Which source file a job's path counts for: prefixes, ties and --map.
import server/scenarios { CommandResult, run_command, write_file }
import ../lcov
import ../main { Project, in_project }
import ../samples { record_text }
import ./fixtures {
  covered_project, hits_on, stamp_into, stamp_line, uncertain_problem, undecided, with_problems,
}

const top_index = "top1();\ntop2();\n"
const web_index = "web1();\nweb2();\nweb3();\n"
const top_stamp = stamp_line(top_index)
const web_stamp = stamp_line(web_index)

// A file at the top has a namesake in the package web/.
const namesakes_project: Project = [
  ("src/index.js", top_index),
  ("web/src/index.js", web_index),
  ("web.info", record_text("src/index.js", "DA:1,1 DA:2,1")),
]

const tied_report = """
  Coverage by folder
    Lines        Branches     Folder
      0/5  0.0%       0/0  -  (total)
      0/2  0.0%       0/0  -  src/
      0/3  0.0%       0/0  -  web/
      0/3  0.0%       0/0  -  web/src/

  Longest untested stretches
    Lines  Where
        3  web/src/index.js:1-3
        2  src/index.js:1-2

  Files that no job loaded
    Lines  File
        3  web/src/index.js
        2  src/index.js

  What each suite alone reaches
    Lines  Branches  Jobs  Suite
        0         0     1  web.info

  {uncertain_problem}  Job       Path
    web.info  src/index.js

  """

test "a job that fits both the top and a package is neither counted nor stamped" with scenarios {
  in_project(namesakes_project, () => {
    expect run_command("report --assume-current web.info") == with_problems(tied_report)

    outcome = run_command("stamp web.info")
    expect outcome.exit_code == 1 and outcome.stdout == "" and outcome.stderr.contains("uncertain")
  })
}

test "another tool's version doesn't settle a tie" with scenarios {
  in_project(namesakes_project, () => {
    write_file("web.info", record_text("src/index.js", "VER:9f2c1ab DA:1,1 DA:2,1"))
    expect run_command("report --assume-current web.info") == with_problems(tied_report)
  })
}

const nested_tie_report = """
  Coverage by folder
    Lines        Branches     Folder
      0/3  0.0%       0/0  -  (total)

  Longest untested stretches
    Lines  Where
        3  index.js:1-3

  Files that no job loaded
    Lines  File
        3  index.js

  What each suite alone reaches
    Lines  Branches  Jobs  Suite
        0         0     1  all.info

  {uncertain_problem}  Job       Path
    all.info  /ci/index.js
    all.info  /ci/web/index.js

  """

test "a lookalike just above the source folder doesn't win a tie with it" with scenarios {
  in_project([], () => {
    write_file("index.js", "top1();\ntop2();\n")
    write_file("web/index.js", "web1();\nweb2();\nweb3();\n")
    write_file(
      "all.info",
      record_text("/ci/index.js", "DA:1,1 DA:2,1")
        + record_text("/ci/web/index.js", "DA:1,1 DA:2,0 DA:3,0"),
    )

    expect run_command("report --source web --assume-current all.info")
      == with_problems(nested_tie_report)
  })
}

test "--map settles a tie" with scenarios {
  in_project(namesakes_project, () => {
    (folder, path, version) =
      each((".", "src/index.js", top_stamp), ("web", "web/src/index.js", web_stamp))
    expect run_command("stamp --map .={folder} web.info")
      == CommandResult { stdout: "TN:\n{record_text(path, "{version} DA:1,1 DA:2,1")}" }
  })
}

test "one more path that fits the package settles a tie" with scenarios {
  in_project(namesakes_project, () => {
    write_file("web/src/page.js", "page();\n")
    write_file(
      "web.info",
      record_text("src/index.js", "DA:1,1 DA:2,1") + record_text("src/page.js", "DA:1,0"),
    )

    index = record_text("web/src/index.js", "{web_stamp} DA:1,1 DA:2,1")
    page = record_text("web/src/page.js", "{stamp_line("page();\n")} DA:1,0")
    expect run_command("stamp web.info") == CommandResult { stdout: "TN:\n{index}TN:\n{page}" }
  })
}

const namesakes_report = """
  Coverage by folder
    Lines          Branches     Folder
      4/5   80.0%       0/0  -  (total)
      1/2   50.0%       0/0  -  src/
      3/3  100.0%       0/0  -  web/
      3/3  100.0%       0/0  -  web/src/

  Longest untested stretches
    Lines  Where
        1  src/index.js:2

  What each suite alone reaches
    Lines  Branches  Jobs  Suite
        3         0     1  web
        1         0     1  top

  Only in web
    Lines  Branches  Where
        3         0  web/src/index.js:1-3

  Only in top
    Lines  Branches  Where
        1         0  src/index.js:1

  """

test "stamped jobs need no --map, though each fits two prefixes" with scenarios {
  in_project(namesakes_project, () => {
    write_file("top.info", "TN:top\n{record_text("src/index.js", "{top_stamp} DA:1,1 DA:2,0")}")
    write_file(
      "web.info",
      "TN:web\n{record_text("web/src/index.js", "{web_stamp} DA:1,1 DA:2,1 DA:3,1")}",
    )

    expect run_command("report {each("top.info web.info", "web.info top.info")}")
      == CommandResult { stdout: namesakes_report }
  })
}

// A job has run in web/test/, and one of its files has a namesake at the top.
const job_below_project: Project = [
  ("src/index.js", "top();\n"),
  ("src/main.js", "main();\n"),
  ("web/src/index.js", "web();\n"),
  ("web/src/a.js", "a();\n"),
  ("web/src/b.js", "b();\n"),
  ("web.info", hits_on(["../src/index.js", "../src/a.js", "../src/b.js"])),
]

test "a job whose .. may be a package is left out until --map places it" with scenarios {
  rows = "  Job       Path\n  web.info  ../src/a.js\n  web.info  ../src/b.js\n"
    + "  web.info  ../src/index.js\n"
  in_project(job_below_project, () => {
    stamped = run_command("stamp web.info")
    expect stamped.exit_code == 1 and stamped.stdout == "" and stamped.stderr.contains("uncertain")

    merged = run_command("{each("report", "check --min-lines 0")} --assume-current web.info")
    expect merged.exit_code == 1 and merged.stdout.contains("{uncertain_problem}{rows}")

    stamp_into("web.info", "--map ..=web web.info")
    expect run_command("report web.info").stdout.contains("3/3  100.0%       0/0  -  web/src/\n")
  })
}

test "a job's .. is the top if no package fits as many of its paths" with scenarios {
  in_project(job_below_project, () => {
    write_file("top.info", hits_on(["../src/index.js"]) + record_text("../src/main.js", "DA:1,0"))
    first = record_text("src/index.js", "{stamp_line("top();\n")} DA:1,1")
    second = record_text("src/main.js", "{stamp_line("main();\n")} DA:1,0")
    expect run_command("stamp top.info") == CommandResult { stdout: "TN:\n{first}TN:\n{second}" }
  })
}

// The top's index.js has a hidden namesake and an ignored one.
const unlisted_namesakes: Project = [
  (".gitignore", "dist/\n"),
  (".github/bot/index.js", "bot();\n"),
  ("dist/index.js", "built();\n"),
  ("index.js", "top();\n"),
]

const unlisted_check = """
  Coverage of the project
    Lines          Branches     File and what's untested
      1/2   50.0%       0/0  -  (total)
      0/1    0.0%       0/0  -  index.js:1
      1/1  100.0%       0/0  -  ok.c

  {uncertain_problem}  Job        Path
    bot.info   .github/bot/index.js
    dist.info  /ci/dist/index.js

  {undecided}
  """

test "a hidden or ignored file's record isn't counted or stamped as a namesake's" with scenarios {
  in_project(covered_project + unlisted_namesakes, () => {
    write_file("bot.info", hits_on([".github/bot/index.js"]))
    write_file("dist.info", hits_on(["/ci/dist/index.js"]))
    expect run_command("check --assume-current --min-lines 100 ok.info bot.info dist.info")
      == with_problems(unlisted_check)

    stamped = run_command("stamp {each("bot.info", "dist.info")}")
    expect stamped.exit_code == 1 and stamped.stdout == "" and stamped.stderr.contains("uncertain")
  })
}

const top_files_check = """
  Coverage of the project
    Lines          Branches     File and what's untested
      2/2  100.0%       0/0  -  (total)
      1/1  100.0%       0/0  -  index.js
      1/1  100.0%       0/0  -  ok.c

  PASS

  """

test "an ignored namesake makes no tie if the job's other paths show its prefix" with scenarios {
  in_project(covered_project + unlisted_namesakes, () => {
    write_file("top.info", hits_on(["/ci/index.js", "/ci/ok.c", "/ci/dist/index.js"]))
    expect run_command("check --assume-current --min-lines 100 top.info")
      == CommandResult { stdout: top_files_check }
  })
}

table Namesake      | path: Str           | is_source: Bool {
  top               | "index.js"          | true
  in_package        | "web/index.js"      | true
  in_kept_dist      | "web/dist/index.js" | true
  hidden            | ".bot/index.js"     | false
  hidden_package    | ".old/web/index.js" | false
  hidden_in_package | "web/.bot/index.js" | false
  in_ignored_dist   | "dist/index.js"     | false
  ignored           | "gen/index.js"      | false
}

test "a job that had the whole checkout has no record stamped as another file's" with scenarios {
  untested = each(Namesake.all.filter(file => file.is_source))
  first = each(Namesake.all)
  loaded: List<Namesake> = [first, each(Namesake.all[Int(first)..])]
  prefix = each("", "/ci/", "../")
  in_project([], () => {
    write_file(".gitignore", "/dist/\n/gen/index.js\n")
    for file in loaded + [untested] { write_file(file.path, "f();\n") }

    // A record's suite says which file it's really of.
    records = loaded.map(file => "TN:{file.name}\n{hits_on(["{prefix}{file.path}"])}")
    write_file("job.info", records.join(""))
    outcome = run_command("stamp job.info")
    stamped = lcov.parse(outcome.stdout)
    for record in stamped {
      expect loaded.any(
        file => file.is_source and record.suite == file.name and record.path == file.path
      )
    }

    expect outcome.exit_code
      == if 0 < stamped.size == loaded.count(file => file.is_source) { 0 } else { 1 }
  })
}

test "a path that the user mapped is stamped, though the job's prefix is tied" with scenarios {
  in_project([], () => {
    write_file(".gitignore", "dist/\n")
    for path in ["dist/index.js", "dist/main.js"] { write_file(path, "built();\n") }
    write_file("index.js", "top();\n")
    write_file("main.js", "main();\n")
    write_file("web/page.js", "page();\n")
    write_file(
      "job.info",
      hits_on(["/ci/dist/index.js", "/ci/dist/main.js"])
        + record_text("/app/page.js", "VER:r7 DA:1,3 LF:1 LH:1"),
    )

    outcome = run_command("stamp --suite web --map /app=web job.info")
    page = record_text("web/page.js", "{stamp_line("page();\n")} DA:1,3 LF:1 LH:1")
    expect outcome.exit_code == 1 and outcome.stderr.contains("uncertain")
    expect outcome.stdout == "TN:web\n{page}"
  })
}

const mapped_check = """
  Coverage of the project
    Lines          Branches     File and what's untested
      2/4   50.0%       0/0  -  (total)
      0/1    0.0%       0/0  -  src/b.js:1
      1/2   50.0%       0/0  -  web/src/a.js:2
      1/1  100.0%       0/0  -  src/a.js

  {uncertain_problem}  Job       Path
    job.info  /opt/lib/src/b.js

  {undecided}
  """

test "the longest --map places a path, and a lookalike outside them all is a problem"
    with scenarios {
  in_project([], () => {
    write_file("src/a.js", "a();\n")
    write_file("src/b.js", "b();\n")
    write_file("web/src/a.js", "w();\nx();\n")
    write_file(
      "job.info",
      hits_on(["/ci/src/a.js"])
        + record_text("/ci/pkg/src/a.js", "DA:1,1 DA:2,0")
        + hits_on(["/opt/lib/src/b.js"]),
    )

    moves = "--map /ci=. --map /ci/pkg=web"
    expect run_command("check --assume-current {moves} --min-lines 50 job.info")
      == with_problems(mapped_check)
  })
}
