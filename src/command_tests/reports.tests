// What a report shows, and how its suites are named.
import server/scenarios { CommandResult, run_command, write_file }
import ../main { in_project }
import ../samples { record_text }
import ./fixtures { elsewhere_heading, sign_project, whole_report }

test "reports on two jobs, in either order" with scenarios {
  in_project(sign_project, () => {
    jobs = each("unit.info browser.info", "browser.info unit.info ./browser.info")
    expect run_command("report --assume-current {jobs}") == CommandResult { stdout: whole_report }
  })
}

test "the first --suite that matches a job names its suite" with scenarios {
  in_project(sign_project, () => {
    jobs = "--assume-current unit.info browser.info"
    expect run_command("report {jobs} --suite 'all=*.info'").stdout
      .contains("4         2     2  all\n")

    split = run_command("report {jobs} --suite 'web=b*' --suite 'rest=*'").stdout
    expect split.contains("1  rest\n      1         1     1  web\n")
  })
}

test "--suite matches tracefiles that are named by their whole paths" with scenarios {
  in_project(sign_project, () => {
    for job in 1..=2 {
      write_file("/jobs/unit-{job}.info", record_text("src/sign.c", "DA:1,1"))
    }

    jobs = "--assume-current /jobs/unit-1.info /jobs/unit-2.info"
    expect run_command("report {jobs} --suite 'unit=/jobs/unit-*'").stdout
      .contains("1         0     2  unit\n")
  })
}

const total_source = """
  function total(xs) \{ const ys = xs.map(x => x);
    if (ys.length) \{
      return "}";
    }
    return 0;
  }
  // The end.
  function idle() \{
    return 1;
  }

  """

const functions_report = """
  Coverage by folder
    Lines         Branches         Folder
     7/10  70.0%       1/2  50.0%  (total)

  Coverage by function, most untested lines first (2 of 3 called)
    Lines          Branches         Called  Where          Function
      0/2    0.0%       0/0      -  no      total.js:8-10  idle
      3/4   75.0%       1/2  50.0%  yes     total.js:1-6   total
      3/3  100.0%       0/0      -  yes     page.py:1-5    page

  Longest untested stretches
    Lines  Where
        2  total.js:8-9
        1  total.js:3

  What each suite alone reaches
    Lines  Branches  Jobs  Suite
        7         1     1  unit

  Only in unit
    Lines  Branches  Where
        4         0  page.py:1-2,5,7
        3         1  total.js:1-2,5 and branches on 2

  """

test "a function has its own name, and its guessed end isn't misled by a string" with scenarios {
  page_source =
    "def page(n):\n    a = f\"\"\"\n# Total: \{n}\n    \"\"\"\n    return a\n\nprint(page(1))\n"
  page = record_text("/ci/page.py", "FN:1,page FNDA:1,page DA:1,1 DA:2,1 DA:5,1 DA:7,1")
  total = record_text(
    "/ci/total.js",
    "FN:1,anonymous_1 FN:1,total FN:8,idle FNDA:0,anonymous_1 FNDA:2,total FNDA:0,idle"
      + " DA:1,2 DA:2,2 DA:3,0 DA:5,2 DA:8,0 DA:9,0 BRDA:2,0,0,0 BRDA:2,0,1,2",
  )

  in_project([("page.py", page_source), ("total.js", total_source)], () => {
    write_file("unit.info", "TN:unit\n{page}{total}")
    expect run_command("report --assume-current unit.info")
      == CommandResult { stdout: functions_report }
  })
}

const shortened_report = """
  Coverage by folder
    Lines         Branches     Folder
      4/8  50.0%       0/0  -  (total)
      4/8  50.0%       0/0  -  src/
      0/2   0.0%       0/0  -  src/old/

  Longest untested stretches
    Lines  Where
        2  src/old/b.c:1-2
    and 2 more, which --all lists

  Files that no job loaded
    Lines  File
        2  src/old/b.c

  What each suite alone reaches
    Lines  Branches  Jobs  Suite
        2         0     2  unit
        1         0     1  web

  Only in unit
    Lines  Branches  Where
        2         0  src/a.c:2,...

  Only in web
    Lines  Branches  Where
        1         0  src/a.c:5

  {elsewhere_heading}  Job               Path
    jobs/unit-1.info  /usr/include/stdio.h

  """

test "--top shortens the lists of places, but not those of folders and suites" with scenarios {
  first = record_text("/ci/1/src/a.c", "DA:1,1 DA:2,1 DA:3,0 DA:4,0 DA:5,0 DA:6,0")
  second = record_text(`D:\a\app\src\a.c`, "DA:1,1 DA:2,1 DA:3,0 DA:4,1 DA:5,0 DA:6,0")
  web = record_text("./src/a.c", "DA:1,1 DA:2,0 DA:3,0 DA:4,0 DA:5,1 DA:6,0")
  in_project([], () => {
    write_file("src/a.c", "a();\nb();\nc();\nd();\ne();\nf();\n")
    write_file("src/old/b.c", "g();\nh();\n")
    write_file(
      "jobs/unit-1.info",
      "TN:first\n{first}" + record_text("/usr/include/stdio.h", "DA:9,1"),
    )
    write_file("jobs/unit-2.info", second)
    write_file("jobs/web.info", "TN:web\n{web}")

    jobs = "jobs/unit-2.info jobs/web.info jobs/unit-1.info"
    expect run_command("report --assume-current --suite 'unit=jobs/unit-*' --top 1 {jobs}")
      == CommandResult { stdout: shortened_report }
  })
}
