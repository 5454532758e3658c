// Which files and lines count: extensions, --include, --exclude, comments and exclusion marks.
import server/scenarios { CommandResult, run_command, write_file }
import ../main { Project, in_project }
import ../samples { record_text }
import ./fixtures {
  covered_project, sign_project, stamp_into, stray_mark_problem, unknown_language_problem,
  with_problems,
}

test "options choose the files that count" with scenarios {
  in_project(sign_project, () => {
    report = "report --assume-current unit.info"
    expect run_command("{report} --exclude old").stdout.contains(" 3/6 ")
    expect not run_command("{report} --exclude old").stdout.contains("unused.c")
    expect run_command("{report} --include 'unit.*'").stdout.contains("  unit.info\n")
    expect not run_command("{report} --source src").stdout.contains("src/")
    expect run_command("{report} --map /ci/1=elsewhere").stdout.contains(" 0/9 ")
    expect run_command("{report} --top 0").stdout.contains("and 1 more, which --all lists")
    expect run_command("{report} --top 0 --all").stdout.contains("unused.c")
  })
}

// A job has a record of v.inl, and none of OLD.CPP or run.sh.
const odd_extensions_project: Project = [
  ("src/a.cpp", "a();\nb();\n"),
  ("src/v.inl", "c();\nd();\ne();\n"),
  ("src/OLD.CPP", "// Old code.\nf();\ng();\n"),
  ("src/run.sh", "echo 1\n"),
  (
    "u.info",
    record_text("/ci/src/a.cpp", "DA:1,1 DA:2,1")
      + record_text("/ci/src/v.inl", "DA:1,0 DA:2,0 DA:3,0"),
  ),
]

const known_files_report = """
  Coverage by folder
    Lines         Branches     Folder
      2/4  50.0%       0/0  -  (total)
      2/4  50.0%       0/0  -  src/

  Longest untested stretches
    Lines  Where
        2  src/OLD.CPP:2-3

  Files that no job loaded
    Lines  File
        2  src/OLD.CPP

  What each suite alone reaches
    Lines  Branches  Jobs  Suite
        2         0     1  u.info

  Only in u.info
    Lines  Branches  Where
        2         0  src/a.cpp:1-2

  """

test "a record that's left out for its file's extension is a problem" with scenarios {
  in_project(odd_extensions_project, () => {
    rows = "  Job     Path\n  u.info  /ci/src/v.inl\n"
    expect run_command("report --assume-current u.info")
      == with_problems("{known_files_report}\n{unknown_language_problem}{rows}")
  })
}

test "a record of an unknown extension can be excluded, or stamped and included" with scenarios {
  in_project(odd_extensions_project, () => {
    expect run_command("report --assume-current --exclude '*.inl' u.info")
      == CommandResult { stdout: known_files_report }

    stamp_into("u.info", "u.info")
    outcome = run_command("report --include '*.inl' u.info")
    expect outcome.exit_code == 0 and outcome.stdout.contains("2/7  28.5%       0/0  -  (total)")
  })
}

table Extension | text: Str | is_known: Bool {
  lower         | ".cpp"    | true
  upper         | ".CPP"    | true
  unknown       | ".inl"    | false
  missing       | ""        | false
}

// A file with one untested line, and which of the job and the options name it.
data Extra { extension: Extension, is_loaded: Bool, is_included: Bool, is_excluded: Bool }

test "with exit code 0, each file that a job loaded is in the total, unless it's excluded" (
  extras: [Extra; 3],
) with scenarios {
  in_project([], () => {
    write_file("main.c", "f();\n")
    var tracefile = record_text("/ci/main.c", "DA:1,1"), options = ""
    for at, extra in extras {
      name = "extra{at}{extra.extension.text}"
      write_file(name, "f();\n")
      if extra.is_loaded { tracefile.add(record_text("/ci/{name}", "DA:1,0")) }
      if extra.is_included { options.add(" --include {name}") }
      if extra.is_excluded { options.add(" --exclude {name}") }
    }

    write_file("job.info", tracefile)
    stamp_into("job.info", "job.info")
    outcome = run_command("report job.info{options}")

    wanted = extras.filter(extra => not extra.is_excluded)
    counted = wanted.filter(extra => extra.extension.is_known or extra.is_included)
    is_whole = counted.count(extra => extra.is_loaded) == wanted.count(extra => extra.is_loaded)
    expect outcome.stdout.lines()[2].trim().starts_with("1/{1 + counted.size} ")
    expect outcome.exit_code == if is_whole { 0 } else { 1 }
  })
}

const headers_source = """
  // One ` opens nothing here.
  // A note.
  const headers = `
  /*
    X-Frame-Options: DENY
  `;
  function charge(n) \{
    return n * 2;
  }
  const sources = "**/x.js";
  // The end.

  """

const strings_check = """
  Coverage of the project
    Lines          Branches     File and what's untested
     1/17    5.8%       0/0  -  (total)
      0/7    0.0%       0/0  -  h.js:3-8,10
      0/4    0.0%       0/0  -  page.py:1-4
      0/3    0.0%       0/0  -  bill.rb:2-4
      0/1    0.0%       0/0  -  fee.lua:2
      0/1    0.0%       0/0  -  tax.jl:2
      1/1  100.0%       0/0  -  ok.c

  FAIL: lines are below 10.0%

  """

test "code that only looks like a comment is untested if no job loaded it" with scenarios {
  in_project(covered_project, () => {
    write_file("h.js", headers_source)
    write_file("page.py", "def page(n):\n    return f\"\"\"\n# Total: \{n * 2}\n\"\"\"\n#======\n")
    write_file("bill.rb", "# A note.\nputs <<TEXT\n#\{charge(1)}\nTEXT\n")
    write_file("fee.lua", "-- A note.\n--[[ old ]] charge(1)\n")
    write_file("tax.jl", "# A note.\n#= old =# charge(1)\n")
    expect run_command("check --min-lines 10 ok.info")
      == CommandResult { exit_code: 4, stdout: strings_check }
  })
}

test "a stray mark is a problem, and a system header isn't" with scenarios {
  in_project(sign_project, () => {
    write_file(
      "x.info",
      record_text("src/sign.c", "DA:1,1") + record_text("/usr/stdio.h", "DA:9,1"),
    )
    expect run_command("report --assume-current x.info").exit_code == 0

    write_file("stray.c", "int a;\n// LCOV_EXCL_START\nint b;\n")
    outcome = run_command("report --assume-current x.info")
    expect outcome.exit_code == 1
    expect outcome.stdout.ends_with(
      "{stray_mark_problem}  Mark             Where\n  LCOV_EXCL_START  stray.c:2\n"
    )
  })
}

const marked_source = """
  a();
  b(); // LCOV_EXCL_START
  c();
  d(); // LCOV_EXCL_STOP
  if (e) f(); // LCOV_EXCL_BR_LINE
  if (g) h();
  // LCOV_EXCL_START
  i();

  """

const marked_report = """
  Coverage by folder
    Lines         Branches         Folder
      2/5  40.0%       1/2  50.0%  (total)

  Longest untested stretches
    Lines  Where
        2  a.c:1-4
        1  a.c:8

  What each suite alone reaches
    Lines  Branches  Jobs  Suite
        2         1     1  unit.info

  Only in unit.info
    Lines  Branches  Where
        2         1  a.c:5-6 and branches on 6

  {stray_mark_problem}  Mark             Where
    LCOV_EXCL_START  a.c:7

  """

test "a section stops short of its last line's code, and a stray start excludes nothing"
    with scenarios {
  hits = "DA:1,0 DA:2,1 DA:3,0 DA:4,0 DA:5,1 DA:6,1 DA:8,0"
    + " BRDA:3,0,0,0 BRDA:5,0,0,0 BRDA:5,0,1,1 BRDA:6,0,0,0 BRDA:6,0,1,1"
  in_project([("a.c", marked_source), ("unit.info", record_text("a.c", hits))], () => {
    expect run_command("report --assume-current unit.info") == with_problems(marked_report)
  })
}

const doubtful_check = """
  Coverage of the project
    Lines          Branches     File and what's untested
      1/7   14.2%       0/0  -  (total)
      0/3    0.0%       0/0  -  doubt.jsx:2-3,5
      0/2    0.0%       0/0  -  open.c:2-3
      0/1    0.0%       0/0  -  closed.c:3
      1/1  100.0%       0/0  -  ok.c

  PASS

  """

test "a comment counts if it's never closed, or is below a quote that's in doubt" with scenarios {
  in_project(covered_project, () => {
    write_file("closed.c", "/* One,\n   two. */\n/* Three. */ f();\n}\n")
    write_file("open.c", "// A note.\n/* Never closed.\ng();\n")
    write_file("doubt.jsx", "// Above.\nconst key = <kbd>`</kbd>;\n// Below.\n\nshow(key);\n")
    expect run_command("check --min-lines 10 ok.info") == CommandResult { stdout: doubtful_check }
  })
}
