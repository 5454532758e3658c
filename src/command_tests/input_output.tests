// Tracefiles of each style, input that can't be used, and output that can't be shown or written.
import codec
import server/scenarios { run_command, start_command, write_file }
import ../main { in_project }
import ../md5
import ../samples { record_text }
import ./fixtures { refused, sign_project, stamp_into }

// A thorough run damages these tracefiles, which between them have every kind of line.
test "stamps and reports tracefiles in the styles of Node and lcov 2.2" with scenarios {
  node = "FN:1,sign FN:6,twice FNDA:1,sign FNDA:0,twice FNF:2 FNH:1 BRDA:1,0,0,1 BRDA:3,1,0,0 BRF:2"
  lcov = "VER:r12 FNL:0,1,5 FNA:0,1,sign BRDA:2,e0,1,- MCDC:2,1,t,1,0,n DA:3,1 LF:1 LH:1"
  checksum = codec.base64(md5.digest("  return 1;"))
  in_project(sign_project, () => {
    write_file("node.info", "TN:\n{record_text("src/sign.c", "{node} BRH:1 DA:1,1 DA:3,0")}")
    write_file("lcov.info", "TN:c\n{record_text("/ci/src/sign.c", "{lcov} DA:4,1,{checksum}")}")
    stamp_into("stamped.info", "lcov.info")
    outcome = run_command("report --assume-current node.info stamped.info")
    expect outcome.exit_code == 0
    expect outcome.stdout.contains("3/6  50.0%       1/3  33.3%  (total)")
  })
}

test "input that can't be used stops the run before anything is printed" with scenarios {
  in_project(sign_project, () => {
    write_file("cut.info", "SF:src/sign.c\nDA:1,1")
    expect run_command("report unit.info cut.info")
      == refused("cut.info:2: a record has no end_of_record, so the file may have been cut short")
    expect run_command("report x") == refused(`"x": no such file or folder`)
    expect run_command("report unit.info --source x") == refused(`"x": no such file or folder`)
    expect run_command("report unit.info --exclude src")
      == refused("found no source files (check --source, --include and --exclude)")
    expect run_command(each("", "report", "report unit.info --exclude '['")).exit_code == 2
  })
}

test "a name can't send control characters to the terminal" with scenarios {
  in_project(sign_project, () => {
    write_file("src/a\u{1b}[2J.c", "int a;")
    write_file("x.info", "TN:\u{1b}[2J\n{record_text("src/sign.c", "DA:1,1")}")
    expect not run_command("report --assume-current x.info").stdout.has(0x1b)
  })
}

test "a reader that goes away ends the tool with 141" with scenarios {
  in_project(sign_project, () => {
    process = start_command("report --assume-current unit.info")
    process.close_output()
    expect process.wait_for_exit(1m) == 141
  })
}

test "a tracefile that's cut after a whole line of a record stops the run" with scenarios {
  in_project([("a.c", "a();\nb();\n")], () => {
    write_file("unit.info", record_text("a.c", "DA:1,1 DA:2,0"))
    write_file("cut.info", "SF:a.c\nDA:1,1\n")
    expect run_command("report --assume-current unit.info cut.info")
      == refused("cut.info:3: a record has no end_of_record, so the file may have been cut short")
  })
}
