// What a report shows, and how its suites are named.
import server/scenarios { CommandResult, run_command, write_file }
import ../main { in_project }
import ../samples { record_text }
import ./fixtures { sign_project, whole_report }

test "reports on two jobs, in either order" with scenarios {
  in_project(sign_project, () => {
    jobs = each("unit.info browser.info", "browser.info unit.info ./browser.info")
    expect run_command("report --assume-current {jobs}") == CommandResult { stdout: whole_report }
  })
}

test "the first --suite that matches a job names its suite" with scenarios {
  in_project(sign_project, () => {
    jobs = "--assume-current unit.info browser.info"
    expect run_command("report {jobs} --suite 'all=*.info'").stdout
      .contains("4         2     2  all\n")

    split = run_command("report {jobs} --suite 'web=b*' --suite 'rest=*'").stdout
    expect split.contains("1  rest\n      1         1     1  web\n")
  })
}

test "--suite matches tracefiles that are named by their whole paths" with scenarios {
  in_project(sign_project, () => {
    for job in 1..=2 {
      write_file("/jobs/unit-{job}.info", record_text("src/sign.c", "DA:1,1"))
    }

    jobs = "--assume-current /jobs/unit-1.info /jobs/unit-2.info"
    expect run_command("report {jobs} --suite 'unit=/jobs/unit-*'").stdout
      .contains("1         0     2  unit\n")
  })
}
