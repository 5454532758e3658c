import ./job { Job }
import ./lcov { Record }
import ./locate { Locator }
import ./samples { record_of }
import ./source { Source }

fn suites_of(jobs: [(Str, Str)]) -> List<Suite> {
  source = Source("a.c", "a;\nb;\nc;\nd; // LCOV_EXCL_LINE\n")
  var merge = Merge(Locator(["a.c"], []), [source], Set(), :assume_current)
  for at, (suite, body) in jobs {
    merge.add(Job { name: "{at}", suite, records: [record_of(body)] })
  }

  merge.finish()
  rank_suites(merge)
}

test "a suite has to itself what only its own jobs reach" {
  suites = suites_of([
    ("smoke", "DA:1,1 DA:4,1"),
    ("unit", "DA:1,1 DA:2,1 BRDA:1,0,0,1"),
    ("unit", "DA:2,1 DA:3,1"),
    ("browser", "DA:1,1 DA:2,0 BRDA:1,0,0,1 BRDA:1,0,1,1"),
  ])

  expect suites == [
    Suite { name: "unit", jobs: 2, contributions: [Contribution { path: "a.c", lines: [2, 3] }] },
    Suite {
      name: "browser",
      jobs: 1,
      contributions: [Contribution { path: "a.c", branch_lines: [1] }],
    },
    Suite { name: "smoke", jobs: 1 },
  ]
}

test "branches break a tie in lines, and then names do" {
  paths: List<Text> = ["a.c", "b.c", "c.c"]
  var merge =
    Merge(Locator(paths, []), paths.map(path => Source(path, "a;\nb;\n")), Set(), :assume_current)
  for (suite, path, body) in [
    ("x", "a.c", "DA:1,1"),
    ("x", "b.c", "DA:1,1"),
    ("x", "c.c", "DA:1,1 BRDA:1,0,0,1"),
    ("p", "a.c", "BRDA:2,0,0,0"),
    ("q", "a.c", "BRDA:2,0,1,1"),
    ("o", "a.c", "DA:2,0"),
  ] {
    merge.add(Job { name: suite, suite, records: [Record { ..record_of(body), path }] })
  }

  merge.finish()
  suites = rank_suites(merge)
  expect suites.map(suite => suite.name) == ["x", "q", "o", "p"]
  expect suites[0].contributions.map(each => each.path) == ["c.c", "a.c", "b.c"]
}
