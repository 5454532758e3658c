import ./locate { Locator }
import ./merge { Job }
import ./samples { record_of }
import ./source { Source }

fn suites_of(jobs: [(Str, Str)]) -> List<Suite> {
  source = Source("a.c", "a;\nb;\nc;\nd; // LCOV_EXCL_LINE\n")
  var merge = Merge(Locator(["a.c"], []), [source], Set(), :assume_current)
  for at, (suite, body) in jobs {
    merge.add(Job { name: "{at}", suite, records: [record_of(body)] })
  }

  rank_suites(merge)
}

test "a suite has to itself what only its own jobs reach" {
  suites = suites_of([
    ("smoke", "DA:1,1 DA:4,1"),
    ("unit", "DA:1,1 DA:2,1 BRDA:1,0,0,1"),
    ("unit", "DA:2,1 DA:3,1"),
    ("browser", "DA:1,1 DA:2,0 BRDA:1,0,0,1 BRDA:1,0,1,1"),
  ])

  expect suites == [
    Suite { name: "unit", jobs: 2, contributions: [Contribution { path: "a.c", lines: [2, 3] }] },
    Suite {
      name: "browser",
      jobs: 1,
      contributions: [Contribution { path: "a.c", branch_lines: [1] }],
    },
    Suite { name: "smoke", jobs: 1 },
  ]
}
