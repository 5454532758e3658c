// What each suite reaches that no other does.
import ./merge { Merge }
import ./merged_file { MergedFile }

// What one suite alone reaches in one file. Each list has line numbers, in order.
pub data Contribution { path: Text, lines: List<Int> = [], branch_lines: List<Int> = [] }

pub data Suite {
  name: Text,
  jobs: Int,
  contributions: List<Contribution> = [],  // the largest first
}

// These two count what would be untested without the suite.
pub fn Suite.lines(self) -> Int { @contributions.sum(each => each.lines.size) }
pub fn Suite.branches(self) -> Int { @contributions.sum(each => each.branch_lines.size) }

// Returns every suite, beginning with the one that has the most to itself.
pub fn rank_suites(merge: Merge) -> List<Suite> {
  var suites = Map<Text, Suite>()
  for name, jobs in merge.jobs_by_suite { suites[name] = Suite { name, jobs: jobs.size } }

  for _, file in merge.files {
    for name, contribution in contributions_by_suite(file) {
      suites[name].contributions.push(contribution)
    }
  }

  for _, edit suite in suites {
    suite.contributions.sort_by(each => (-each.lines.size, -each.branch_lines.size, each.path[..]))
  }

  suites.values().sorted_by(suite => (-suite.lines(), -suite.branches(), suite.name[..]))
}

fn contributions_by_suite(file: MergedFile) -> Map<Text, Contribution> {
  var found = Map<Text, Contribution>()
  nothing = Contribution { path: file.source.path }
  for at, line in file.lines() {
    if line is some(:only(suite)) { found.get_or_insert(suite, nothing).lines.push(at + 1) }
  }

  for branch in file.branches() {
    if branch.reach is :only(suite) {
      found.get_or_insert(suite, nothing).branch_lines.push(branch.line)
    }
  }

  found
}
