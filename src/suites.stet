// What each suite reaches that no other does.
import ./coverage { Reach }
import ./merge { Merge }
import ./merged_file { MergedFile }

// What one suite alone reaches in one file. Each list has line numbers, in order.
pub data Contribution { path: Text, lines: List<Int> = [], branch_lines: List<Int> = [] }

pub data Suite {
  name: Text,
  jobs: Int,
  contributions: List<Contribution> = [],  // the largest first
}

// These two count what would be untested without the suite.
pub fn Suite.lines(self) -> Int { @contributions.sum(each => each.lines.size) }
pub fn Suite.branches(self) -> Int { @contributions.sum(each => each.branch_lines.size) }

// Returns every suite, beginning with the one that has the most to itself.
pub fn rank_suites(merge: Merge) -> List<Suite> {
  var suites = Map<Text, Suite>()
  for name, jobs in merge.jobs_by_suite { suites[name] = Suite { name, jobs: jobs.size } }

  for _, file in merge.files {
    for name, contribution in contributions_by_suite(file) {
      suites[name].contributions.push(contribution)
    }
  }

  for _, edit suite in suites {
    suite.contributions.sort_by(each => (-each.lines.size, -each.branch_lines.size, each.path[..]))
  }

  suites.values().sorted_by(suite => (-suite.lines(), -suite.branches(), suite.name[..]))
}

fn contributions_by_suite(file: MergedFile) -> Map<Text, Contribution> {
  // A suite is credited with just the lines and branches that it alone reaches.
  claim if file.lines() returns lines {
    every suite: Text {
      lines_of(result, suite)
        == range_list(0, lines.size).filter(at => is_only(lines[at], suite)).map(at => at + 1)
    }
  }

  claim if file.branches() returns branches {
    every suite: Text {
      branch_lines_of(result, suite)
        == branches.filter(branch => is_only(branch.reach, suite)).map(branch => branch.line)
    }
  }

  claim every _, contribution in result { contribution.path == file.source.path }

  var found = Map<Text, Contribution>()
  nothing = Contribution { path: file.source.path }
  lines = file.lines()
  for at, line in lines {
    invariant every suite: Text {
      branch_lines_of(found, suite).size == 0
        and lines_of(found, suite)
          == range_list(0, at).filter(each => is_only(lines[each], suite)).map(each => each + 1)
    }

    if line is some(:only(suite)) { found.get_or_insert(suite, nothing).lines.push(at + 1) }
  }

  branches = file.branches()
  spec with_lines = found
  for at, branch in branches {
    invariant every suite: Text { lines_of(found, suite) == lines_of(with_lines, suite) }
    invariant every suite: Text {
      branch_lines_of(found, suite)
        == branches[..at].filter(each => is_only(each.reach, suite)).map(each => each.line)
    }

    if branch.reach is :only(suite) {
      found.get_or_insert(suite, nothing).branch_lines.push(branch.line)
    }
  }

  found
}

spec fn is_only(reach: Reach?, suite: Str) -> Bool { reach is some(:only(name)) and name == suite }

spec fn lines_of(found: Map<Text, Contribution>, suite: Str) -> [Int] {
  if found.get(suite) is some(contribution) { contribution.lines } else { [] }
}

spec fn branch_lines_of(found: Map<Text, Contribution>, suite: Str) -> [Int] {
  if found.get(suite) is some(contribution) { contribution.branch_lines } else { [] }
}
