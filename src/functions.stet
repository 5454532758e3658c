// Coverage by function.
import ./coverage { Reach, is_reached }
import ./extent { guess_last_line }
import ./lcov { Function }
import ./merged_file { BranchReach, MergedFile }
import ./source { Line }
import ./tally { Tally }

// A function's tallies take in any functions that are nested in it.
pub data FunctionCoverage {
  path: Text,
  name: Text,
  first_line: Int,
  last_line: Int,
  is_called: Bool,
  lines: Tally,
  branches: Tally,
}

// Functions that start on the same line, as a template's instances do, count as one. A function is
// left out if its first line is excluded.
pub fn tally_functions(file: MergedFile) -> List<FunctionCoverage> {
  claim if file.lines() returns lines and file.branches() returns branches {
    every function in result { is_tallied(function, file, lines, branches) }
  }

  claim every function in file.counted.functions {
    file.source.lines.get(function.first_line - 1)?.is_excluded == true
      or result.any(each => each.first_line == function.first_line)
  }

  lines = file.lines()
  branches = file.branches()
  var found = List<FunctionCoverage>()
  groups = file.counted.functions.keys().group_by(function => function.first_line)
  first_lines = Set.of(groups.keys())
  for first_line, aliases in groups {
    invariant every function in found { is_tallied(function, file, lines, branches) }

    if file.source.lines[first_line - 1].is_excluded { continue }

    last_line = last_line_of(first_line, aliases, file.source.lines, first_lines)
    found.push(FunctionCoverage {
      path: file.source.path,
      name: best_name(aliases),
      first_line,
      last_line,
      is_called: file.counted.coverage.points[:function(first_line)].is_covered(),
      lines: Tally.of(lines[first_line - 1..last_line]),
      branches: tally_branches(branches, first_line, last_line),
    })
  }

  found.sorted_by(function => function.first_line)
}

// Says whether a function's numbers are those of the lines from its first to its last.
spec fn is_tallied(
  function: FunctionCoverage,
  file: MergedFile,
  lines: [Reach?],
  branches: [BranchReach],
) -> Bool {
  (first, last) = (function.first_line, function.last_line)
  function.path == file.source.path
    and 1 <= first <= last <= lines.size
    and file.source.lines.get(first - 1)?.is_excluded == false
    and function.is_called == is_reached(file.counted.coverage.points.get(:function(first)))
    and function.lines.total == lines[first - 1..last].count(line => line is not none)
    and function.lines.covered == lines[first - 1..last].count(line => is_reached(line))
    and is_tally_between(function.branches, branches, first, last)
}

spec fn is_tally_between(tally: Tally, branches: [BranchReach], first: Int, last: Int) -> Bool {
  tally.total == branches.count(branch => first <= branch.line <= last)
    and tally.covered
      == branches.count(branch => first <= branch.line <= last and branch.reach is not :nobody)
}

fn tally_branches(branches: [BranchReach], first: Int, last: Int) -> Tally {
  proved require every i in 1..branches.size { branches[i - 1].line <= branches[i].line }
  claim is_tally_between(result, branches, first, last)

  from = branches.partition_point(branch => branch.line < first)
  to = branches.partition_point(branch => branch.line <= last)
  prove every j in 0..branches.size {
    every i in 0..j { branches[i].line <= branches[j].line }
  }

  prove every at, branch in branches { (from <= at < to) == (first <= branch.line <= last) }
  Tally.of(branches[from..to].map(branch => some(branch.reach)))
}

fn best_name(aliases: [Function]) -> Text {
  best = aliases.min_by(alias => (is_made_up(alias.name), alias.name.size, alias.name[..]))
  best?.name else panic("a group is never empty")
}

// JavaScript's tools number the functions that have no name.
fn is_made_up(name: Str) -> Bool {
  name.trim_prefix("(").trim_suffix(")").strip_prefix("anonymous_")?.parse_digits(10) is not none
}

// A record's last line may be out of range, if a macro or an include ends the function.
fn last_line_of(first_line: Int, aliases: [Function], lines: [Line], first_lines: Set<Int>) -> Int {
  claim first_line <= result

  declared = aliases.filter_map(alias => alias.last_line)
  declared.filter(last => first_line <= last <= lines.size).max()
    else guess_last_line(first_line, lines, first_lines)
}
