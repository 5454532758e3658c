// Chooses a job's prefix: the one move that's used for each path that the user hasn't mapped.
part of locate

// A tie of either kind leaves the job with no prefix. They differ only in which of its paths are
// then uncertain, and which are elsewhere.
type Prefix =
  | known(Move)
  | tied_in_vote     // no move won, as when no path has a vote
  | tied_after_vote  // a move won, but one that the vote can't weigh fits the job as well

fn Locator.choose_prefix(self, paths: [NormalPath], unlisted: Set<Text>, ties: Ties) -> Prefix {
  // There's no vote if the user has said where the job had the source folder.
  claim if @has_mapped_top(paths) { result is :known(top) and @moves.has(top) }

  claim if ties is :refuse and not @has_mapped_top(paths) and @ballots(paths) returns ballots {
    if is_tied(ballots) { result is :tied_in_vote }
  }

  // The vote's winner is the prefix just if it doesn't tie afterward.
  claim if not @has_mapped_top(paths)
      and @ballots(paths) returns ballots
      and elect(ballots, ties) returns some(winner)
      and @ties_after_vote(winner, paths, unlisted, ties) returns is_matched {
    result == if is_matched { :tied_after_vote } else { :known(winner) }
  }

  if @moves.first_where(move => paths.any(path => @finds_top(move, path))) is some(top) {
    return :known(top)
  }

  winner = elect(@ballots(paths), ties) else return :tied_in_vote
  if @ties_after_vote(winner, paths, unlisted, ties) { :tied_after_vote } else { :known(winner) }
}

// Says whether `move` shows where a job that has this path had the whole source folder.
fn Locator.finds_top(self, move: Move, path: NormalPath) -> Bool {
  move.to.is_empty() and move.apply(path) is some(name) and @files.has(name)
}

pub spec fn Locator.has_mapped_top(self, paths: [NormalPath]) -> Bool {
  @moves.any(move => paths.any(path => @finds_top(move, path)))
}

// A path has one say, however many records have it.
pub fn Locator.ballots(self, paths: [NormalPath]) -> List<Set<Move>> {
  Set.of(paths).map(path => @ballot(path))
}

// Returns the moves that `path` votes for. A path that the user has placed still votes, for the
// moves that put it there. Otherwise a library's lookalike could be the only voter left, and win.
fn Locator.ballot(self, path: NormalPath) -> Set<Move> {
  fitting = @moves_that_fit(path.text)
  chosen = @users_move(path) else return Set.of(fitting)
  if not (chosen.apply(path) is some(moved) and @files.has(moved)) { return Set() }

  // Reading /ci/src/ as src/ is a part of removing /ci/, so the two mustn't tie.
  agreeing = fitting.filter(move => move.apply(path) == chosen.apply(path))
  is_part = agreeing.any(move => move.to.is_empty() and chosen.from == move.from + chosen.to)
  Set.of(if is_part { agreeing } else { agreeing + [chosen] })
}

// A ballot has no move to a hidden or ignored file, and none that reads .. as a package. Such moves
// can't win, but they can tie with the winner.
fn Locator.ties_after_vote(
  self,
  winner: Move,
  paths: [NormalPath],
  unlisted: Set<Text>,
  ties: Ties,
) -> Bool {
  // A move that the user gave is never in doubt.
  claim if result { not @moves.has(winner) }

  if ties is :prefer_outer or @moves.has(winner) { return false }

  voters = Set.of(paths)
  @ties_with_shorter(winner, voters, unlisted) or @ties_with_package(winner, voters)
}

// Says whether removing less, or nothing, leads as many paths to files, listed or not.
fn Locator.ties_with_shorter(
  self,
  winner: Move,
  paths: Set<NormalPath>,
  unlisted: Set<Text>,
) -> Bool {
  score = @score(winner, paths, unlisted)
  name_starts(winner.from).any(end => {
    shorter = Move { from: winner.from[..end], to: "" }
    shorter != winner and @score(shorter, paths, unlisted) >= score
  })
}

// Says whether reading the winner's leading .. as some package leads as many paths to files. A
// package is scored by its listed files alone, so the winner is too.
fn Locator.ties_with_package(self, winner: Move, paths: Set<NormalPath>) -> Bool {
  (levels, _) = split_climb(winner.from)
  levels > 0
    and @package_scores(levels, paths).max() is some(best)
    and best >= @score(winner, paths, Set())
}

// Counts the paths that `move` leads to files, whether or not they're listed.
fn Locator.score(self, move: Move, paths: Set<NormalPath>, unlisted: Set<Text>) -> Int {
  paths.count(path => {
    name = move.apply(path) else return false
    (@files.has(name) or unlisted.has(name)) and @may_lead(path, name)
  })
}

// As in the vote, a path that the user has placed speaks only for the moves that put it there.
fn Locator.may_lead(self, path: NormalPath, name: Str) -> Bool {
  chosen = @users_move(path) else return true
  chosen.apply(path) == name
}

// Returns each package's score, if it's the folder that's `levels` above the job's. Trying each
// package on each path would be too slow in a large project.
fn Locator.package_scores(self, levels: Int, paths: Set<NormalPath>) -> List<Int> {
  // Counts the paths that climb so many levels past the package, and then fit in a folder.
  var counts = Map<(Int, Text), Int>()
  for path in paths {
    (climb, rest) = split_climb(path.text)
    if climb < levels { continue }
    for move in @moves_that_fit(rest) {
      if move.from.is_empty() and @may_lead(path, move.to + rest) {
        counts.increment((climb - levels, move.to))
      }
    }
  }

  @packages.map(folder => {
    var score = 0
    for further, end in name_starts(folder).reversed() {
      score += counts.get((further, folder[..end])) else 0
    }

    score
  })
}
