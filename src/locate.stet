// Matches the paths in a job's records to the files in the source folder.
//
// One path isn't enough to go by: /cargo/serde/src/lib.rs ends in src/lib.rs just as the project's
// own file does. So a job's paths vote on where the job had the source folder, and then all of them
// are read that way.
import ./file_paths { NormalPath, is_absolute, name_starts, split_climb }
import ./moves { Move }
import ./vote { Ties, elect, is_tied }

pub type Place =
  | file(Text)
  | elsewhere  // a library, a system header, or a file that's generated or gone
  | uncertain  // named like a source file, but not where the job's other paths are

pub type Locator {
  pub readonly files: Set<Text>,
  folders_by_ending: Map<Text, List<Text>>,  // for a/b/c, "b/c" has "a/" and "c" has "a/b/"
  packages: Set<Text>,                       // for a/b/c, "a/" and "a/b/"
  moves: List<Move>,                         // the user's, which overrule the vote
}
  claim every j in 0..@moves.size {
    every i in 0..j { @moves[i].from.size >= @moves[j].from.size }
  }

pub fn Locator.new(files: [Text], take moves: List<Move>) -> Locator {
  claim every name: Text { result.files.has(name) == files.has(name) }
  claim is_permutation(result.moves, old moves)

  var folders_by_ending = Map<Text, List<Text>>(), packages = Set<Text>()
  for file in files {
    for at in name_starts(file)[1..] {
      folders_by_ending.get_or_insert(file[at..], []).push(file[..at])
      packages.add(file[..at])
    }
  }

  moves.sort_by(move => -move.from.size)
  Locator { files: Set.of(files), folders_by_ending, packages, moves }
}

// Finds the place of each of one job's paths, by its spelling. `unlisted` has the hidden and
// ignored files that those end in.
pub fn Locator.places(
  self,
  spellings: [Text],
  unlisted: Set<Text>,
  ties: Ties,
) -> Map<Text, Place> {
  // Every path has a place, and all of them are read with the same prefix. But if that has a rival,
  // then only the user's moves lead to a file.
  claim if @infer_move(paths_of(spellings), ties) returns inferred
      and @has_rival(inferred, paths_of(spellings), unlisted, ties) returns has_rival {
    every spelled in spellings {
      path = NormalPath(spelled)
      if has_rival {
        result.get(spelled) is some(place)
          and if @is_mapped(path) {
            place == @place(path, none)
          } else {
            place is :uncertain or (place is :elsewhere and @place(path, none) is :elsewhere)
          }
      } else {
        result.get(spelled) == @place(path, inferred)
      }
    }
  }

  // Once the user has mapped the job's source folder, nothing is guessed: a path that no move of
  // theirs places is counted only if it's a source file's whole name.
  claim if @has_mapped_top(paths_of(spellings)) {
    every spelled in spellings {
      path = NormalPath(spelled)
      if @users_move(path) is none and result.get(spelled) is some(:file(name)) {
        name == path.text
      }
    }
  }

  paths = spellings.map(spelled => NormalPath(spelled))
  inferred = @infer_move(paths, ties)
  has_rival = @has_rival(inferred, paths, unlisted, ties)
  var places = Map<Text, Place>()
  for at, path in paths {
    places[spellings[at]] = if has_rival {
      @place_among_rivals(path)
    } else {
      @place(path, inferred)
    }
  }

  places
}

pub spec fn paths_of(spellings: [Text]) -> [NormalPath] {
  spellings.map(spelled => NormalPath(spelled))
}

// As in any tie, a path is uncertain even if only the rival would place it.
fn Locator.place_among_rivals(self, path: NormalPath) -> Place {
  claim if @users_move(path) is none {
    result is :uncertain or (result is :elsewhere and @place(path, none) is :elsewhere)
  } else {
    result == @place(path, none)
  }

  if @users_move(path) is none and @folders_by_ending.has(split_climb(path.text).1) {
    return :uncertain
  }

  @place(path, none)
}

fn Locator.place(self, path: NormalPath, inferred: Move?) -> Place {
  claim if result is :file(name) { @files.has(name) }

  // The user's move has the last word.
  claim if @users_move(path) is some(chosen) {
    chosen.apply(path) is some(moved)
      and result == if @files.has(moved) { :file(moved) } else { :elsewhere }
  }

  // Any other path is counted for a file only if the job's prefix leads there, or if it's that
  // file's whole name. So a lookalike outside the prefix never is, and nor is any path in a job
  // that has no prefix.
  claim if @users_move(path) is none and result is :file(name) {
    inferred is some(move)
      and (move.apply(path) == name or (move.to.is_empty() and path.text == name))
  }

  claim if @users_move(path) is none and inferred is some(move) and @moves.has(move) {
    if result is :file(name) { name == path.text }
  }

  // A source file under the job's prefix is always found.
  claim if @users_move(path) is none
      and inferred is some(move)
      and move.apply(path) is some(moved) {
    if @files.has(moved) and not moved.starts_with("../") { result == :file(moved) }
  }

  // A path outside the prefix is never passed over as a library's if it ends like a source file's.
  claim if @users_move(path) is none and inferred?.apply(path) is none and result is :elsewhere {
    every at in name_starts(path.text) { not @files.has(path.text[at..]) }
  }

  if @users_move(path)?.apply(path) is some(moved) { return @look_up(moved) }

  // A path that climbs out of the job's prefix isn't under it.
  if inferred?.apply(path) is some(moved) and not moved.starts_with("../") {
    return @look_up(moved)
  }

  // A job may mix absolute paths with paths from the top of the source folder.
  if inferred is some(move)
      and is_absolute(move.from)
      and move.to.is_empty()
      and @files.has(path.text) {
    return :file(path.text)
  }

  if @moves_that_fit(path.text).is_empty() { :elsewhere } else { :uncertain }
}

fn Locator.look_up(self, name: Str) -> Place {
  if @files.has(name) { :file(name) } else { :elsewhere }
}

fn Locator.users_move(self, path: NormalPath) -> read Move? {
  claim (result is none) == every move in @moves { move.apply(path) is none }
  claim if result is some(chosen) {
    @moves.has(chosen) and chosen.apply(path) is not none and every move in @moves {
      move.apply(path) is none or move.from.size <= chosen.from.size
    }
  }

  @moves.first_where(move => move.apply(path) is not none)
}

// Returns every move that would turn `path` into a source file's. A folder is added only to a
// relative path, which is what a job writes when it runs in one package of a larger project.
fn Locator.moves_that_fit(self, path: Str) -> List<Move> {
  claim every at in name_starts(path) {
    if @files.has(path[at..]) { not result.is_empty() }
  }

  var moves = List<Move>()
  for at in name_starts(path) {
    if @files.has(path[at..]) { moves.push(Move { from: path[..at], to: "" }) }
  }

  if @folders_by_ending.get(path) is some(folders) {
    for folder in folders { moves.push(Move { from: "", to: folder }) }
  }

  moves
}

// Returns the moves that `path` votes for. A path that the user has placed still votes, for the
// moves that put it there. Otherwise a library's lookalike could be the only voter left, and win.
fn Locator.ballot(self, path: NormalPath) -> Set<Move> {
  fitting = @moves_that_fit(path.text)
  chosen = @users_move(path) else return Set.of(fitting)
  if not (chosen.apply(path) is some(moved) and @files.has(moved)) { return Set() }

  // Reading /ci/src/ as src/ is a part of removing /ci/, and not a rival that could tie with it.
  agreeing = fitting.filter(move => move.apply(path) == chosen.apply(path))
  is_part = agreeing.any(move => move.to.is_empty() and chosen.from == move.from + chosen.to)
  Set.of(if is_part { agreeing } else { agreeing + [chosen] })
}

// Says whether `move` shows where a job that has this path had the whole source folder.
fn Locator.finds_top(self, move: Move, path: NormalPath) -> Bool {
  move.to.is_empty() and move.apply(path) is some(name) and @files.has(name)
}

// There's no vote if the user has said where the job had the source folder.
fn Locator.infer_move(self, job_paths: [NormalPath], ties: Ties) -> Move? {
  claim if @has_mapped_top(job_paths) { result is some(top) and @moves.has(top) }

  claim if ties is :refuse
      and not @has_mapped_top(job_paths)
      and @ballots(job_paths) returns ballots {
    if is_tied(ballots) { result is none }
  }

  if @moves.first_where(move => job_paths.any(path => @finds_top(move, path))) is some(top) {
    return top
  }

  elect(@ballots(job_paths), ties)
}

// A path has one say, however many records have it.
pub fn Locator.ballots(self, paths: [NormalPath]) -> List<Set<Move>> {
  Set.of(paths).map(path => @ballot(path))
}

// Some ways to read a job's paths never win the vote. Says whether one of them ties with its
// winner.
fn Locator.has_rival(
  self,
  inferred: Move?,
  job_paths: [NormalPath],
  unlisted: Set<Text>,
  ties: Ties,
) -> Bool {
  // A prefix that the user gave is no guess.
  claim if result { inferred is some(guess) and not @moves.has(guess) }

  guess = inferred else return false
  if ties is :prefer_outer or @moves.has(guess) { return false }

  paths = Set.of(job_paths)
  score = @score(guess, paths, unlisted)
  for end in name_starts(guess.from) {
    shorter = Move { from: guess.from[..end], to: "" }
    if shorter != guess and @score(shorter, paths, unlisted) >= score { return true }
  }

  // A package is scored by its listed files alone, so the guess has to be too.
  (levels, _) = split_climb(guess.from)
  levels > 0
    and @package_scores(levels, paths).max() is some(best)
    and best >= @score(guess, paths, Set())
}

// Counts the paths that `move` leads to files, whether or not they're listed.
fn Locator.score(self, move: Move, paths: Set<NormalPath>, unlisted: Set<Text>) -> Int {
  paths.count(path => {
    name = move.apply(path) else return false
    (@files.has(name) or unlisted.has(name)) and @may_lead(path, name)
  })
}

// As in the vote, a path that the user has placed speaks only for the moves that put it there.
fn Locator.may_lead(self, path: NormalPath, name: Str) -> Bool {
  chosen = @users_move(path) else return true
  chosen.apply(path) == name
}

// Returns each package's score, if it's the folder that's `levels` above the job's. Trying each
// package on each path would be too slow in a large project.
fn Locator.package_scores(self, levels: Int, paths: Set<NormalPath>) -> List<Int> {
  // Counts the paths that climb so many levels past the package, and then fit in a folder.
  var counts = Map<(Int, Text), Int>()
  for path in paths {
    (climb, rest) = split_climb(path.text)
    if climb < levels { continue }
    for move in @moves_that_fit(rest) {
      if move.from.is_empty() and @may_lead(path, move.to + rest) {
        counts.increment((climb - levels, move.to))
      }
    }
  }

  @packages.map(folder => {
    var score = 0
    for further, end in name_starts(folder).reversed() {
      score += counts.get((further, folder[..end])) else 0
    }

    score
  })
}

pub spec fn Locator.has_mapped_top(self, job_paths: [NormalPath]) -> Bool {
  @moves.any(move => job_paths.any(path => @finds_top(move, path)))
}

pub spec fn Locator.is_mapped(self, path: NormalPath) -> Bool {
  any move in @moves { move.apply(path) is not none }
}
