// Matches the paths in a job's records to the files in the source folder.
//
// One path isn't enough to go by: /cargo/serde/src/lib.rs ends in src/lib.rs just as the project's
// own file does. So a job's paths vote on where the job had the source folder, and then all of them
// are read that way.

// Says how to turn a job's path into a source path: remove `from` at its start, and add `to`. Each
// is empty or ends in a slash.
pub data Move { from: Text, to: Text }

pub fn Move.between(from: Str, to: Str) -> Move {
  Move { from: as_prefix(from), to: as_prefix(to) }
}

fn as_prefix(folder: Str) -> Text {
  path = normalize(folder)
  if path.is_empty() or path == "/" { path } else { "{path}/" }
}

fn Move.apply(self, path: Str) -> Text? {
  if @from.is_empty() and is_absolute(path) { return none }
  normalize("{@to}{try path.strip_prefix(@from)}")
}

// Uses forward slashes, and removes each . and each .. that it can.
pub fn normalize(path: Str) -> Text {
  slashed = path.replace("\\", "/")
  var names = List<Str>()
  for name in slashed.split('/') {
    if name == ".." and names.last() is some(parent) and parent != ".." {
      _ = names.pop()
    } else if name != "" and name != "." {
      names.push(name)
    }
  }

  if slashed.starts_with("/") { "/{names.join("/")}" } else { names.join("/") }
}

// This is also true of C:/a and file:/a.
fn is_absolute(path: Str) -> Bool { path.starts_with("/") or path.cut('/').0.ends_with(":") }

// Returns each position at which one of the path's names starts.
pub fn name_starts(path: Str) -> List<Int> {
  var starts: List<Int> = [0]
  for at, byte in path.bytes {
    if byte == '/' { starts.push(at + 1) }
  }

  starts
}

pub type Place =
  | file(Text)
  | elsewhere  // a library, a system header, or a file that's generated or gone
  | uncertain  // named like a source file, but not where the job's other paths are

pub type Locator {
  pub readonly files: Set<Text>,
  folders_by_ending: Map<Text, List<Text>>,  // for a/b/c, "b/c" has "a/" and "c" has "a/b/"
  moves: List<Move>,                         // the user's, which overrule the vote
}

pub fn Locator.new(files: [Text], take moves: List<Move>) -> Locator {
  var folders_by_ending = Map<Text, List<Text>>()
  for file in files {
    for at in name_starts(file)[1..] {
      folders_by_ending.get_or_insert(file[at..], []).push(file[..at])
    }
  }

  moves.sort_by(move => -move.from.size)
  Locator { files: Set.of(files), folders_by_ending, moves }
}

// Finds the place of each of one job's paths.
pub fn Locator.places(self, job_paths: [Text]) -> Map<Text, Place> {
  inferred = @infer_move(job_paths)
  Map.of(job_paths, path => (path, @place(normalize(path), inferred)))
}

fn Locator.place(self, path: Str, inferred: Move?) -> Place {
  claim if result is :file(name) { @files.has(name) }

  if @users_move(path)?.apply(path) is some(moved) { return @look_up(moved) }

  // A path that climbs out of the job's prefix isn't under it.
  if inferred?.apply(path) is some(moved) and not moved.starts_with("../") {
    return @look_up(moved)
  }

  // A job may mix absolute paths with paths from the top of the source folder.
  if inferred is some(move) and is_absolute(move.from) and move.to.is_empty() and @files.has(path) {
    return :file(path)
  }

  if @moves_that_fit(path).is_empty() { :elsewhere } else { :uncertain }
}

fn Locator.look_up(self, name: Str) -> Place {
  if @files.has(name) { :file(name) } else { :elsewhere }
}

fn Locator.users_move(self, path: Str) -> read Move? {
  @moves.first_where(move => move.apply(path) is not none)
}

// Returns every move that would turn `path` into a source file's. A folder is added only to a
// relative path, which is what a job writes when it runs in one package of a larger project.
fn Locator.moves_that_fit(self, path: Str) -> List<Move> {
  var moves = List<Move>()
  for at in name_starts(path) {
    if @files.has(path[at..]) { moves.push(Move { from: path[..at], to: "" }) }
  }

  if @folders_by_ending.get(path) is some(folders) {
    for folder in folders { moves.push(Move { from: "", to: folder }) }
  }

  moves
}

// Returns the moves that `path` votes for. A path that the user has placed still votes, for the
// moves that put it there. Otherwise a library's lookalike could be the only voter left, and win.
fn Locator.ballot(self, path: Str) -> Set<Move> {
  fitting = @moves_that_fit(path)
  chosen = @users_move(path) else return Set.of(fitting)
  if not (chosen.apply(path) is some(moved) and @files.has(moved)) { return Set() }
  Set.of((fitting + [chosen]).filter(move => move.apply(path) == chosen.apply(path)))
}

// Returns the move that fits the most paths. In a tie, a move wins only if each of its rivals
// does what it does and more, as removing /ci/src/ does more than removing /ci/.
fn Locator.infer_move(self, job_paths: [Text]) -> Move? {
  var votes = Map<Move, Int>()
  for path in Set.of(job_paths.map(path => normalize(path))) {
    for move in @ballot(path) { votes.increment(move) }
  }

  most = try votes.values().max()
  leaders = votes.filter((_, count) => count == most).keys()
  least = try leaders.min_by(move => move.from.size + move.to.size)
  is_clear = leaders.size == 1
    or (least.to.is_empty() and leaders.all(rival => rival.from.starts_with(least.from)))
  if is_clear { least } else { none }
}
