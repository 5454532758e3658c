// Matches the paths in a job's records to the files in the source folder.
//
// One path isn't enough to go by: /cargo/serde/src/lib.rs ends in src/lib.rs just as the project's
// own file does. So all of a job's paths are read with one move, which is called the job's prefix.
// prefix.stet chooses that, and this file places each path by it.
part prefix

import ./file_paths { NormalPath, is_absolute, name_starts, split_climb }
import ./moves { Move }
import ./vote { Ties, elect, is_tied }

pub type Place =
  | file(Text)
  | elsewhere  // a library, a system header, or a file that's generated or gone
  | uncertain  // named like a source file, but not where the job's other paths are

pub type Locator {
  pub readonly files: Set<Text>,
  folders_by_ending: Map<Text, List<Text>>,  // for a/b/c, "b/c" has "a/" and "c" has "a/b/"
  packages: Set<Text>,                       // for a/b/c, "a/" and "a/b/"
  moves: List<Move>,                         // the user's, which overrule the vote
}
  claim every j in 0..@moves.size {
    every i in 0..j { @moves[i].from.size >= @moves[j].from.size }
  }

pub fn Locator.new(files: [Text], take moves: List<Move>) -> Locator {
  claim every name: Text { result.files.has(name) == files.has(name) }
  claim is_permutation(result.moves, old moves)

  var folders_by_ending = Map<Text, List<Text>>(), packages = Set<Text>()
  for file in files {
    for at in name_starts(file)[1..] {
      folders_by_ending.get_or_insert(file[at..], []).push(file[..at])
      packages.add(file[..at])
    }
  }

  moves.sort_by(move => -move.from.size)
  Locator { files: Set.of(files), folders_by_ending, packages, moves }
}

// Finds the place of each of one job's paths, by its spelling. `unlisted` has the hidden and
// ignored files that those end in.
pub fn Locator.places(
  self,
  spellings: [Text],
  unlisted: Set<Text>,
  ties: Ties,
) -> Map<Text, Place> {
  // Every path has a place, and all of them are read with the same prefix.
  claim if @choose_prefix(paths_of(spellings), unlisted, ties) returns prefix {
    every spelled in spellings { result.get(spelled) == @place(NormalPath(spelled), prefix) }
  }

  // Once the user has mapped the job's source folder, nothing is guessed: a path that no move of
  // theirs places is counted only if it's a source file's whole name.
  claim if @has_mapped_top(paths_of(spellings)) {
    every spelled in spellings {
      path = NormalPath(spelled)
      if @users_move(path) is none and result.get(spelled) is some(:file(name)) {
        name == path.text
      }
    }
  }

  paths = spellings.map(spelled => NormalPath(spelled))
  prefix = @choose_prefix(paths, unlisted, ties)
  var places = Map<Text, Place>()
  for at, path in paths { places[spellings[at]] = @place(path, prefix) }

  places
}

fn Locator.place(self, path: NormalPath, prefix: Prefix) -> Place {
  claim if result is :file(name) { @files.has(name) }

  // The user's move has the last word.
  claim if @users_move(path) is some(chosen) {
    chosen.apply(path) is some(moved)
      and result == if @files.has(moved) { :file(moved) } else { :elsewhere }
  }

  // Any other path is counted for a file only if the job's prefix leads there, or if it's that
  // file's whole name. So a lookalike outside the prefix never is, and nor is any path in a tie.
  claim if @users_move(path) is none and result is :file(name) {
    prefix is :known(move)
      and (move.apply(path) == name or (move.to.is_empty() and path.text == name))
  }

  claim if @users_move(path) is none and prefix is :known(move) and @moves.has(move) {
    if result is :file(name) { name == path.text }
  }

  // A source file under the job's prefix is always found.
  claim if @users_move(path) is none
      and prefix is :known(move)
      and move.apply(path) is some(moved) {
    if @files.has(moved) and not moved.starts_with("../") { result == :file(moved) }
  }

  // A path outside the prefix is never passed over as a library's if it ends like a source file's,
  // or if any move would lead it to one.
  claim if @users_move(path) is none and result is :elsewhere {
    (prefix is :known(move) and move.apply(path) is not none)
      or (@moves_that_fit(path.text).is_empty()
        and every at in name_starts(path.text) { not @files.has(path.text[at..]) })
  }

  if @users_move(path)?.apply(path) is some(moved) { return @look_up(moved) }

  match prefix {
    :known(move) => {
      // A path that climbs out of the job's prefix isn't under it.
      if move.apply(path) is some(moved) and not moved.starts_with("../") { return @look_up(moved) }

      // A job may mix absolute paths with paths from the top of the source folder.
      if is_absolute(move.from) and move.to.is_empty() and @files.has(path.text) {
        return :file(path.text)
      }
    }
    :tied_in_vote => {}

    // This tie may be with a package that's read for the job's .., which no ballot has.
    :tied_after_vote => if @folders_by_ending.has(split_climb(path.text).1) { return :uncertain }
  }

  if @moves_that_fit(path.text).is_empty() { :elsewhere } else { :uncertain }
}

fn Locator.look_up(self, name: Str) -> Place {
  if @files.has(name) { :file(name) } else { :elsewhere }
}

fn Locator.users_move(self, path: NormalPath) -> read Move? {
  claim (result is none) == every move in @moves { move.apply(path) is none }
  claim if result is some(chosen) {
    @moves.has(chosen) and chosen.apply(path) is not none and every move in @moves {
      move.apply(path) is none or move.from.size <= chosen.from.size
    }
  }

  @moves.first_where(move => move.apply(path) is not none)
}

// Returns every move that would turn `path` into a source file's. A folder is added only to a
// relative path, which is what a job writes when it runs in one package of a larger project. `path`
// is a NormalPath's text, or the end of that.
fn Locator.moves_that_fit(self, path: Str) -> List<Move> {
  claim every at in name_starts(path) {
    if @files.has(path[at..]) { not result.is_empty() }
  }

  var moves = List<Move>()
  for at in name_starts(path) {
    if @files.has(path[at..]) { moves.push(Move { from: path[..at], to: "" }) }
  }

  if @folders_by_ending.get(path) is some(folders) {
    for folder in folders { moves.push(Move { from: "", to: folder }) }
  }

  moves
}

// The rest of this file defines the terms of the claims on paths.

pub spec fn paths_of(spellings: [Text]) -> [NormalPath] {
  spellings.map(spelled => NormalPath(spelled))
}

pub spec fn Locator.is_mapped(self, path: NormalPath) -> Bool {
  any move in @moves { move.apply(path) is not none }
}
