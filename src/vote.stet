// Counts the vote on a job's prefix. Each of the job's paths casts a ballot, which has every move
// that would lead it to a source file.
import ./moves { Move }

// What to do if several prefixes place equally many of a job's paths. The outer one is only a
// guess, so it's for records whose stamps will show if it's wrong.
pub type Ties = refuse | prefer_outer

// Returns the move that beats all the others, if one does.
pub fn elect(ballots: [Set<Move>], ties: Ties) -> Move? {
  claim if result is some(move) { wins(move, ballots, ties) }
  claim every move: Move {
    if wins(move, ballots, ties) { result == move }
  }

  votes = count_votes(ballots)
  most = try votes.values().max()
  leaders = votes.filter((_, count) => count == most).keys()
  least = try leaders.min_by(move => move.from.size + move.to.size)
  is_outer = least.to.is_empty() and leaders.all(other => is_within(other.from, least.from))
  if leaders.size == 1 or (ties is :prefer_outer and is_outer) { least } else { none }
}

fn is_within(folder: Str, outer: Str) -> Bool {
  folder.strip_prefix(outer) is some(way) and not way.starts_with("../")
}

fn count_votes(ballots: [Set<Move>]) -> Map<Move, Int> {
  claim every move: Move { (result.get(move) else 0) == votes_for(move, ballots) }
  claim every _, count in result { count > 0 }

  var votes = Map<Move, Int>()
  for at, ballot in ballots {
    invariant every move: Move { (votes.get(move) else 0) == votes_for(move, ballots[..at]) }

    for move in ballot {
      invariant every each: Move {
        (votes.get(each) else 0)
          == votes_for(each, ballots[..at])
            + if ballot.has(each) and not _rest.has(each) { 1 } else { 0 }
      }

      votes.increment(move)
    }
  }

  votes
}

// The rest of this file defines the terms of the claims above.

spec fn votes_for(move: Move, ballots: [Set<Move>]) -> Int {
  ballots.count(ballot => ballot.has(move))
}

// Says whether no move has more votes than every other.
pub spec fn is_tied(ballots: [Set<Move>]) -> Bool {
  every move: Move {
    any other: Move {
      other != move and votes_for(other, ballots) >= votes_for(move, ballots)
    }
  }
}

// A move is the outer one if another does what it does and more, as removing /ci/src/ does more
// than removing /ci/. The way from its folder to the other's can't lead up.
spec fn beats(move: Move, other: Move, ballots: [Set<Move>], ties: Ties) -> Bool {
  votes_for(move, ballots) > votes_for(other, ballots)
    or (votes_for(move, ballots) == votes_for(other, ballots)
      and ties is :prefer_outer
      and move.to.is_empty()
      and other.from.strip_prefix(move.from) is some(way)
      and not way.starts_with("../"))
}

spec fn wins(move: Move, ballots: [Set<Move>], ties: Ties) -> Bool {
  votes_for(move, ballots) > 0
    and every other: Move { other == move or beats(move, other, ballots, ties) }
}
