// How many of some lines, branches or functions are covered.
import ./coverage { Reach }

pub data Tally { covered: Int = 0, total: Int = 0 } where 0 <= covered <= total

pub fn Tally.of(reaches: [Reach?]) -> Tally {
  claim result.total == reaches.count(reach => reach is not none)
  claim result.covered == reaches.count(reach => reach is some(:only(_) | :several))

  var covered = 0, total = 0
  for reach in reaches {
    if reach is not none { total += 1 }
    if reach is some(counted) and counted.is_covered() { covered += 1 }
  }

  Tally { covered, total }
}

pub fn Tally.plus(self, other: Tally) -> Tally {
  Tally { covered: @covered + other.covered, total: @total + other.total }
}

pub fn Tally.missed(self) -> Int { @total - @covered }

// Returns the covered share in tenths of a percent, or none if there's nothing to cover.
pub fn Tally.per_mille(self) -> Int? {
  claim (result is none) == (@total == 0)

  // 100% always means everything, and 0% always means nothing.
  claim if result is some(share) {
    (share == 1000) == (@covered == @total) and (share == 0) == (@covered == 0)
  }

  if @total == 0 { return none }
  if @covered == 0 { 0 } else { max(@covered * 1000 / @total, 1) }
}

pub fn Tally.percent(self) -> Text {
  share = @per_mille() else return "-"
  "{share / 10}.{share % 10}%"
}

expect Tally.of([none, :nobody, :only("a"), :several]) == Tally { covered: 2, total: 3 }
expect Tally { covered: 2, total: 3 }.percent() == "66.6%"
expect Tally { covered: 99_999, total: 100_000 }.percent() == "99.9%"
expect Tally { covered: 1, total: 100_000 }.percent() == "0.1%"
expect Tally {}.percent() == "-"
