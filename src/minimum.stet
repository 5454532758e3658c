// The least share of some lines or branches that has to be covered.
import ./tally { Tally }

pub type PerMille = Int where 0 <= it <= 1000

pub data Minimum { per_mille: PerMille }

pub Minimum is Shown {
  fn text(self) -> Text { "{@per_mille / 10}.{@per_mille % 10}" }
}

pub Minimum is FromText {
  misfit = "must be a percentage from 0 to 100, with one decimal place at most"

  fn read(text: Str) -> Minimum? {
    (whole, fraction) = text.cut('.')
    tenths = fraction else "0"
    if whole.is_empty() or tenths.size != 1 { return none }
    Minimum { per_mille: try PerMille.of(try "{whole}{tenths}".parse_digits(10)) }
  }
}

// This can't go by `Tally.per_mille`, which rounds the smallest shares up.
pub fn Minimum.is_met_by(self, tally: Tally) -> Bool {
  claim result == (tally.total == 0 or tally.covered * 1000 / tally.total >= @per_mille)

  // However large the project is, one untested line misses 100%.
  claim if @per_mille == 1000 { result == (tally.covered == tally.total) }

  tally.covered * 1000 >= @per_mille * tally.total
}
