fn per_mille_of(text: Str) -> Int? { Int((try Minimum.read(text)).per_mille) }

test per_mille_of {
  "0"     => 0
  "0.1"   => 1
  "62.5"  => 625
  "080"   => 800
  "100"   => 1000
  "100.0" => 1000
}

expect Minimum.read(each("100.1", "101", "-1", "-0", "9223372036854775807")) is none
expect Minimum.read(each("", ".", ".5", "80.", "80.00", "8.-", "1.2.3")) is none
expect Minimum.read(each("80%", "+5", " 5", "1e1", "1_0", "6,5", "nan")) is none

test "a minimum reads back as it's shown" (minimum: Minimum) {
  expect Minimum.read("{minimum}") == minimum
}

fn is_met(minimum: Str, covered: Int, total: Int) -> Bool {
  (Minimum.read(minimum) else panic("valid")).is_met_by(Tally { covered, total })
}

test is_met {
  "75", 3, 4             => true
  "75.1", 3, 4           => false
  "66.6", 2, 3           => true
  "66.7", 2, 3           => false
  "100", 99_999, 100_000 => false
  "0.1", 1, 1000         => true
  "0.1", 1, 1001         => false
  "0", 0, 5              => true
  "100", 0, 0            => true
}
