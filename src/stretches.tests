// In `picture`, x is an untested line, + is a tested one, and a dot is one that doesn't count.
fn stretches_in(picture: Str) -> List<(Int, Int, Int)> {
  lines: List<Reach?> = picture.bytes.map(line => match line {
    'x' => some(Reach.nobody)
    '+' => some(Reach.several)
    else => none
  })

  find_stretches(lines).map(stretch => (stretch.start, stretch.end, stretch.size))
}

test "only a tested line ends a stretch" {
  expect stretches_in(".xx..x.+x+.x") == [(1, 6, 3), (8, 9, 1), (11, 12, 1)]
  expect stretches_in(each("", "..", "+.+")).is_empty()
}
