import ./coverage { Hit }

fn current() -> Source { Source("a.c", "abc\ndef\n") }
fn stamped(versions: List<Text>) -> Record { Record { path: "a.c", versions } }
fn either() -> Unstamped { each(Unstamped.all) }

test "a record with the file's own stamp is counted" {
  expect refusal(stamped([current().revision]), current(), either()) is none
}

test "a record with any other stamp is refused, even if the user vouches for it" {
  older = Source("a.c", "abc\nxyz\n").revision
  expect refusal(stamped([older]), current(), either()) == :other_revision
  expect refusal(stamped([current().revision, older]), current(), either()) == :other_revision
  expect refusal(stamped(["r1234", older]), current(), :assume_current) == :other_revision
  expect refusal(stamped(["sha256:"]), current(), either()) == :other_revision
}

test "a record with another tool's version is counted only if the user vouches for it" {
  record = each(stamped(["r1234"]), stamped(["SHA256:00"]), stamped([current().revision, "r1234"]))
  expect refusal(record, current(), :leave_out) == :unknown_version
  expect refusal(record, current(), :assume_current) is none
}

test "a record with no stamp is counted only if the user vouches for it" {
  expect refusal(stamped([]), current(), :leave_out) == :unstamped
  expect refusal(stamped([]), current(), :assume_current) is none
}

test "a line past the end of the file shows another revision" {
  with_line = [2, 3].map(line => Record {
    path: "a.c",
    hits: [Hit { point: :line(line), is_reached: false }],
  })

  expect with_line.map(record => refusal(record, current(), :assume_current))
    == [none, :other_revision]
}

test "a line's checksum can refute a record, but can't vouch for it" {
  of_abc = each("kAFQmDzST7DWlj99KOF/cg", "kAFQmDzST7DWlj99KOF/cg==")
  same = Record { path: "a.c", checksums: [Checksum { line: 1, md5: of_abc }] }
  moved = Record { path: "a.c", checksums: [Checksum { line: 2, md5: of_abc }] }
  expect refusal(same, current(), :assume_current) is none
  expect refusal(same, current(), :leave_out) == :unstamped
  expect refusal(moved, current(), either()) == :other_revision
}

test "a line's own MD5 doesn't show another revision if it's written in hex" {
  checksums: List<Checksum> = [Checksum { line: 1, md5: "900150983cd24fb0d6963f7d28e17f72" }]
  expect refusal(Record { path: "a.c", checksums }, current(), :assume_current) is none
}

test "a checksum refutes a record just when it's of other text, however it's written" (
  other: List<u8>,
) {
  text = each(copy "abc".bytes, other)
  digest = md5.digest(text)
  (base64, hex) = (codec.base64(digest), codec.hex(digest))
  written = each(base64, "{base64.trim_suffix("==")}", hex, hex.upper_ascii())
  record = Record { path: "a.c", checksums: [Checksum { line: 1, md5: written }] }
  expect fits(record, current()) == (text == "abc")
}

test "a checksum of a line that the file doesn't have shows another revision" {
  checksums: List<Checksum> = [Checksum { line: each(0, 3), md5: "kAFQmDzST7DWlj99KOF/cg" }]
  expect refusal(Record { path: "a.c", checksums }, current(), either()) == :other_revision
}
