// Decides whether a record is from the revision of its file that's in the source folder. Only such
// records are merged, so no two revisions ever meet.
import codec
import ./lcov { Checksum, Record }
import ./md5
import ./source { Source }
import ./versions { is_stamp, stamp_prefix }

// What to make of a record that has no stamp.
pub type Unstamped = leave_out | assume_current

pub type Refusal = other_revision | unknown_version | unstamped

pub fn has_stamp(record: Record) -> Bool { record.versions.any(version => is_stamp(version)) }

pub fn has_only_foreign_versions(record: Record) -> Bool {
  not record.versions.is_empty() and not has_stamp(record)
}

pub spec fn is_vouched_for(record: Record, source: Source, unstamped: Unstamped) -> Bool {
  match unstamped {
    :leave_out => record.versions.size > 0
      and every version in record.versions { version == source.revision }
    :assume_current => every version in record.versions {
      version == source.revision or not version.starts_with(stamp_prefix)
    }
  }
}

// Returns why `record` can't be counted for `source`, or none if it can.
pub fn refusal(record: Record, source: Source, unstamped: Unstamped) -> Refusal? {
  claim (result is none) == (is_vouched_for(record, source, unstamped) and fits(record, source))

  for version in record.versions {
    if version == source.revision { continue }
    if is_stamp(version) { return :other_revision }
    if unstamped is :leave_out { return :unknown_version }
  }

  if not fits(record, source) { return :other_revision }
  if record.versions.is_empty() and unstamped is :leave_out { return :unstamped }

  none
}

// A record's lines can show that it's from another revision. They can't show that it's from this
// one, because they say nothing of the lines between them or after them.
pub fn fits(record: Record, source: Source) -> Bool {
  record.hits.all(hit => hit.point.line_number() <= source.lines.size)
    and record.checksums.all(checksum => matches(checksum, source))
}

fn matches(checksum: Checksum, source: Source) -> Bool {
  if not (1 <= checksum.line <= source.lines.size) { return false }

  // lcov writes base64 without its padding, but the format doesn't say how an MD5 is written.
  digest = md5.digest(source.lines[checksum.line - 1].text)
  checksum.md5.trim_suffix("==") == codec.base64(digest).trim_suffix("==")
    or checksum.md5.equals_no_case_ascii(codec.hex(digest))
}
