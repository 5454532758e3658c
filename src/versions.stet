// What a record's VER line may say. It's either a stamp, which names one revision of a file by its
// hash, or another tool's version, which can't be checked against a file.
import codec
import sha256

pub const stamp_prefix = "sha256:"

pub fn is_stamp(version: Str) -> Bool { version.starts_with(stamp_prefix) }

// A checkout with Windows line endings is the same revision as one without.
pub fn stamp_of(contents: [u8]) -> Text {
  "{stamp_prefix}{codec.hex(sha256.sha256(contents.replace("\r\n", "\n")))}"
}

pub const empty_file_stamp = stamp_of("")
