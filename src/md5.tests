import codec

test "the RFC's examples" {
  expect codec.hex(digest("")) == "d41d8cd98f00b204e9800998ecf8427e"
  expect codec.hex(digest("abc")) == "900150983cd24fb0d6963f7d28e17f72"
  expect codec.hex(digest("1234567890".repeat(8))) == "57edf4a22be3c955ac49da2e2107b67a"
}

test "the padding just fits in a block, or needs another" {
  expect codec.hex(digest("a".repeat(55))) == "ef1772b6dff9a122358552954ad0df65"
  expect codec.hex(digest("a".repeat(56))) == "3b0c8ac703f828b04c6c197006d17218"
}
