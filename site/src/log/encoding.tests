// Were any byte lost, two addresses or fingerprints could be taken for one.
test "a file's bytes can all be told from its text" (bytes: List<u8>) {
  expect decode(bytes).bytes.percent_decode_lenient() == bytes.percent_decode_lenient()
}
