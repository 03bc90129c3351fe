fn of_parts(parts: [List<u8>]) -> u32 {
  var sum = Sum {}
  for i, part in parts { sum.add(part, proof_only(parts[..i].flatten())) }
  sum.value()
}

test "the sums are zlib's" {
  expect of_parts([]) == 1
  expect of_parts([copy "Wiki".bytes, [], copy "pedia".bytes]) == 0x11e6_0398
  expect of_parts(List.filled(3, List.filled(65535, u8(255)))) == 0x83d0_29d7
}
