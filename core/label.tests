test "a short name is unpacked as it was, so no two have the same label" (bytes: [u8; 20]) {
  for size in 0..=max_packed_size {
    var unpacked = List<u8>()
    Label.new(0, bytes[..size]).unpack(edit unpacked)
    expect unpacked == bytes[..size]
  }

  expect Label.new(0, bytes).is_long()
}
