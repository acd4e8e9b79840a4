test "a record reads back, but only in its own place" (revision: Int, catalog: List<u8>) {
  bytes = seal("quest", revision, catalog)
  expect unseal("quest", bytes) == Record { revision, catalog }
  expect unseal("racer", bytes) is none
}

test "every wrong bit is noticed, and so is every cut" {
  sound = seal("quest", 12, `{"game":"/games/quest"}`)
  for at in 0..sound.size {
    expect unseal("quest", sound[..at]) is none
    for bit in 0..8 {
      var bytes = copy sound
      bytes[at] ^= u8(1 << bit)
      expect unseal("quest", bytes) is none
    }
  }
}
