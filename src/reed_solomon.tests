// QR codes use the same code, and this is their well-known example, "HELLO WORLD" at level 1-M.
test "the check bytes match a published example" {
  data: List<u8> = [32, 91, 11, 120, 209, 114, 220, 77, 67, 64, 236, 17, 236, 17, 236, 17]
  checks: List<u8> = [196, 35, 39, 119, 235, 215, 231, 226, 93, 23]
  expect Encoder(10).encode(data) == data + checks
}
