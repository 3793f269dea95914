test "a sealed page reads back, but only at its own address" (address: u32, payload: List<u8>) {
  kept = payload.first_items(max_payload)
  page = seal(address, kept)
  expect unseal(address, page) == kept
  expect unseal(Int(address) + 1, page) is none
}

test "the largest payload fits" {
  payload = List.filled(max_payload, u8(7))
  expect unseal(0, seal(0, payload)) == payload[..]
}

test "a change to any byte is noticed" {
  var page = seal(3, "pointers")
  for at in 0..page_size {
    page[at] ^= 1
    expect unseal(3, page) is none
    page[at] ^= 1
  }
}

test "a short or blank page is refused" {
  expect unseal(3, seal(3, "pointers")[..page_size - 1]) is none
  expect unseal(0, List.filled(page_size, u8(0))) is none
}
