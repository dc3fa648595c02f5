import ./helpers { reader_key, signed }

const key = Key(copy reader_key.bytes)

// OpenSSL made this signature.
const sample = "4867b7efd47ed3b37be110a4ae4db55817a8490c778fd1303b1e4c6576807290 out 1000 a001 A002"

expect parse(sample, key)
  == Burst { reader: "out", stamp: Moment.from_ms(1000), tags: ["A001", "A002"] }

expect parse(signed("out 1000\n"), key).tags.is_empty()

test "a change to any byte spoils the signature" {
  var bytes = copy sample.bytes
  bytes[each(0..sample.size)] ^= 1
  expect parse(bytes, key) fails :bad_signature
}

test "a signed datagram still has to make sense" {
  body = each("", "out", "OUT 1000", "out soon", "out 9223372036854775807", "out 1000 A001,A002")
  expect parse(signed(body), key) fails :malformed
}

test "noise is never a burst" (noise: List<u8>) { expect parse(noise, key) fails :bad_signature }
