// The readers' wire format, which is one line of words:
//
//     SIGNATURE READER UNIX-MILLISECONDS TAG...
//
// The signature is the HMAC-SHA-256, in hex, of everything after the first space.
import codec
import sha256
import ./names { Name, parse_tags }
import ./readers { Burst }

pub const max_size = 8_192

pub type Key = List<u8> where it.size >= 16

pub type DatagramError = bad_signature | malformed

pub fn parse(datagram: [u8], key: Key) -> Burst fails DatagramError {
  // **Signatures.** A datagram is refused for its signature just when that's wrong, and a burst is
  // made from the signed part alone.
  claim (fails :bad_signature) == not is_signed(datagram, key)
  claim if succeeds {
    datagram.cut(' ').1 is some(signed) and parse_body(signed) == result
  }

  (signature, rest) = datagram.cut(' ')
  body = rest else fail :bad_signature
  given = codec.from_hex(signature) else fail :bad_signature
  if not sha256.hmac(key, body).matches(given) { fail :bad_signature }
  parse_body(body) else fail :malformed
}

spec fn is_signed(datagram: [u8], key: Key) -> Bool {
  (signature, rest) = datagram.cut(' ')
  rest is some(body)
    and codec.hex_decoded(signature) is some(given)
    and given == sha256.hmac_of(key, body)
}

fn parse_body(body: [u8]) -> Burst? {
  words = (try body.utf8()).words().list()
  [reader, stamp, ..] = words else return none
  Burst {
    reader: try Name.of(reader),
    stamp: try Moment.checked_from_ms(try stamp.to_int()),
    tags: try parse_tags(words[2..]),
  }
}
