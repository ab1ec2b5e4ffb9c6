// The part of a link that holds a challenge: a checksum and then its JSON, in base64. Without the
// checksum, one wrong character could give another puzzle that's just as playable.
import codec
import crc
import json
import ./challenge { Challenge }

pub fn write(challenge: Challenge) -> Text {
  body = json.encode(challenge)
  var bytes = List<u8>()
  bytes.put_be32(crc.crc32(0, body))
  bytes.extend(body)
  codec.base64_url(bytes)
}

// This is none if it's damaged.
pub fn read(code: Str) -> Challenge? {
  bytes = try codec.from_base64_exact(code, codec.base64_url_safe)
  checksum = try bytes.be32(0)
  if crc.crc32(0, bytes[4..]) != checksum { return none }
  json.try_decode<Challenge>(try bytes[4..].utf8())
}

pub proof fn reads_back(challenge: Challenge) { claim read(write(challenge)) == challenge }
