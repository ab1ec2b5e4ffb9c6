// A link holds a challenge as a code: a checksum and then its JSON, in base64. Without the
// checksum, one wrong character could give another puzzle that's just as playable.
import codec
import crc
import json
import ./challenge { Challenge }

const marker = "puzzle"

// The code comes after the #, so it's never sent to the site's host.
pub fn address(code: Str) -> Href { "/#{marker}={code}" }

// `fragment` is what follows an address's #.
pub fn code_in(fragment: Str) -> Str? { fragment.strip_prefix("{marker}=") }

pub fn write(challenge: Challenge) -> Text {
  body = json.encode(challenge)
  var bytes = List<u8>()
  bytes.put_be32(crc.crc32(0, body))
  bytes.extend(body)
  codec.base64_url(bytes)
}

// This is none if it's damaged.
pub fn read(code: Str) -> Challenge? {
  bytes = try codec.from_base64_exact(code, codec.base64_url_safe)
  checksum = try bytes.be32(0)
  if crc.crc32(0, bytes[4..]) != checksum { return none }
  json.try_decode<Challenge>(try bytes[4..].utf8())
}

pub proof fn reads_back(challenge: Challenge) { claim read(write(challenge)) == challenge }
