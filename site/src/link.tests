import ./helpers { corridor_challenge }

fn sealed(body: Str) -> Text {
  var bytes = List<u8>()
  bytes.put_be32(crc.crc32(0, body))
  bytes.extend(body)
  codec.base64_url(bytes)
}

test "a link reads back, whatever its title, and ends in nothing that a chat would trim" {
  title = each("", "a", "ab", "\"<b>#%&\\\n", "🤖".repeat(30))
  challenge = Challenge { ..corridor_challenge(["F2"]), title }
  code = write(challenge)
  expect read(code) == challenge and code[code.size - 1] is '0'..='9' | 'A'..='Z'
}

test "a link that's cut short, added to or wrong in any one character is damaged" {
  code = write(corridor_challenge(["F2"]))
  for at in 0..code.size {
    expect read(code[..at]) is none and read("{code[..at]}{code[at + 1..]}") is none
    for wrong in ["A", "j", "-", "%"] {
      changed = "{code[..at]}{wrong}{code[at + 1..]}"
      expect changed == code or read(changed) is none
    }
  }

  expect read(code + each("A", "AA", ".")) is none
}

test "a good checksum doesn't let in what the editor couldn't make" {
  body = json.encode(corridor_challenge(["F2"]))
  expect read(sealed(body)) is not none
  (good, bad) =
    each(("Corridor", "C".repeat(31)), (`["ball"]`, "[]"), ("#B#", "#T#"), ("teddy", "cat"))
  expect read(sealed(body.replace(good, bad))) is none
}

test "nothing in a link makes the page panic" (damage: List<(u16, u8)>) {
  symbols = "#x.o<>^v123TBR\\n\",[]"
  var body = json.encode(corridor_challenge(["F2"])).into_bytes()
  for (index, symbol) in damage[..min(damage.size, 3)] {
    body[Int(index) % body.size] = symbols[Int(symbol) % symbols.size]
  }

  challenge = read(sealed(body.utf8_lossy())) else return
  if challenge.flaw() is none { expect challenge.puzzle().level("")?.jams_untouched == true }
}
