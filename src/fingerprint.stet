// What a citation gives, so that a reader can tell that they have the same files.
import codec
import sha256
import ./draw { Pick }

// The SHA-256 of the files' own, one to a line, in the order that they were drawn.
pub spec fn fingerprint_of(picks: [Pick]) -> [u8] {
  codec.hex_of(sha256.sha256_of(lines_of(picks)))
}

spec fn lines_of(picks: [Pick]) -> [u8] { picks.flat_map(pick => pick.sha256.bytes + ['\n']) }

pub fn fingerprint(picks: [Pick]) -> Text {
  claim result == fingerprint_of(picks)

  var lines = ""
  for done, pick in picks {
    invariant lines.bytes == lines_of(picks[..done])

    lines.add("{pick.sha256}\n")
  }

  codec.hex(sha256.sha256(lines))
}
