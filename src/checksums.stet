// Puts a checksum on a saved file. Damage could otherwise turn a notice's id into another valid
// one, and the worker would then cancel that in place of the notice that's on its way.
import crc

const tag: [u8; 4] = ['C', 'R', 'C', '1']

pub fn seal(body: [u8]) -> List<u8> {
  claim unseal(result) == body

  concat([tag, crc.crc32c(0, body).be_bytes(), body])
}

// Returns what was sealed, or none if it's damaged. A file with no tag is returned whole, since the
// first release wrote no checksum. If damage took the tag away, the ledger won't decode.
pub fn unseal(contents: [u8]) -> [u8]? {
  rest = contents.strip_prefix(tag) else return contents
  checksum = try rest.be32(0)
  if checksum == crc.crc32c(0, rest[4..]) { rest[4..] } else { none }
}
