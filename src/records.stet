// A record is a game's catalog with a checksum, so that any damage to it is noticed. It's JSON:
//
//     {"checksum":"…","revision":7,"catalog":{…}}
import codec
import sha256 { Sha256 }

// Each save of the catalog has a higher revision than the one before.
pub data Record { revision: Int, catalog: List<u8> }

const opening = `{"checksum":"`

// The checksum also covers `place`, the name of the game's folder in the vault, so another game's
// record doesn't pass.
pub fn seal(place: Str, revision: Int, catalog: [u8]) -> List<u8> {
  var hash = Sha256.new()
  hash.add("{place}/{revision}/")
  hash.add(catalog)
  checksum = codec.hex(hash.digest())
  concat([opening, "{checksum}\",\"revision\":{revision},\"catalog\":", catalog, "}"])
}

// Whether these bytes were meant to be a record, even if they've been damaged since.
pub fn looks_sealed(bytes: [u8]) -> Bool { bytes.starts_with(opening) }

// Returns none if any byte is wrong.
pub fn unseal(place: Str, bytes: [u8]) -> Record? {
  (digits, rest) = (try bytes.cut_bytes(`","revision":`).1).cut_bytes(`,"catalog":`)
  revision = try digits.to_int()
  catalog = try (try rest).strip_suffix("}")
  if seal(place, revision, catalog) == bytes { Record { revision, catalog } } else { none }
}
