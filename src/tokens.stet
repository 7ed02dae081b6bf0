// The secrets that clients sign in with. Only their digests are saved.
import codec
import sha256

pub type Digest = [u8; 32]

pub fn new() -> Text { codec.hex(Random.bytes(16)) }

pub fn digest(token: Str) -> Digest { sha256.sha256(token) }
