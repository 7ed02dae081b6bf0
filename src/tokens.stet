// The secrets that clients sign in with. Only their digests are saved.
import codec
import sha256

pub type Digest = [u8; 32]

pub fn new() -> Text { codec.hex(Random.bytes(16)) }

pub fn digest(token: Str) -> Digest { sha256.sha256(token) }

// The claims about signing in take `digest` on trust, and a change to it would lock everyone out.
expect codec.hex(digest("0123456789abcdef0123456789abcdef"))
  == "3eb1bd439947eb762998e566ccc2e099c791118b2f40579cc4f7da2b5061b7f9"
