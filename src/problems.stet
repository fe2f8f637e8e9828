// Things that the board can't make sense of. Any of them could hide bad news.
import codec
import sha256

// `id` is what a dismissal names. A problem without one lasts until its cause is mended.
pub data Problem { source: Text, reason: Text, excerpt: Text = "", id: Text? = none }

// `identity` has to differ for every problem that one dismissal shouldn't cover.
pub fn Problem.dismissible(source: Str, reason: Str, excerpt: Str, identity: [u8]) -> Problem {
  Problem { source, reason, excerpt, id: codec.hex(sha256.sha256(identity)[..12]) }
}
