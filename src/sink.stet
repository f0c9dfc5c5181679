// Lets a claim say what a writer has passed on, though the bytes aren't kept.

pub type Sent = ProofOnly<List<u8>>

// A writer only calls `add` through this, so that `sent` is all that it has added.
pub inline fn send<E>(bytes: [u8], edit sent: Sent, add: fn([u8]) fails E) {
  claim if succeeds { sent == old sent + bytes }

  add(bytes)
  sent = proof_only(sent + bytes)
}
