// Proves that a later copy of a batch is harmless. The program never calls this code.
part of merge

// With resends allowed, a copy of a batch changes nothing, whatever came between the two. It's
// rejected only if the original was, so it can't change the exit code either.
pub fn copy_is_harmless(
  take merged: Merged,
  original: Accepted,
  between: [Accepted],
  name: Str,
) -> ProofOnly<Bool> {
  require merged.allows_resends
  claim result

  was_rejected = not merged.try_add(original.name, original.batch)
  for other in between {
    invariant merged.holds_batch(original.batch)
      or (was_rejected and not merged.can_take_batch(original.batch))

    _ = merged.try_add(other.name, other.batch)
  }

  spec before = merged
  is_rejected = not merged.try_add(name, original.batch)
  proof_only(identical(merged, before) and (was_rejected or not is_rejected))
}

// Returns false if the batch is rejected.
fn Merged.try_add(edit self, name: Str, batch: Batch) -> Bool {
  _ = @add(name, batch) catch _ { return false }
  true
}
