// What this module's tests share with the rulebook's. No build includes it.

// Whether nothing is left in an index, not even an empty bucket.
pub fn is_bare(index: Index) -> Bool {
  index.buckets == Buckets {} and index.headings.is_empty() and index.last_child_steps.is_empty()
}
