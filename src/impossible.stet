// Lets generic code say that a lookup can't fail, as in `map.get(key) else impossible()`.
//
// A program's release looks again at each guard in generic code, for its own type of value. It does
// that without the claims, so it rejects a `map[key]` or an `else never` that's only safe because
// of one. This function isn't generic, so its guard is proved once, when the package is added.

// Each caller has to prove that it never gets here.
pub fn impossible() -> never {
  proved require false

  never
}
