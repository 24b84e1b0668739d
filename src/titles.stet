// The name that a tutor puts on every page.

// The longest just fits beside week 999 with the largest seed.
pub type Title = Text
  where 1 <= it.size <= 28
    and it.bytes.all(byte => ' ' <= byte <= '~')
    and not it.starts_with(" ")
    and not it.ends_with(" ")
