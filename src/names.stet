// The names that people give to holes, measurement types, scales and splices.

// A name goes into paths and queries as it is, so it has nothing that would need escaping.
pub type Name = Text
  where is_name(it),
    "must be 1 to 64 letters, digits, dots, hyphens or underscores, and start with a letter or digit"

pub type Remark = Text where it.size <= 4_000

const name_bytes = ascii_set_where(c => c.is_letter() or c.is_digit() or c is '.' | '-' | '_')

fn is_name(text: Str) -> Bool {
  first = text.get(0) else return false
  (first.is_letter() or first.is_digit())
    and text.size <= 64
    and text.bytes.all(c => name_bytes.has(c))
}

expect ["U1313A", "7", "ccsf-v2.1", "gra_density", "a".repeat(64)].all(name => is_name(name))
expect not ["", "..", "-a", "a/b", "a b", "é", "a".repeat(65)].any(name => is_name(name))
