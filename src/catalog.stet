// What administrators record about the systems that are being reported on.

const name_bytes = ascii_set("abcdefghijklmnopqrstuvwxyz0123456789-_")

// Names have one spelling, so that "DB" and "db" can't be two components.
pub type Name = Text
  where 1 <= it.size <= 64 and it.bytes.all(byte => name_bytes.has(byte)),
    "must be 1 to 64 lower-case letters, digits, hyphens or underscores"

pub data Component {}
