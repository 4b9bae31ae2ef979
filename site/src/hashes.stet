// Commit hashes, which logs and messages shorten to any length.

const punctuation = ascii_set(".,;:()[]\"'`")

// These words are spelled with hex digits alone.
const lookalikes: List<Text> = ["acceded", "defaced", "effaced", "ed25519"]

// Git's shortest hashes have this many digits.
pub const shortest = 4

pub fn is_hex(word: Str) -> Bool {
  shortest <= word.size <= 64 and word.bytes.all(c => c is '0'..='9' | 'a'..='f')
}

// Whether a word among ordinary words is a hash. "added" and "e2ee" are too short to be one.
pub fn looks_like_one(word: Str) -> Bool {
  is_mixed = word.bytes.any(c => c.is_digit()) and not word.bytes.all(c => c.is_digit())
  is_hex(word) and not lookalikes.has(word) and (word.size >= 7 or (word.size == 6 and is_mixed))
}

pub fn find(text: Str) -> List<Text> {
  text.words()
    .list()
    .map(word => word.trim_chars(punctuation).lower_ascii())
    .filter(word => looks_like_one(word))
}

// A missing hash is empty, and is the same as no other.
pub fn are_same(a: Str, b: Str) -> Bool {
  claim if a == b { result == (a != "") }
  claim if a == "" or b == "" { not result }

  not a.is_empty() and not b.is_empty() and (a.starts_with(b) or b.starts_with(a))
}

expect find("This reverts commits 1A2B3C4, defaced and 9f8e7d6.") == ["1a2b3c4", "9f8e7d6"]
expect find("added e2ee for 100000 ed25519 keys").is_empty()
expect are_same("1a2b3c4", "1a2b3c4d5e") and not are_same("1a2b3c4", "1a2b3c5")
expect not are_same("", "")
