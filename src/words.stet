// The kinds of text that people put on the record.
import unicode

// A name or an address.
pub type Line = Text where has_words(it) and it.size <= 200, "must be 1 to 200 bytes, and not blank"

// A request, a reason or a condition.
pub type Paragraph = Text
  where has_words(it) and it.size <= 2_000, "must be 1 to 2,000 bytes, and not blank"

fn has_words(text: Str) -> Bool { not unicode.trim(text).is_empty() }
