// The kinds of text that callers send.

// The firm's own code for a clerk, an account or a qualification. Capitals are refused, so that two
// spellings can't make one person into two clerks.
pub type Code = Text
  where is_code(it), "must be 1 to 64 lower-case letters, digits, hyphens or underscores"

// A name or a short description, in any script.
pub type Label = Text where not it.is_blank() and it.size <= 400, "must have 1 to 400 bytes of text"

fn is_code(text: Str) -> Bool {
  1 <= text.size <= 64 and text.bytes.all(byte => byte is 'a'..='z' | '0'..='9' | '-' | '_')
}

expect is_code("sato_2-b") and is_code("a".repeat(64))

expect not is_code("")
  and not is_code("Sato")
  and not is_code("a:b")
  and not is_code("a".repeat(65))
