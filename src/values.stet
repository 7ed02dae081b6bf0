// What people type. Each rule is part of its type, so it's checked once, where the value comes in.

const max_name_size = 32

// A client's name. It's one word, so it can't pass for more than one field of a reply.
pub type Name = Text where is_name(it)

fn is_name(text: Str) -> Bool {
  1 <= text.size <= max_name_size and text.bytes.all(c => c is 'a'..='z' | '0'..='9' | '-')
}
