// The kinds of text that people write. A form shows the message that follows each `where`.

pub type Title = Text
  where not it.is_blank() and it.char_count() <= 120, "Enter a title of up to 120 characters."

pub type Notes = Text where it.char_count() <= 4_000, "Keep this to 4,000 characters."

pub type Sentence = Text
  where not it.is_blank() and it.char_count() <= 240, "Say it in up to 240 characters."

pub type Reason = Text
  where not it.is_blank() and it.char_count() <= 2_000, "Give a reason, in up to 2,000 characters."

// It's empty if there isn't one.
pub type Link = Text
  where it.is_empty() or is_web_address(it),
    "Enter a web address that begins with https:// or http://."

pub fn is_web_address(text: Str) -> Bool {
  (text.starts_with("https://") or text.starts_with("http://"))
    and text.size <= 2_000
    and safe_href(text) is not none
}
