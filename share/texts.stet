// The kinds of text that people write. A form shows the message that follows each `where`.

pub type Title = Text
  where not it.is_blank() and it.char_count() <= 120, "Enter a title of up to 120 characters."

pub type Notes = Text where it.char_count() <= 4_000, "Keep this to 4,000 characters."
