// The text that people type.

pub type Name = Text
  where not it.is_blank() and it.char_count() <= 100,
    "must have 1 to 100 characters, and not be blank"

pub type Note = Text
  where not it.is_blank() and it.char_count() <= 300,
    "must have 1 to 300 characters, and not be blank"
