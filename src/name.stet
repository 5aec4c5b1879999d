// The name of a person, a village, a round or the place where a round begins.

// A form shows the message that follows a `where`.
pub type Name = Text
  where not it.is_blank() and it.char_count() <= 60, "Enter a name of up to 60 characters."
