// A village on the river.

// A form shows the message that follows each `where`.
pub type Name = Text
  where not it.is_blank() and it.char_count() <= 60, "Enter a name of up to 60 characters."

pub type Households = Int where 1 <= it <= 9_999, "Enter from 1 to 9,999 households."

pub data Village { name: Name, households: Households }
