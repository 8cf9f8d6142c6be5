// The rows that the server saves. A form shows the message that follows each `where`.

pub type UserName = Text
  where not it.is_blank() and it.char_count() <= 100, "Enter a name of up to 100 characters."

// ## Sizes

pub type SizeLabel = Text
  where not it.is_blank() and it.char_count() <= 12, "Name the size in up to 12 characters."

pub type SizeHint = Text where it.char_count() <= 60, "Keep the hint to 60 characters."

// Smaller sizes have lower positions.
pub data ClothingSize { label: SizeLabel, hint: SizeHint, position: Int }

// ## Families

pub type Name = Text
  where not it.is_blank() and it.char_count() <= 40, "Enter a name of up to 40 characters."

pub type Area = Text where it.char_count() <= 60, "Keep the neighborhood to 60 characters."

pub type Contact = Text
  where not it.is_blank() and it.char_count() <= 300,
    "Say how to reach you, in up to 300 characters."

// A family has the same id as its account.
pub data Family { name: Name, area: Area }
