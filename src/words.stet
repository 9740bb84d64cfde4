// The names and numbers that callers send. Each one's range is part of its type, so it's checked
// once, where it's read from a line or from the disk.

pub const max_quantity = 999
pub const max_count = 1_000_000

pub type Quantity = Int where 0 <= it <= max_quantity  // Of one item, for one household.
pub type Units = Int where 1 <= it <= max_quantity  // Of one item, damaged in one box.
pub type Count = Int where 0 <= it <= max_count  // Of one item, on the truck.
pub type Week = Int where it >= 1  // Weeks are numbered from the day that the line began.
pub type Name = Text where is_name(it)  // A household's.
pub type Item = Text where is_name(it)
pub type Reference = Text where is_name(it)  // A payment's or a charge's.
pub type Description = Text where is_description(it)

fn is_name(text: Str) -> Bool {
  1 <= text.size <= 32 and text.bytes.all(c => c is 'a'..='z' | '0'..='9' | '-')
}

// A description is shown on other people's terminals, so it can't hold control characters.
fn is_description(text: Str) -> Bool {
  1 <= text.size <= 120 and text.chars.all(c => not c.is_unsafe_to_print())
}
