// The book that's being recorded.

// A form shows the message that follows each `where`.
pub type PlaceName = Text
  where not it.is_blank() and it.char_count() <= 60, "Enter a name of up to 60 characters."

pub table PlaceKind | label: Str {
  hill              | "Hill"
  hamlet            | "Hamlet"
  village           | "Village"
  water             | "River or lake"
  landmark          | "Landmark"
}

pub data Place { name: PlaceName, kind: PlaceKind }
