// What each person would like, which goes on their giver's slip.
import unicode
import ./draws { PersonId }

pub const max_characters = 120

// An emoji or an accented letter is one character, however it's encoded.
pub type Wishes = Text where unicode.grapheme_count(it) <= max_characters

// Someone with no wishes isn't in it.
pub type WishBook = Map<PersonId, Wishes>

pub type TooLong { characters: Int }

pub fn TooLong.advice(self) -> Text {
  "Wishes can have at most {max_characters} characters, so that they fit on a slip. These have {@characters}."
}

pub fn parse_wishes(typed: Str) -> Wishes {
  claim fails == (unicode.grapheme_count(unicode.trim(typed)) > 120)
  claim if succeeds { result == unicode.trim(typed) }

  trimmed = unicode.trim(typed)
  Wishes.of(trimmed) else fail TooLong { characters: unicode.grapheme_count(trimmed) }
}
