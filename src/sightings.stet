// How a search for text tells a new copy from one that it has already counted.
//
// It can't go by position, since text scrolls. So it plays a take on a screen of its own, and
// leaves a Sighting in the cells of each copy that it finds. That moves with its cell, and is lost
// when the cell is erased or gets another character. It has two marks:
//
// - `state` is on each of the copy's characters but the spaces, and says whether that character has
//   been printed since the search last looked.
// - `starts_copy` is on the first of those, and says that the whole copy was there at that look.
//   It's needed since a space or an erasure can make a copy out of characters that were all seen
//   before, as when "[x] Tests" goes back to "[ ] Tests".
//
// After each step, src/search.stet asks `is_new` of each copy, and then marks it as seen. It also
// clears `starts_copy` where a copy has gone. All that the emulator does is to call `reprinted`, in
// `Row.put`. No drawing depends on a Sighting, and on any other screen they're all blank.

// A character is `redrawn` if it was seen, and the same one has since been printed over it.
pub type State = unseen | seen | redrawn

pub data Sighting { state: State = :unseen, starts_copy: Bool = false }

pub fn Sighting.was_seen(self) -> Bool { @state is not :unseen }

// What's known of a cell that was seen, once the same character is printed over it.
pub fn Sighting.reprinted(self) -> Sighting { Sighting { ..self, state: :redrawn } }

// Whether the copy whose characters have these sightings was drawn since the last look. One that's
// printed over itself may arrive in several pieces, so only its end counts.
pub fn is_new(characters: [Sighting]) -> Bool {
  not characters[0].starts_copy
    or characters.any(character => character.state is :unseen)
    or characters[characters.size - 1].state is :redrawn
}
