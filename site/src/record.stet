// The help that a page has had.
import json { Json }

pub type Aid = hint | gloss

// A record names its own page, so that damage to its id can't pass it off as another page's. Its
// help has no defaults, so that damage can't pass it off as unaided.
pub data Record { page: Text, hints: Size, had_gloss: Bool }

pub Record is Json { null_is_none = false }

pub fn Record.is_unaided(self) -> Bool { @hints == 0 and not @had_gloss }
