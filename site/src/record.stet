// The help that a page has had. Its first win fixes that as its result.
import json { Json }
import time

pub type Aid = hint | gloss

// A record names its own page, so that damage to its id can't pass it off as another page's. Its
// help has no defaults, so that damage can't pass it off as unaided. `won_on` is the player's local
// date at the first win.
pub data Record { page: Text, hints: Size, had_gloss: Bool, won_on: time.Date? = none }

pub Record is Json { null_is_none = false }

pub fn Record.is_unaided(self) -> Bool { @hints == 0 and not @had_gloss }

pub fn Record.is_blank(self) -> Bool { @is_unaided() and @won_on is none }

// This only grows as a page is played.
pub fn Record.extent(self) -> (Bool, Size, Bool) { (@won_on is not none, @hints, @had_gloss) }
