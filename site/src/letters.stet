import json { Json }

pub type Letter =
  | a
  | b
  | c
  | d
  | e
  | f
  | g
  | h
  | i
  | j
  | k
  | l
  | m
  | n
  | o
  | p
  | q
  | r
  | s
  | t
  | u
  | v
  | w
  | x
  | y
  | z

pub Letter is Json

pub fn Letter.capital(self) -> Text { @name.upper_ascii() }

// Reads a single letter in either case, such as a key that was pressed.
pub fn Letter.read(text: Str) -> Letter? { Letter.from_name(text.lower_ascii()) }

expect Letter.all.map(letter => letter.capital()).join("") == "ABCDEFGHIJKLMNOPQRSTUVWXYZ"
expect Letter.read("B") == :b and Letter.read("b") == :b
expect Letter.read("Enter") is none and Letter.read("") is none and Letter.read("é") is none
