// The pages of the book, from the easiest to the hardest. They're written out, and not composed
// from a seed, so that they stay the same when words are added.
import ./puzzle { Puzzle }

pub data Entry { title: Text, advice: Text, puzzle: Puzzle }

pub const entries: List<Entry> = [
  entry(
    "Here Begins the Book",
    1,
    "RAIN LOW RAVE",
    "Each of these words has lost its first letter. Which one letter would complete all three?",
  ),
  entry(
    "Neighbors",
    2,
    "ROOM EATHER RIDGE IELD LADE LAME",
    "Drag a line onto another to swap them. Then drag down the margin beside a group, and choose its letter.",
  ),
  entry(
    "The Quill and the Dragon",
    2,
    "UILL REAM UEST RAGON UILT AWN",
    "An ending with a red flower accepts only one letter, so it's a good place to start.",
  ),
  entry(
    "Already Inked",
    2,
    "OTION *IME *ALLOW ERVE OOSE OAST URSE",
    "The black lines are inked, and can't move. Their initial has to come to them.",
  ),
  entry(
    "False Friend",
    2,
    "INNER OUNT *ARBLE *HINE RIT UTTER OTION",
    "A letter that suits many lines can still leave the rest with nothing in common.",
  ),
  entry(
    "By Lantern Light",
    3,
    "LOWER RAIL OCKET LONE ROWN *OWER *NARL RIED ANTERN",
    "The two lines of an inked pair don't have to share an initial.",
  ),
  entry(
    "The Trellis",
    3,
    "RICKLE REAT LIGHT ROUND REAK HEAT TONE *ABLE *RELLIS LUE",
    "Don't forget that a vowel can be an initial.",
  ),
  entry(
    "Honey for the Kettle",
    3,
    "OOSE AVEN ETTLE *ONEY *NOB AZE *ENNEL *EARN ARGE ANDY",
    "No flower will help you here. Start with the endings that take the fewest letters.",
  ),
  entry(
    "The Abbot's Bees",
    3,
    "UILD ERGE OIN OUCH *ODGE *IMBER ERVE IME *ALM *OIL",
    "Count the rows above and below the ink, to see how tall each initial has to be.",
  ),
  entry(
    "Under the Willow",
    3,
    "LIPPER *INNER *ASTE LAD *NARL *AUNT ILLOW LOWN LURRY HOSE REW ENCE",
    "Twelve lines, and only three leaves of gold.",
  ),
  entry(
    "A Daisy in the Margin",
    4,
    "IME ARROW RAWN WITCH *ALM *HIN ORTH AISY RUEL OTION *LOB *LUG",
    "One letter is certain. See what else it can carry.",
  ),
  entry(
    "The Herb Garden",
    4,
    "NOW HEEP ENNEL OUSE ICKET *ARDEN *ERB ETTLE LEAT OUCH *ALLOW *REATH LOTH",
    "Some first letters are silent.",
  ),
  entry(
    "The Chapter House",
    4,
    "*ERGE *ELT EAST OTION NIT NACK ELLOW ROUND ENNEL *EARN *RILL LOAT ONDER",
    "The commonest letters aren't always the most useful.",
  ),
  entry(
    "Night Office",
    4,
    "LONE RAKE *IME *LOW ELP AVEN *LUG *ASTE LOTH LAB *AMPER *ROSE RAWN TONE",
    "Three pairs are inked, and there's only one way through.",
  ),
  entry(
    "The Herald's Masterpiece",
    5,
    "IELD ERALD LOG RIPE INCH *HISTLE *LAZE UNCH *ASKET *LONE LIVE ANDLE *LATE *IMPLE",
    "This is the last page of the book, and it needs all that you've learned.",
  ),
]

fn entry(title: Str, allowance: Size, lines: Str, advice: Str) -> Entry {
  Entry { title, advice, puzzle: Puzzle.read(lines, allowance) }
}
