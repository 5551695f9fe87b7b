// Finds the entries in saved text that may no longer be JSON.

// An entry is written `"id":[…]` or `"id":{…}`, and holds no other brackets of its own kind.
pub data Scrap { id: Text, value: Text }

pub fn lists(text: Str) -> List<Scrap> { scraps(text, '[', ']') }

pub fn objects(text: Str) -> List<Scrap> { scraps(text, '{', '}') }

// Each is found by its own characters alone, so nothing before or after it can hide it.
fn scraps(text: Str, open: u8, close: u8) -> List<Scrap> {
  pieces = text.split(open).list()
  var found = List<Scrap>()
  for at in 1..pieces.size {
    (lead, some(gap)) = pieces[at - 1].cut_last(':') else continue
    if not gap.is_blank() { continue }
    id = last_name(lead) else continue
    (items, some(_)) = pieces[at].cut(close) else continue
    found.push(Scrap { id, value: "{Char(open)}{items}{Char(close)}" })
  }

  found
}

// Whatever stands in quotes before a colon.
pub fn names(text: Str) -> List<Str> { text.split(':').list().filter_map(lead => last_name(lead)) }

fn last_name(lead: Str) -> Str? { (try lead.trim().strip_suffix(`"`)).cut_last('"').1 }

expect lists(`{"a": {"1" : [2], "3":[4,"5":[], 6:[7], "8"[9]`)
  == [Scrap { id: "1", value: "[2]" }, Scrap { id: "5", value: "[]" }]

expect objects(`{"a": {"1" : {"b":2}, "3":{"b":4,"5":[{}], "6"{}`)
  == [Scrap { id: "1", value: `{"b":2}` }]

expect names(`{"a": {"b" :"c"}, "d":["e"]}`) == ["a", "b", "d"]
