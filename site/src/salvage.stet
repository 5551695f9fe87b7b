// Finds the entries in saved text that may no longer be JSON.

// An entry is written `"id":[…]`, and its list holds no other.
pub data Scrap { id: Text, list: Text }

// Each is found by its own characters alone, so nothing before or after it can hide it.
pub fn scraps(text: Str) -> List<Scrap> {
  pieces = text.split('[').list()
  var found = List<Scrap>()
  for at in 1..pieces.size {
    (lead, some(gap)) = pieces[at - 1].cut_last(':') else continue
    if not gap.is_blank() { continue }
    id = last_name(lead) else continue
    (items, some(_)) = pieces[at].cut(']') else continue
    found.push(Scrap { id, list: "[{items}]" })
  }

  found
}

// Whatever stands in quotes before a colon.
pub fn names(text: Str) -> List<Str> { text.split(':').list().filter_map(lead => last_name(lead)) }

fn last_name(lead: Str) -> Str? { (try lead.trim().strip_suffix(`"`)).cut_last('"').1 }

expect scraps(`{"a": {"1" : [2], "3":[4,"5":[], 6:[7], "8"[9]`)
  == [Scrap { id: "1", list: "[2]" }, Scrap { id: "5", list: "[]" }]

expect names(`{"a": {"b" :"c"}, "d":["e"]}`) == ["a", "b", "d"]
