// A drawing as text for an address, such as "100_0_150_87_200_0", and a link that holds a take.
import ./drawing { Bend, Drawing }
import ./packing { pack, unpack }
import ./takes { Take }

const longest_link = 8000

pub fn write(drawing: Drawing) -> Text { drawing.bends.map(bend => "{bend.x}_{bend.y}").join("_") }

pub fn parse(text: Str) -> Drawing? {
  words = text.split('_').list()
  if words.size % 2 != 0 { return none }

  var bends = List<Bend>()
  for index in 0..words.size by 2 {
    (x, y) = (try words[index].to_int(), try words[index + 1].to_int())
    if not (0 <= x <= drawing.width and -drawing.reach <= y <= drawing.reach) { return none }
    bends.push(Bend { x, y })
  }

  Drawing(bends) catch _ { return none }
}

// The take goes after the #, since a server might refuse so long an address.
pub fn to_take(page_address: Str, kept: Take) -> Text? {
  claim if result is some(text) { text.size <= 8000 }

  whole = "{page_address}#take={pack(kept)}"
  if whole.size <= longest_link { whole } else { none }
}

// This reads what follows the #.
pub fn parse_take(fragment: Str) -> Take? { unpack(try fragment.strip_prefix("take=")) }

// Whether what follows the # should have been a take, so that it's worth saying if it's not.
pub fn is_meant_as_take(fragment: Str, coast: Str?) -> Bool {
  if fragment.is_empty() { return false }

  // With no coast, a take is all that the link could have held, however damaged its start is.
  if coast is none { return true }

  // A coast's link is whole without one, and some sites add a fragment of their own, such as "_=_".
  // So this one has to start as a take does, for as far as it goes.
  "take=".starts_with(fragment.first_bytes(5))
}
