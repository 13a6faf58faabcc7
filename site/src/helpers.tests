import ./drawing { Bend, Drawing }

pub fn bends_at(places: [(Int, Int)]) -> List<Bend> { places.map(((x, y)) => Bend { x, y }) }

pub fn drawing_of(places: [(Int, Int)]) -> Drawing {
  Drawing(bends_at(places)) catch flaw { panic("this drawing is {flaw.name}") }
}

// The drawing that makes Koch's snowflake. Its four segments are each a third of the whole.
pub fn koch() -> Drawing { drawing_of([(100, 0), (150, 87), (200, 0)]) }
