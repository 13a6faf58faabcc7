// A small picture of one level of an island.
import ./coast { whole_level }
import ./drawing { Drawing }
import ./paper { svg_points }
import ./point { Point }

const triangle_middle = Point { x: 0.5, y: -0.2887 }

pub view Thumbnail(drawing: Drawing, level: Size) {
  live points = whole_level(drawing, level).map(segment => segment.start - triangle_middle)
  live radius = @points.map(point => point.length()).max() else panic("an island has corners")

  <svg viewBox="-310 -310 620 620" aria-hidden="true">
    <polygon points={svg_points(@points.map(point => point / @radius))}/>
  </svg>
}
