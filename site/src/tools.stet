// What the player can do to the street, and which cells a touch or a stroke reaches.
import shading { Vec2, vec2 }
import ./block { Place }
import ./water/cell { Cover }

// `width` is that of the square of cells that one touch covers.
pub table Tool | label: Str    | width: Int | hint: Str {
  trace        | "Trace"       | 1          | "Touch a puddle or a doorway to see where its water came from."
  hose         | "Hose"        | 1          | "Hold to drench the street, and watch where the blue goes."
  curb         | "Curb"        | 1          | "Drag to raise a curb by 8 cm. The water has to go somewhere."
  lift         | "Lift paving" | 2          | "Drag to open the soil, so that passing water soaks in."
  hollow       | "Hollow"      | 2          | "Drag to dig a planted hollow, which holds water while it drinks."
  drain        | "Drain"       | 1          | "Touch to sink a drain. Its ring turns red when it's full."
  restore      | "Take back"   | 1          | "Drag to remove work for a full refund. A drain's coins wait until it's empty."
}

pub fn Tool.builds(self) -> Bool { self is not :trace | :hose }

// Drains are sunk a touch at a time, since a drag of them would spend the fund in a few cells.
pub fn Tool.builds_along_a_drag(self) -> Bool { @builds() and self != :drain }

// The cover that this tool lays wherever it's used.
pub table Tool.cover(self) -> Cover? {
  :curb   => :curb
  :lift   => :soil
  :hollow => :hollow
  :drain  => :drain
  else    => none
}

// The top left corner of the cells that a touch at this point covers.
pub fn Tool.corner(self, point: Vec2) -> Vec2 { (point - F32(@width) / 2).map(F32.round) }

// The cells along a stroke, in order and each only once.
pub fn Tool.reach(self, from: Vec2, to: Vec2) -> List<Place> {
  var places = List<Place>()
  touches = ((to - from).length() * 3).to_int_clamped(1, 500)
  for k in 0..=touches {
    corner = @corner(from.mix(to, F32(k) / F32(touches)))
    for offset in 0..@width * @width {
      at = block.under(corner + vec2(F32(offset % @width), F32(offset / @width))) else continue
      if not places.has(at) { places.push(at) }
    }
  }

  places
}
