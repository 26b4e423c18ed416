// Where the hose's water has lately reached the street, which is where a trace starts its routes.
import ./block { Place }
import ./water/street { Street }

// `day` is the last on which the hose poured.
pub type Splashes { pub readonly places: List<Place> = [], day: Int = 1 }
  // The hose's water is never traced to a roof.
  claim every at in @places { block.shop_at(at) is none }

pub fn Splashes.new() -> Splashes { Splashes {} }

// Call this for each step in which the hose pours. When it's first used on a day, the earlier
// places that its water has left are forgotten, so that they aren't mistaken for today's.
pub fn Splashes.note(edit self, at: Place, today: Int, street: Street) {
  proved require block.shop_at(at) is none
  claim @places.has(at)

  if @day != today {
    @places = @places.filter(each => street.cells[each].water().main_sources().has(:hose))
    @day = today
  }

  if not @places.has(at) { @places.push(at) }
}
