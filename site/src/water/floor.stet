// The floor of a shop, which lies behind a threshold and level with the doorstep.
import ./cell { Micrometers, liter }
import ./mix { Mix }
import ./sources { Source }

pub const square_meters = 40

// The most that a shopkeeper can mop into the sink in one step.
pub const mop_rate = liter

// `taken_in` is a record of all that has come over the threshold today, and outlasts the mopping.
// `door_depth` is how deep the water stood on the doorstep as it last met the threshold, before any
// crossed it. That's the depth that decides a flood.
pub type Floor {
  pub readonly threshold: Micrometers,
  pub readonly water: Mix = Mix(),
  pub readonly taken_in: Mix = Mix(),
  pub readonly door_depth: Micrometers = 0,
}

pub fn Floor.new(threshold: Micrometers) -> Floor {
  claim result.threshold == threshold and result.water.total == 0 and result.taken_in.total == 0

  Floor { threshold }
}

pub fn Floor.depth_inside(self) -> Micrometers { @water.total / square_meters }

// Water runs over the threshold from whichever side is higher.
pub fn Floor.meet(edit self, edit doorstep: Mix) {
  claim (@water.total > old @water.total)
    == (old doorstep.total > max(@threshold, old @depth_inside()))
  claim if @water.total > old @water.total { doorstep.total >= @threshold }
  claim @taken_in.total == old @taken_in.total + max(@water.total - old @water.total, 0)
  claim @threshold == old @threshold and @door_depth == old doorstep.total
  claim every source: Source {
    gained = @water.part(source) - (old @water).part(source)
    doorstep.part(source) == (old doorstep).part(source) - gained
      and @taken_in.part(source) == (old @taken_in).part(source) + max(gained, 0)
  }

  @door_depth = doorstep.total
  street_level = max(@door_depth, @threshold)
  shop_level = max(@depth_inside(), @threshold)
  if street_level > shop_level {
    var wave = Mix()
    doorstep.pour_into(edit wave, (street_level - shop_level).ceil_div(4))
    @taken_in = @taken_in.plus(wave)
    @water = @water.plus(wave)
  } else {
    @water.pour_into(edit doorstep, (shop_level - street_level) / 4)
  }
}

pub fn Floor.mop(edit self, edit sewer: Mix) {
  claim @water.total == max(old @water.total - mop_rate, 0)
  claim identical(self, Floor { ..old self, water: @water })
  claim every source: Source {
    @water.part(source) + sewer.part(source) == (old @water).part(source) + (old sewer).part(source)
  }

  @water.pour_into(edit sewer, mop_rate)
}

pub spec fn Floor.at_dawn(self) -> Floor { Floor { ..self, taken_in: Mix() } }

pub fn Floor.start_day(edit self) {
  claim @taken_in.total == 0 and identical(self, Floor { ..old self, taken_in: @taken_in })

  @taken_in = Mix()
}
