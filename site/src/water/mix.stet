// A body of water that knows how much of it came from each source. All water is counted in whole
// milliliters, so nothing is ever lost to rounding.
import ./sources { Source }

type Parts = [Size; sources.count]

pub type Mix { parts: Parts = [0; sources.count], pub readonly total: Size = 0 }
  claim @total == @parts.sum()

pub fn Mix.new() -> Mix {
  claim result.total == 0 and every source: Source { result.part(source) == 0 }

  Mix {}
}

pub fn Mix.part(self, source: Source) -> Size { @parts[Int(source)] }

pub proof fn parts_add_up(water: Mix) {
  claim water.total == Source.all.sum(source => water.part(source))
}

// The fraction of this water that came from one source.
pub fn Mix.share(self, source: Source) -> F32 {
  claim is_share(result, @part(source), @total)

  F32(@part(source)) / F32(max(@total, 1))
}

// A share is right to within a millionth.
pub spec fn is_share(share: F32, part: Size, whole: Size) -> Bool {
  (F64(share) - F64(part) / F64(max(whole, 1))).abs() <= 1e-6
}

// The sources that gave at least a hundredth, largest first.
pub fn Mix.main_sources(self) -> List<Source> {
  claim every source: Source {
    result.has(source) == (@part(source) > 0 and @part(source) * 100 >= @total)
  }

  claim every later in 0..result.size {
    every earlier in 0..later {
      result[earlier] != result[later] and @part(result[earlier]) >= @part(result[later])
    }
  }

  least = max(@total.ceil_div(100), 1)
  Source.all.filter(source => @part(source) >= least).sorted_by(source => -@part(source))
}

pub fn Mix.add(edit self, source: Source, amount: Size) {
  claim @total == old @total + amount
  claim every each: Source {
    @part(each) == (old self).part(each) + (if each == source { amount } else { 0 })
  }

  @parts[Int(source)] += amount
  @total += amount
}

// Moves an amount to another body of water, or all that there is if that's less.
pub fn Mix.pour_into(edit self, edit other: Mix, amount: Size) {
  spec moved = min(amount, old @total)
  claim @total == old @total - moved and other.total == old other.total + moved
  claim every source: Source {
    @part(source) + other.part(source) == (old self).part(source) + (old other).part(source)
  }

  claim every source: Source {
    is_fair((old self).part(source) - @part(source), (old self).part(source), moved, old @total)
  }

  (whole, poured) = (@total, min(amount, @total))
  if poured == 0 { return }
  divide(edit @parts, edit other.parts, poured, whole)
  @total -= poured
  other.total += poured
}

// Water is well stirred, so a source gives its share of what's poured, to within a milliliter.
spec fn is_fair(given: Int, part: Int, poured: Int, whole: Int) -> Bool {
  if poured == 0 { given == 0 } else { -whole < given * whole - poured * part < whole }
}

// What rounding leaves over from one source is carried to the next, so the shares add up exactly.
fn divide(edit from: Parts, edit to: Parts, poured: Size, whole: Size) {
  proved require 0 < poured <= whole and whole == from.sum()
  claim from.sum() == whole - poured and to.sum() == (old to).sum() + poured
  claim every k in 0..sources.count { from[k] + to[k] == (old from)[k] + (old to)[k] }
  claim every k in 0..sources.count {
    is_fair((old from)[k] - from[k], (old from)[k], poured, whole)
  }

  start = first_carry(whole)
  var carry = start
  spec var moved = 0
  for k in 0..sources.count {
    invariant 0 <= carry < whole
    invariant moved * whole + carry == poured * (old from)[..k].sum() + start
    invariant from.sum() == whole - moved and to.sum() == (old to).sum() + moved
    invariant every j in 0..k {
      is_fair((old from)[j] - from[j], (old from)[j], poured, whole)
    }

    if from[k] == 0 { continue }
    due = poured * from[k] + carry
    given = due / whole
    carry = due - given * whole
    from[k] -= given
    to[k] += given
    spec moved += given
  }
}

// This decides which shares round up. It's spread evenly as the amount changes, by steps of the
// golden ratio. If it were always a half, a source's last few milliliters would never move.
fn first_carry(whole: Size) -> Int {
  claim if whole > 0 { 0 <= result < whole }

  whole * (whole % 65_536 * 40_503 % 65_536) / 65_536
}

// The two bodies of water as one.
pub fn Mix.plus(self, other: Mix) -> Mix {
  claim result.total == @total + other.total
  claim every source: Source { result.part(source) == @part(source) + other.part(source) }

  var sum = copy self, rest = copy other
  rest.pour_into(edit sum, rest.total)
  sum
}
