// How the pointer and the keys shape a band. Whatever they do, the band stays on the bank and is
// at least as wide as its order, so a miss is always about the water.
import ./bank { Band, Spot, spot_count }
import ./site { Width }

// What a press took hold of. A band is as it was at the press.
pub type Grip = bare_ground | near_end(Band) | far_end(Band) | middle(Band)

pub data Drag { grip: Grip, from: Spot, to: Spot }

// An end can be caught from the spot just outside it too.
pub fn start_drag(band: Band?, spot: Spot) -> Drag {
  grip: Grip = match band {
    some(held) if held.first - 1 <= spot <= held.first => :near_end(held)
    some(held) if held.last <= spot <= held.last + 1 => :far_end(held)
    some(held) if held.has(spot) => :middle(held)
    else => :bare_ground
  }

  Drag { grip, from: spot, to: spot }
}

pub fn Drag.band(self, least: Width) -> Band {
  claim result.width() >= least

  moved = @to - @from
  match @grip {
    :bare_ground if moved == 0 => centered(@from, least)
    :bare_ground if moved > 0 => fitted(@from, max(moved + 1, least))
    :bare_ground => fitted(min(@to, @from - least + 1), max(1 - moved, least))
    :middle(held) => fitted(held.first + moved, max(held.width(), least))
    :near_end(held) => {
      first = max(held.first + moved, 0)
      fitted(first, max(held.last - first + 1, least))
    }
    :far_end(held) => {
      last = min(held.last + moved, spot_count - 1)
      width = max(last - held.first + 1, least)
      fitted(last - width + 1, width)
    }
  }
}

pub fn centered(spot: Spot, width: Width) -> Band { fitted(spot - width / 2, width) }

pub type Nudge = riverward | inland | narrower | wider

pub fn nudged(band: Band, nudge: Nudge, least: Width) -> Band {
  claim if band.width() >= least { result.width() >= least }

  match nudge {
    :riverward => slid(band, -1)
    :inland => slid(band, 1)
    :narrower => fitted(band.first, max(band.width() - 1, least))
    :wider => fitted(band.first, min(band.width() + 1, spot_count))
  }
}

fn slid(band: Band, spots: Int) -> Band { fitted(band.first + spots, band.width()) }

// A band of this width, which starts as near to `first` as the ends of the bank allow.
fn fitted(first: Int, width: Width) -> Band {
  start = first.clamp(0, spot_count - width)
  Band { first: start, last: start + width - 1 }
}
