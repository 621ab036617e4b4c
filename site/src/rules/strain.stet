// The worst that a band has to get through, for the hints and the debrief.
import ./bank { Band, Bank, Height, Spot, Stress, succumbs }
import ./species { Species }
import ./spell { Spell, longest_spell }

// `line` is the height that the water has to cross to stress the plant at `spot`. That's its ground
// for a flood, and the tips of its roots for a drought.
pub data Strain { stress: Stress, spot: Spot, year: Size, line: Int, spell: Spell, limit: Size }

pub fn Strain.is_fatal(self) -> Bool { @spell.weeks() > @limit }

// The water's level in each week of the spell.
pub fn Strain.levels(self, bank: Bank) -> List<Height> {
  bank.water_at(@spot, @year)[@spell.start..@spell.end]
}

// The lowest plant isn't always the wettest, since a band can be partly in a hollow. If years tie,
// it's the earliest.
pub fn worst_strain(bank: Bank, species: Species, band: Band, stress: Stress) -> Strain {
  claim result.stress == stress and band.has(result.spot) and result.year < bank.rivers.size
  claim result.spell == longest_spell(bank.hard_weeks(species, result.spot, result.year, stress))
  claim every year in 0..bank.rivers.size {
    every spot in band.first..=band.last {
      weeks = longest_spell(bank.hard_weeks(species, spot, year, stress)).weeks()
      weeks < result.spell.weeks() or (weeks == result.spell.weeks() and year >= result.year)
    }
  }

  claim result.is_fatal() == any year in 0..bank.rivers.size {
    any spot in band.first..=band.last { succumbs(bank, species, spot, year, stress) }
  }

  yearly =
    List.filled_by(bank.year_count(), year => worst_in_year(bank, species, band, year, stress))
  yearly.max_by(it => (it.spell.weeks(), -it.year)) else panic("a bank has a year")
}

fn worst_in_year(bank: Bank, species: Species, band: Band, year: Size, stress: Stress) -> Strain {
  proved require year < bank.rivers.size

  strains = band.spots().map(spot => strain_at(bank, species, spot, year, stress))
  strains.max_by(it => (it.spell.weeks(), if stress == :flood { -it.line } else { it.line }))
    else panic("a band is never empty")
}

pub proof fn a_band_holds_just_when_its_counts_are_safe(bank: Bank, species: Species, band: Band) {
  claim bank.holds(species, band)
    == (not worst_strain(bank, species, band, :flood).is_fatal()
      and not worst_strain(bank, species, band, :drought).is_fatal())
}

fn strain_at(bank: Bank, species: Species, spot: Spot, year: Size, stress: Stress) -> Strain {
  proved require year < bank.rivers.size
  claim result.stress == stress and result.spot == spot and result.year == year
  claim result.limit == if stress == :flood { species.flood_weeks } else { species.dry_weeks }
  claim result.is_fatal() == succumbs(bank, species, spot, year, stress)

  (ground, spell) = (bank.ground[spot], longest_spell(bank.hard_weeks(species, spot, year, stress)))
  match stress {
    :flood => Strain { stress, spot, year, spell, line: ground, limit: species.flood_weeks }
    :drought => Strain {
      stress,
      spot,
      year,
      spell,
      line: ground - species.root_cm,
      limit: species.dry_weeks,
    }
  }
}
