// The worst that a band has to get through, for the hints and the debrief.
import ./bank { Band, Bank, Spot, Stress, succumbs }
import ./species { Species }
import ./spell { Spell, longest_spell }

// `line` is the height that the water has to cross to stress the plant at `spot`. That's its ground
// for a flood, and the tips of its roots for a drought.
pub data Strain { stress: Stress, spot: Spot, line: Int, spell: Spell, limit: Size }

pub fn Strain.is_fatal(self) -> Bool { @spell.weeks() > @limit }

// The lowest plant isn't always the wettest, since a band can be partly in a hollow.
pub fn worst_strain(bank: Bank, species: Species, band: Band, stress: Stress) -> Strain {
  claim result.stress == stress and band.has(result.spot)
  claim result.spell == longest_spell(bank.hard_weeks(species, result.spot, stress))
  claim every spot in band.first..=band.last {
    longest_spell(bank.hard_weeks(species, spot, stress)).weeks() <= result.spell.weeks()
  }

  claim result.is_fatal()
    == any spot in band.first..=band.last { succumbs(bank, species, spot, stress) }

  strains = band.spots().map(spot => strain_at(bank, species, spot, stress))
  strains.max_by(it => (it.spell.weeks(), if stress == :flood { -it.line } else { it.line }))
    else panic("a band is never empty")
}

pub proof fn a_band_holds_just_when_its_counts_are_safe(bank: Bank, species: Species, band: Band) {
  claim bank.holds(species, band)
    == (not worst_strain(bank, species, band, :flood).is_fatal()
      and not worst_strain(bank, species, band, :drought).is_fatal())
}

fn strain_at(bank: Bank, species: Species, spot: Spot, stress: Stress) -> Strain {
  claim result.stress == stress and result.spot == spot
  claim result.limit == if stress == :flood { species.flood_weeks } else { species.dry_weeks }
  claim result.is_fatal() == succumbs(bank, species, spot, stress)

  (ground, spell) = (bank.ground[spot], longest_spell(bank.hard_weeks(species, spot, stress)))
  match stress {
    :flood => Strain { stress, spot, spell, line: ground, limit: species.flood_weeks }
    :drought => Strain {
      stress,
      spot,
      spell,
      line: ground - species.root_cm,
      limit: species.dry_weeks,
    }
  }
}
