// The worst that a band has to get through, for the hints and the debrief.
import ./bank { Band, Bank, Spot, Stress }
import ./species { Species }
import ./spell { Spell, longest_spell }

// `line` is the height that the water has to cross to stress the plant at `spot`. That's its ground
// for a flood, and the tips of its roots for a drought.
pub data Strain { stress: Stress, spot: Spot, line: Int, spell: Spell, limit: Size }

pub fn Strain.is_fatal(self) -> Bool { @spell.weeks() > @limit }

// The lowest plant isn't always the wettest, since a band can be partly in a hollow.
pub fn worst_strain(bank: Bank, species: Species, band: Band, stress: Stress) -> Strain {
  strains = band.spots().map(spot => strain_at(bank, species, spot, stress))
  strains.max_by(it => (it.spell.weeks(), if stress == :flood { -it.line } else { it.line }))
    else panic("a band is never empty")
}

fn strain_at(bank: Bank, species: Species, spot: Spot, stress: Stress) -> Strain {
  (ground, spell) = (bank.ground[spot], longest_spell(bank.hard_weeks(species, spot, stress)))
  match stress {
    :flood => Strain { stress, spot, spell, line: ground, limit: species.flood_weeks }
    :drought => Strain {
      stress,
      spot,
      spell,
      line: ground - species.root_cm,
      limit: species.dry_weeks,
    }
  }
}
