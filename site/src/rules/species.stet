// The practice species. All of them are invented, and so are their tolerances.
import json { Json }

// The outline that a species is drawn with.
pub type Form = arrowleaf | rush | sedge | flower | shrub

// `flood_weeks` is the most weeks in a row that a plant survives with water over its ground, and
// `dry_weeks` is the most that it survives with the water below the tips of its roots.
pub table Species | label: Str     | form: Form | flood_weeks: Size | dry_weeks: Size | root_cm: Size {
  ottertongue     | "Ottertongue"  | :arrowleaf | 20                | 2               | 20
  heron_quill     | "Heron Quill"  | :rush      | 17                | 3               | 35
  mudspade        | "Mudspade"     | :arrowleaf | 14                | 4               | 40
  pewter_rush     | "Pewter Rush"  | :rush      | 12                | 3               | 45
  ferry_sedge     | "Ferry Sedge"  | :sedge     | 10                | 2               | 60
  newtflower      | "Newtflower"   | :flower    | 8                 | 5               | 60
  tinker_sedge    | "Tinker Sedge" | :sedge     | 6                 | 8               | 55
  weir_willow     | "Weir Willow"  | :shrub     | 5                 | 3               | 85
  snipebell       | "Snipebell"    | :flower    | 4                 | 10              | 60
  drover_grass    | "Drover Grass" | :sedge     | 3                 | 12              | 70
  lamplighter     | "Lamplighter"  | :flower    | 2                 | 7               | 80
  levee_thorn     | "Levee Thorn"  | :shrub     | 1                 | 9               | 95
}

pub Species is Json
