// The cast. They're all real fish of the deep, and each has an initial of its own.
import ../rules/nesting { Fish }

pub table Species | title: Str    | color: Literal {
  swallower       | "Swallower"   | "#9aa7d8"
  anglerfish      | "Anglerfish"  | "#ff9f43"
  barreleye       | "Barreleye"   | "#56d39b"
  coffinfish      | "Coffinfish"  | "#ff93c0"
  dragonfish      | "Dragonfish"  | "#ff6b64"
  eelpout         | "Eelpout"     | "#bcd95a"
  fangtooth       | "Fangtooth"   | "#d3a266"
  gulper_eel      | "Gulper eel"  | "#bb94ff"
  hatchetfish     | "Hatchetfish" | "#d8dfe9"
  icefish         | "Icefish"     | "#7fe3f2"
  jellynose       | "Jellynose"   | "#ffcdb2"
  kitefin         | "Kitefin"     | "#72a6fa"
  lanternfish     | "Lanternfish" | "#ffe066"
}

pub fn species_of(fish: Fish) -> Species { Species.all[fish] }

pub fn name_of(fish: Fish) -> Str { species_of(fish).title }

pub fn initial_of(fish: Fish) -> Text { name_of(fish).first_bytes(1) }
