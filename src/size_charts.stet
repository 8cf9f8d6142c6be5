// Ready-made size lists, which save a new coordinator from typing one in.
import ./sizes { SizeDetails }

pub type Chart = by_age | by_height

pub fn Chart.sizes(self) -> List<SizeDetails> {
  match self {
    :by_age => sizes_by_age
    :by_height => sizes_by_height
  }
}

const sizes_by_age: List<SizeDetails> = [
  size("0–3M", "Up to 24 in"), size("3–6M", "24 to 26 in"), size("6–12M", "26 to 30 in"),
  size("12–18M", "30 to 32 in"), size("18–24M", "32 to 34 in"), size("2T", "34 to 36 in"),
  size("3T", "36 to 39 in"), size("4T", "39 to 42 in"), size("5", "42 to 45 in"),
  size("6", "45 to 48 in"), size("7", "48 to 50 in"), size("8", "50 to 53 in"),
  size("10", "53 to 56 in"), size("12", "56 to 59 in"), size("14", "59 to 62 in"),
]

const sizes_by_height: List<SizeDetails> = List.filled_by(20, i => {
  height = 50 + 6 * i
  size("{height}", "Up to {height} cm")
})

fn size(label: Str, hint: Str) -> SizeDetails { SizeDetails { label, hint } }
