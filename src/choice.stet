// Which regions' points are numbered together.

// Regions are named by their positions in the file.
pub type Choice = whole_file | one(Size) | several(Set<Size>)

pub fn Choice.has(self, region: Size) -> Bool {
  match self {
    :whole_file => true
    :one(chosen) => chosen == region
    :several(chosen) => chosen.has(region)
  }
}
