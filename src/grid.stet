import ./whole { Whole }

pub type Spacing = Whole where it.sign() > 0

// The grid's lines along one axis. The one with index i is at offset + i * spacing.
pub data Axis { spacing: Spacing, offset: Whole }

// An index along x is called a column, and one along y is called a row.
pub data Grid { x: Axis, y: Axis }
