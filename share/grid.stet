// The ten-by-ten grid.

// Squares are numbered row by row, from the top left.
pub type Square = Int where 1 <= it <= 100, "Choose a square from 1 to 100."

// A row or a column, counted from 0.
pub type Line = Int where 0 <= it <= 9

pub fn square_at(row: Line, column: Line) -> Square { row * 10 + column + 1 }

pub fn row_of(square: Square) -> Line { (square - 1) / 10 }
pub fn column_of(square: Square) -> Line { (square - 1) % 10 }
