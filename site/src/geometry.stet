// Where things go in the board's picture, in which a square is 100 units wide.
import ./square { Square }

pub fn center_x(square: Square) -> Int { square.column * 100 + 50 }

pub fn center_y(square: Square) -> Int { square.row * 100 + 50 }

// Everything is drawn round the origin, and this transform moves it onto its square.
pub fn onto(square: Square) -> Text { "translate({center_x(square)} {center_y(square)})" }
