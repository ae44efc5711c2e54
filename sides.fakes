// Lets the map's tests see how much it remembers.
pub fn row_count(sides: Sides<Int, Int>) -> Size { sides.rows.size }
