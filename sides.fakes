// Lets the map's tests see how much it remembers.
pub fn row_count(sides: Sides<Int, Int>) -> Size { sides.rows.size }

pub fn cut_count(sides: Sides<Int, Int>) -> Size { range_map.cut_count(sides.coverage) }
