// Lets the map's tests see how much it remembers.
pub fn row_count<K: Key + Ordered + Copy + Owned>(sides: Sides<K, Int>) -> Size { sides.rows.size }

pub fn cut_count<K: Key + Ordered + Copy + Owned>(sides: Sides<K, Int>) -> Size {
  range_map.cut_count(sides.listed_ranges)
}
