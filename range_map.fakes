// Lets tests see how much is remembered.
pub fn cut_count<K: Key + Ordered + Copy + Owned, T: Key + Ordered + Plain>(
  map: RangeMap<K, T>,
) -> Size {
  map.cuts.size
}
