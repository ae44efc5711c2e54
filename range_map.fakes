// Lets tests see how much is remembered.
pub fn cut_count<T: Key + Ordered + Plain>(map: RangeMap<Int, T>) -> Size { map.cuts.size }
