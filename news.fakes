// Lets tests see how much news is remembered.
pub fn entry_count<K: Key + Ordered + Copy + Owned>(news: News<K>) -> Int {
  stamps.key_count(news.of_keys)
    + range_map.cut_count(news.of_ranges)
    + stamps.key_count(news.range_ends)
}
