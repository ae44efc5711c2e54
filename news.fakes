// Lets tests see how much news is remembered.
pub fn entry_count(news: News<Int>) -> Int {
  stamps.key_count(news.of_keys)
    + range_map.cut_count(news.of_ranges)
    + stamps.key_count(news.range_ends)
}
