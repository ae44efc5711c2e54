// Lets the map's tests see how much news it remembers.
pub fn news_count<K: Key + Ordered + Copy + Owned>(looks: Looks<K>) -> Int {
  if looks.news is some(kept) { news.entry_count(kept.value) } else { 0 }
}
