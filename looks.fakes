// Lets the map's tests see how much news it remembers.
pub fn news_count(looks: Looks<Int>) -> Int {
  if looks.news is some(kept) { news.entry_count(kept.value) } else { 0 }
}
