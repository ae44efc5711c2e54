// Lets tests see how much is remembered.
pub fn key_count<K: Key + Ordered + Copy + Owned>(stamps: Stamps<K>) -> Size { stamps.by_key.size }
