import ./licenses { Licenses }

// Reads one word for each license, as in "sim sim wave".
pub fn of(words: Str) -> Licenses {
  var counts = Licenses()
  for word in words.words() { counts.get_or_insert(word, 0) += 1 }
  counts
}
