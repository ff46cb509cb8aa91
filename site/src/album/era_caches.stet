// The album's caches. Each fresh start adds an empty one, whose name gives its era. A browser that
// has no caches, or whose caches fail, just does without.
import browser
import ../rules/era { era_of, key_in }

const cache_name = "fresh start"

pub fn latest_era() -> Int {
  if not window.supports("caches") { return 0 }
  names = await window.caches.keys() catch _ { return 0 }
  names.filter(name => name.ends_with(cache_name)).map(name => era_of(name)).max() else 0
}

pub fn add(era: Int) {
  if not window.supports("caches") { return }
  _ = await window.caches.open(key_in(era, cache_name)) catch _ { return }
}
