// Entries and findings both arrive in batches, with the same limits.
import error
import server/http

pub type Batch<T> = List<T> where it.size <= 1_000

// The largest batch fits, even if every character in it is escaped.
pub const route_options = http.Options { max_body: 8_000_000 }

// Refuses a batch that has a key twice. Two in one request aren't a retry, so taking the second for
// one could skip a real item. `field_at` names the second in the refusal, given its index.
pub fn refuse_duplicates<K: Key + Copy>(keys: [K], field_at: fn(Int) -> Text) {
  var seen = Set<K>()
  for index, key in keys {
    if seen.has(key) {
      fail error.with_field(error.bad_request("is in this request twice"), field_at(index))
    }

    seen.add(key)
  }
}
