// What several routes take from a request, and the limits on it.
import server/owned

// Text that Postgres can store. Read a client's text as this, so that a refusal names its field.
pub type StorableText = Text where not it.has(0), "can't contain a NUL character"

// An entry's description, or a finding's note.
pub type FreeText = StorableText where it.size <= 1_000

// Which page of a list of entries or findings is wanted.
pub type Paging = owned.Wanted<1_000>
