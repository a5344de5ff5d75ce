// One of the store's files doesn't hold what was written to it, or the catalog lists one that isn't
// there.
pub data Damaged { file: Text, kind: Kind = :garbled }

pub table Kind | message: Str {
  garbled      | "is damaged"
  missing      | "is missing, so the store is damaged"
}
