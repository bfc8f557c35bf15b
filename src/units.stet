// The small values that the rest of the service is built from. Each is checked as it's read.

pub type Title = Text where not it.is_blank() and it.size <= 200, "must be 1 to 200 bytes of text"

pub type Words = Int where 1 <= it <= 1_000_000
