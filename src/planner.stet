// Steers Postgres away from a slow plan.
import sql

// Wraps a condition such as `column in (select ...)`, so that Postgres hashes that list. Left to
// itself it makes a join, which can compare every pair of rows, since the rows that a storm adds
// are too new to be in its statistics.
pub fn hashed<T: sql.Named>(is_in_list: sql.Where<T>) -> sql.Where<T> { "({is_in_list}) is true" }
