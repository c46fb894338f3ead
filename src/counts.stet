// Arithmetic on counts that only grow.

// This stands alone so that claims can except the overflow of a 64-bit count, and nothing else.
pub fn count_on(count: Int, more: Int) -> Int { count + more }
