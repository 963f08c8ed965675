// The smallest window that the game plays in. Every page has to fit it.

pub const min_columns = 80
pub const min_rows = 24
