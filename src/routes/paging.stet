// What the routes that send a long list have in common.
pub type PageSize = Int where 1 <= it <= 200
