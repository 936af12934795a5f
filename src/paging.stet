// Lists that are sent a page at a time.

pub type PageSize = Int where 1 <= it <= 1_000

pub const usual_page_size = 100
