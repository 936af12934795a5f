// Lists that are sent a page at a time.
import server/http

pub type PageSize = Int where 1 <= it <= 1_000

pub const usual_page_size = 100

pub data WantedPage is http.Query { from: Text = "", limit: PageSize = usual_page_size }
