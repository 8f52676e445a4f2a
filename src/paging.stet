// How lists are asked for and sent, a page at a time.
import json { Json }
import server/http

pub type PageSize = Int where 1 <= it <= 500

// `from` is the `next` of the page before.
pub data PageQuery { from: Text = "", limit: PageSize = 100 }
pub PageQuery is http.Query

pub data Page<T> { items: List<T>, next: Text? }
pub Page<T: Json> is Json { writes_null = true }
