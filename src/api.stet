// Parts of requests and replies that many routes share.
import json { Json }
import sql { Row }
import server/owned

// Reads a list's `after` and `limit` from the query string.
pub type Paging = owned.Wanted<100>

// The name of a household, a resident, a flat or a space.
pub type Name = Text where 1 <= it.char_count() <= 200

// The reply to a request that adds something.
pub data Added is Json, Row { id: Int }
