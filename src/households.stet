// The secretary keeps the register of households.
import json { Json }
import sql { Row }
import server/db { Tx }
import server/http { Created }
import server/row
import server/verbs { Verbs }
import ./access { Secretary }

pub fn add_routes(edit router: http.Router<Text>) {
  router.change("POST /households", add_household)
}

pub type Name = Text where 1 <= it.char_count() <= 200
pub data Added is Json, Row { id: Int }

data NewHousehold is Json { name: Name }

fn add_household(secretary: Secretary, edit tx: Tx, new: NewHousehold) -> Created<Added> {
  Created(
    row.required(
      tx.execute_one<Added>(
        "insert into {access.households(secretary)} (name) values ({new.name}) returning id"
      )
    )
  )
}
