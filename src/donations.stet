// Volunteers record the donations that they've sorted.
import format { Flat }
import json { Json }
import server/db { Tx }
import server/http { Created }
import server/verbs { Verbs }
import ./access { Volunteer }
import ./clothing { Garment }

pub fn add_routes(edit router: http.Router<Text>) {
  router.change("POST /donations", add_donations)
}

type Quantity = Int where 1 <= it <= 1_000

data Pile is Json { garment: Flat<Garment>, quantity: Quantity = 1 }
data Added is Json { ids: List<Int> }

// Each garment gets its own id, for the volunteer to write on its tag.
fn add_donations(volunteer: Volunteer, edit tx: Tx, pile: Pile) -> Created<Added> {
  Garment { kind, size, warmth } = pile.garment.value
  ids = tx.execute_all<Int>("""
    insert into {volunteer.donations()} (kind, size, warmth)
    select {kind}, {size}, {warmth} from generate_series(1, {pile.quantity}::int)
    returning id
    """)
  Created(Added { ids })
}
