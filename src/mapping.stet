// A parent draws the map, and everyone can read it.
import error
import json { Json }
import sql { Row }
import server/db { Tx }
import server/http
import server/row
import server/verbs { Verbs }
import ./access { Hand, Parent }
import ./farm_map { Chart, FarmMap }

pub fn add_routes(edit router: http.Router<Text>) {
  router.query("GET /map", show_map)
  router.change("PUT /map", redraw_map)
}

// In a PUT, `version` is that of the map which the parent began from.
data VersionedMap is Json { version: Int, map: FarmMap }
data FarmRow is Row { version: Int, map: json.AsText<FarmMap> }

fn show_map(hand: Hand, edit tx: Tx) -> VersionedMap {
  saved = row.required(tx.one<FarmRow>("select * from {access.farm(hand)}"))
  VersionedMap { version: saved.version, map: saved.map.value }
}

data Redrawn is Json { version: Int }

fn redraw_map(parent: Parent, edit tx: Tx, new: VersionedMap) -> Redrawn {
  chart = Chart(new.map)
  access.lock_farm(edit tx)
  version = tx.execute_one<Int>("""
    update {access.farm_to_redraw(parent)} set version = version + 1, map = {json.AsText(chart.map)}
    where version = {new.version} returning version
    """)
    else fail error.conflict("The map has changed since that version.", code: "stale_map")

  Redrawn { version }
}
