// A parent draws the map, and everyone can read it.
import json { Json }
import server/db { Tx }
import server/http
import server/verbs { Verbs }
import ./access { Hand, Parent }
import ./farm_map { Chart, FarmMap }
import ./records

pub fn add_routes(edit router: http.Router<Text>) {
  router.query("GET /map", show_map)
  router.change("PUT /map", redraw_map)
}

// In a PUT, `version` is that of the map which the parent began from.
data VersionedMap is Json { version: Int, map: FarmMap }

fn show_map(hand: Hand, edit tx: Tx) -> VersionedMap {
  saved = records.load_map(edit tx, hand)
  VersionedMap { version: saved.version, map: saved.map.value }
}

data Redrawn is Json { version: Int }

fn redraw_map(parent: Parent, edit tx: Tx, new: VersionedMap) -> Redrawn {
  Redrawn { version: records.redraw(edit tx, parent, new.version, Chart(new.map)) }
}
