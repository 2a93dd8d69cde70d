// Answers a request for a plan. Nothing is saved, since a gate has only moved once somebody reports
// it.
import server/db
import server/http
import server/verbs { Verbs }
import ./access { Hand }
import ./answering { answer }
import ./answers { Answer }
import ./asking { Wanted, destination, is_wanted }
import ./records

pub fn add_routes(edit router: http.Router<Text>) { router.read("GET /plan", show_plan) }

fn show_plan(hand: Hand, request: http.Request, wanted: Wanted) -> Answer {
  claim before answer(state, _, _) {
    any records.load(_, _) returned loaded { identical(state, loaded) }
  }

  claim before answer(state, group, to) { is_wanted(wanted, state.chart, group, to) }
  claim if succeeds {
    any answer(_, _, _) returned made { identical(made, result) }
  }

  state = db.snapshot(tx => records.load(edit tx, hand))
  group = state.chart.groups.of_field("group", wanted.group)
  to = destination(state.chart, wanted.to)
  request.compute(() => answer(state, group, to))
}
