// The manager's allocations.
import json { Json }
import time { Date }
import server/db { Tx }
import server/http
import server/verbs { Verbs }
import ./access { Manager }
import ./explanation { ShareView }
import ./goods { Goods }
import ./proposal { CoverDays, Request }

pub fn add_routes(edit router: http.Router<Text>) {
  router.query("GET /allocations/preview", preview)
}

data Preview is Json {
  vaccine_id: Int,
  day: Date,
  cover_days: CoverDays,
  left_at_depot: Goods,
  shares: List<ShareView>,
}

fn preview(manager: Manager, edit tx: Tx, request: Request) -> Preview {
  proposed = proposal.make(edit tx, manager, request)
  Preview {
    vaccine_id: request.vaccine_id,
    day: proposed.day,
    cover_days: request.cover_days,
    left_at_depot: proposed.left,
    shares: proposed.shares.map(share => explanation.view(share, request.cover_days)),
  }
}
