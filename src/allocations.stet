// The manager's allocations.
import json { Json }
import time { Date }
import server/db { Tx }
import server/http
import server/row_ids { Id }
import server/verbs { Verbs }
import ./access { Clinics, Manager }
import ./goods { Count, Goods }
import ./need { Need }
import ./proposal { CoverDays, Request, Share }
import ./sharing { Limit }

pub fn add_routes(edit router: http.Router<Text>) {
  router.query("GET /allocations/preview", preview)
}

data ShareView is Json {
  clinic_id: Id<Clinics>,
  clinic_name: Text,
  send: Goods,
  limited_by: List<Limit>,
  usable_before: Count,
  usable_after: Count,
  free_cm3: Size,
  need: Need,
}

fn view_of(share: Share) -> ShareView {
  ShareView {
    clinic_id: share.clinic_id,
    clinic_name: share.clinic_name,
    send: share.sent,
    limited_by: share.limited_by,
    usable_before: share.usable_before,
    usable_after: share.usable_after,
    free_cm3: share.free_cm3,
    need: share.need,
  }
}

data Preview is Json {
  vaccine_id: Int,
  day: Date,
  cover_days: CoverDays,
  left_at_depot: Goods,
  shares: List<ShareView>,
}

fn preview(manager: Manager, edit tx: Tx, request: Request) -> Preview {
  proposed = proposal.make(edit tx, manager, request)
  Preview {
    vaccine_id: request.vaccine_id,
    day: proposed.day,
    cover_days: request.cover_days,
    left_at_depot: proposed.left,
    shares: proposed.shares.map(view_of),
  }
}
