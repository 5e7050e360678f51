// A round assembles outfits for the requests that are waiting, from the donations in stock, and
// publishes the appeal for those that are left.
import error
import json { AsText, Json }
import sql { Row }
import server/db { Tx }
import server/http { Anyone, Created }
import server/row
import server/verbs { Verbs }
import ./access { Coordinator, NamelessRequest, PublishedAppeal }
import ./appeal { Group, Wanted }
import ./clothing { Garment }
import ./plan { Plan, Request, Stock }
import ./planner { Assembled }
import ./promise { Promise }
import ./saving

pub fn add_routes(edit router: http.Router<Text>) {
  router.read("GET /appeal", show_appeal)

  // Planning a large drive takes seconds, so it's done outside the transaction that saves the plan.
  router.with(http.Options { time_limit: 5m, cpu: 2s }, group => {
    group.change_after("POST /rounds", prepare, save)
  })
}

data Drive { waiting: List<Request>, stock: Stock }
data StockRow is Row { id: Int, garment: Garment }

fn load(coordinator: Coordinator, edit tx: Tx) -> Drive {
  waiting = tx.all<NamelessRequest>("select * from {coordinator.waiting_requests()} order by id")
  stock = tx.all<StockRow>("select id, kind, size, warmth from {coordinator.stock()} order by id")
  Drive {
    waiting: waiting.map(found => found.request()),
    stock: Map.of(stock, found => (found.id, found.garment)),
  }
}

type Round { last_number: Int, drive: Drive, assembled: Assembled, wanted: Wanted }
  claim plan.is_valid(@assembled.plan.outfits, @drive.waiting, @drive.stock)
  claim is_appeal_after(@assembled.plan, @drive, @wanted.groups)

// The appeal is for the people whom the plan leaves waiting, and counts only on the stock that it
// leaves.
spec fn is_appeal_after(checked: Plan, drive: Drive, wanted: [Group]) -> Bool {
  (waiting, stock) = checked.leaves(drive.waiting, drive.stock)
  appeal.would_finish(wanted, waiting, stock)
}

data LastRound is Row { round: Int, promises: AsText<List<Promise>> }

fn prepare(coordinator: Coordinator, take _key: http.CallKey, request: http.Request) -> Round {
  (last, drive) = db.snapshot(tx => {
    found = row.required(tx.one<LastRound>("select round, promises from {coordinator.appeal()}"))
    (found, load(coordinator, edit tx))
  })

  (assembled, wanted) = request.compute(() => drive.work_out(last.promises.value))
  Round { last_number: last.round, drive, assembled, wanted }
}

fn Drive.work_out(self, promises: [Promise]) -> (Assembled, Wanted) {
  claim plan.is_valid(result.0.plan.outfits, @waiting, @stock)
  claim is_appeal_after(result.0.plan, self, result.1.groups)

  assembled = planner.assemble(@waiting, @stock, promises)
  (waiting, stock) = assembled.plan.leaves(@waiting, @stock)
  (assembled, appeal.wanted(waiting, stock))
}

data Summary is Json { assembled: Int, most_possible: Int, still_waiting: Int }

spec fn is_summary_of(summary: Summary, round: Round, saved: Plan, now: Drive) -> Bool {
  summary.assembled == saved.outfits.size
    and summary.most_possible == round.assembled.most_possible
    and summary.still_waiting == round.drive.waiting.count(request => {
      not plan.serves(saved, request.id) and any other in now.waiting { other.id == request.id }
    })
}

// A request that came or was withdrawn during the round isn't counted, but a corrected one is.
fn Round.summary(self, saved: Plan, now: Drive) -> Summary {
  claim is_summary_of(result, self, saved, now)

  served = Set.of(saved.outfits.map(outfit => outfit.request.id))
  waiting = Set.of(now.waiting.map(request => request.id))
  Summary {
    assembled: saved.outfits.size,
    most_possible: @assembled.most_possible,
    still_waiting: @drive.waiting.count(
      request => not served.has(request.id) and waiting.has(request.id)
    ),
  }
}

fn save(coordinator: Coordinator, edit tx: Tx, round: Round) -> Created<Summary> {
  // The outfits are valid for the requests and the stock as this same transaction has read them.
  claim before saving.save_outfits(_, _, saved) {
    last load returned now and plan.is_valid(saved.outfits, now.waiting, now.stock)
  }

  // Nothing that has happened to the requests or the stock stops a round from being saved.
  claim after load returned _ { saving.save_outfits called }

  // A round that succeeds has saved just those of its outfits that can still be made, and says so.
  claim if succeeds {
    last load returned now and any saving.save_outfits(_, _, saved) returned _ {
      saved.outfits == round.assembled.plan.outfits.filter(
        outfit => plan.can_be_made(outfit, now.waiting, now.stock)
      ) and is_summary_of(result.value, round, saved, now)
    }
  }

  coordinator.hold_other_writes(edit tx)
  is_latest = tx.execute_and_count("""
    update {coordinator.appeal()} set round = round + 1, as_of = now(),
      wanted = {AsText(round.wanted.groups)}, promises = {AsText(round.wanted.promises)}
    where round = {round.last_number}
    """)
    == 1
  if not is_latest {
    fail error.conflict("Another round ended first. Start this one again.", code: "stale_round")
  }

  // A change since the round began costs the outfit that it touches, as it would just afterward.
  current = load(coordinator, edit tx)
  kept = round.assembled.plan.narrowed_to(current.waiting, current.stock)
  saving.save_outfits(coordinator, edit tx, kept)
  Created(round.summary(kept, current))
}

data Appeal is Json { as_of: Moment, waiting: Int, wanted: List<Group> }

fn show_appeal(_: Anyone) -> Appeal {
  published = row.required(db.one<PublishedAppeal>("select * from {access.appeal()}"))
  wanted = published.wanted.value
  Appeal { as_of: published.as_of, waiting: wanted.sum(group => group.outfits), wanted }
}
