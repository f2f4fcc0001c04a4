// Every return that the clinic has had, a page at a time.
import fields
import text_search
import extra/data_table { Query, ServerPage }
import server/backend { User }
import ../share/phase { Phase }
import ./cards { Kept, Snapshot, combined_into }
import ./state { State }
import ./tax_return { Return, ReturnId }

pub data Logged {
  id: ReturnId,
  ticket: Int,
  arrived: Moment,
  phase: Phase,
  combined_into: Kept?,
  topics: List<Text>,
  preparers: Text,
  reviewer: Text,
}

pub Logged is fields.Fields

fn Logged.new(snapshot: Snapshot, work: Return) -> Logged {
  Logged {
    id: work.id,
    ticket: work.ticket,
    arrived: work.arrived,
    phase: work.stage.phase(),
    combined_into: combined_into(work),
    topics: snapshot.topic_names(work.topics),
    preparers: work.preparers.map(id => snapshot.floor.name_of(id)).join(", "),
    reviewer: work.stage.reviewer().map(id => snapshot.floor.name_of(id)) else "",
  }
}

// A number has to be the whole ticket, so that a search for 7 doesn't also find 17 and 70.
fn Logged.mentions(self, word: Str) -> Bool {
  word.to_int() == @ticket
    or text_search.contains("{@topics.join(" ")} {@preparers} {@reviewer}", word)
}

export query list(user: User, db: State, query: Query) -> ServerPage<Logged> {
  snapshot = Snapshot(db, db.viewer(user))
  (words, phases) = (query.search_words(), query.filter_values("phase"))
  var found = db.all_returns(snapshot.viewer).map(work => Logged(snapshot, work))
  found.retain(row => phases.is_empty() or phases.has(row.phase.name))
  found.retain(row => words.all(word => row.mentions(word)))

  order = query.order("-arrived")
  if order.field == "ticket" {
    found.sort_by(row => row.ticket)
  } else {
    found.sort_by(row => row.arrived)
  }

  if order.is_descending { found.reverse() }
  query.page_of(found)
}
