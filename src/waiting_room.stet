// The display for clients. It needs no account, so that nobody has to leave a screen signed in
// where the public can reach it.
import server/backend { User }
import ../share/phase { Phase }
import ./state { State }

pub data Called { key ticket: Int, phase: Phase }

export query tickets(_user: User?, db: State) -> List<Called> by anyone {
  db.public_tickets().map(((ticket, phase)) => Called { ticket, phase })
}
