// The center's ratios, which the director sets.
import calls { Edit }
import server/backend { Tx, User }
import ../share/ratios { Ratios }
import ./state { permit, State }

export query ratios(user: User, db: State) -> Ratios { db.current_ratios(user) }

// allow(mass-assignment): The director sets every ratio.
export mutation set_ratios(
  user: User,
  edit db: State,
  edit tx: Tx,
  change: Edit<Ratios>,
) -> Ratios {
  permit(tx, :direct)
  chosen = change.over(db.current_ratios(user))
  db.put_ratios(chosen)
  chosen
}
