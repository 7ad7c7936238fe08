// The places where trips begin and end.
import server/backend { User }
import ./state { State, TerminalName }

pub data Terminal { key id: Text, name: TerminalName }

// In the order of their names.
export query list(_: User, db: State) -> List<Terminal> {
  db.terminals.all_by(it => it.name).map(row => Terminal { id: row.key(), name: row.value() })
}
