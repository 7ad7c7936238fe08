import ../../src/terminals
import ./layout { Shell }

view HomeScreen() at "/" in Shell {
  live known = await Server.terminals.list()

  <h1>{@known.size.with_noun("terminal", "terminals")}</h1>
}
