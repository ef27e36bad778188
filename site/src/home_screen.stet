// The first screen.
import ../../src/checks
import ./layout { Shell }
import ./own_dams { OwnDamsPage }

view HomeScreen() at "/" in Shell {
  live mine = await Server.checks.mine()

  <OwnDamsPage mine={@mine}/>
}
