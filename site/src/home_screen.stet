// The first screen, which has an engineer's storms or an owner's dams.
import ../../src/account
import ../../src/checks
import ../../src/overview
import ./layout { Shell }
import ./own_dams { OwnDamsPage }
import ./storm_list { StormList }

view HomeScreen() at "/" in Shell {
  live me = await Server.account.me()

  if @me.is_engineer { <EngineerHome/> } else { <OwnerHome/> }
}

view EngineerHome() {
  live storms = Server.overview.all()

  if @storms is some(storms) { <StormList storms={storms}/> }
}

view OwnerHome() {
  live mine = Server.checks.mine()

  if @mine is some(mine) { <OwnDamsPage mine={mine}/> }
}

// An engineer may answer for dams too, such as those that the state owns.
view OwnDamsScreen() at "/your-dams" in Shell {
  live mine = await Server.checks.mine()

  <OwnDamsPage mine={@mine}/>
}
