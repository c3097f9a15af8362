// The first screen.
import ../../src/family
import ./layout { Shell }

view TonightScreen() at "/" in Shell {
  live overview = await Server.family.overview()

  <h1>"Game night with {@overview.name}"</h1>
}
