// Who is in the family.
import ../../src/family
import ./layout { Shell }

view FamilyScreen() at "/" in Shell {
  live overview = await Server.family.overview()

  <title>{@overview.name}</title>
  <h1>{@overview.name}</h1>
}
