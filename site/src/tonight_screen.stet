// The first screen.
import ../../src/family
import ../../src/marks
import ./layout { Shell }
import ./mark_views { BallotCard }

view TonightScreen() at "/" in Shell {
  live overview = await Server.family.overview()
  live owed = await Server.marks.owed()

  if @owed.first() is some(ballot) {
    <BallotCard ballot={ballot} others={@owed.size - 1} key={ballot.play_id}/>
  }
  <h1>"Game night with {@overview.name}"</h1>
}
