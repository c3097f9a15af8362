// Which runs of wins a screen warns of.
import ../../src/ranking { PlayerRecord }

// Those whose runs are equally long share a warning.
pub data Warning { key wins: Size, names: List<Text> }

pub fn warnings_for(players: [PlayerRecord]) -> List<Warning> {
  // Everyone who has won three or more times running is named, with their own number of wins.
  claim every player in players {
    if player.record.run >= 3 {
      any warning in result {
        warning.wins == player.record.run and warning.names.has(player.name)
      }
    }
  }

  // Nobody else is.
  claim every warning in result {
    warning.wins >= 3 and every name in warning.names {
      any player in players { player.name == name and player.record.run == warning.wins }
    }
  }

  var warnings = List<Warning>()
  for player in players {
    wins = player.record.run
    if player.record.has_long_run() and not warnings.any(warning => warning.wins == wins) {
      names = players.filter(other => other.record.run == wins).map(other => other.name)
      warnings.push(Warning { wins, names })
    }
  }

  warnings
}
