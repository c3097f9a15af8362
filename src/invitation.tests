import server/scenarios { anonymous }
import ./account { joined }
import ./joining
import ./main { with_server }

with scenarios

const phrase = "purple otters play chess"

fn restart_with(setting: Str) { scenarios.start(["INVITATION={setting}"]) }

test "a stranger gets no account, and one who has an account starts no family" {
  with_server(() => {
    mal = joined("Mal")
    restart_with(phrase)
    expect anonymous().send(Server.account.join("Zed", "zed", "a-password", none)) fails _
    expect mal.send(Server.joining.start_family("The Mals")) fails _
  })
}
