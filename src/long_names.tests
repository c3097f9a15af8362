// A name may be 60 of the widest letters, with no space to break it at.
import test_tabs { BrowserTab, css }
import server/scenarios
import ./family { founder }
import ./games { add_game }
import ./main { with_server }
import ./plays { record_play }

with scenarios

const phone_width = 390

test "a warning shows the whole of a long name inside its box" with test_tabs {
  with_server(() => {
    (ann, name) = (founder("Ann"), "W".repeat(60))
    game_id = add_game(ann, name)
    for _ in 0..3 { _ = record_play(ann, game_id, won: [ann], lost: []) }
    tab = ann.client.open_tab("/")
    tab.resize(phone_width, 800)

    warning = css(".run-warning")
    expect tab.texts(warning) == ["Ann has won {name} 3 times running."]
    expect not tab.overflows_horizontally(warning)
    box = tab.bounding_box(warning)
    expect box.x >= 0.0 and box.x + box.width <= F64(phone_width)
  })
}
