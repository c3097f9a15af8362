// The ranked games' cards on a narrow phone.
import test_tabs { css }
import server/scenarios
import ./family { the_parks }
import ./games { Details }
import ./main { with_server }
import ./season { add_played }

with scenarios

test "on a narrow phone, the verdict isn't drawn over the count" with test_tabs {
  with_server(() => {
    parks = the_parks()
    _ = add_played(parks, Details { name: "Uno" }, ["2027-02-01 L4 L4 L4 L4"])
    tab = parks.cy.client.open_tab("/")
    (verdict, count) = (css(".ranking .badge"), css(".figure small"))
    expect tab.texts(verdict) == ["Fun even when you lose"]
      and tab.texts(count) == ["4 of 4 counted"]
    for width in [320, 360] {
      tab.resize(width, 800)
      expect not tab.bounding_box(verdict).overlaps(tab.bounding_box(count))
    }
  })
}
