import test_tabs { open_tab }
import server/scenarios
import ./main { play }

test "a visitor is told when there's no notice yet" with scenarios, test_tabs {
  play(() => {
    expect open_tab("/notice").is_visible("No notice has been published yet")
  })
}
