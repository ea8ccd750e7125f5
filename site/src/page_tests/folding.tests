import test_tabs { css, open_blank_tab, open_tab, wait }
import ../testing/helpers { scroll_to_section, tied }

with test_tabs

const chosen = ".folds label:has(:checked)"
const pressed = ".workbench [aria-pressed=true]"

test "the fold starts at 12 mm, and choosing another changes no story and doesn't scroll" {
  set_time_limit(120s)
  tab = open_tab("/")
  expect tab.texts(css(".folds label")) == ["2 mm", "4 mm", "6 mm", "12 mm"]
  tab.click(css(".at-back"))
  expect tab.texts(css(pressed)) == ["12 mm back leg", "12 mm back leg"]
  expect tab.has_text(
    css("#retrial .verdict"),
    tied("Ramón moved the cup 51.3 cm (20.2 in) of its 85.4 cm (33.6 in)"),
  )

  bench = "#{each("original", "retrial")} + .repair"
  scroll_to_section(tab, bench, 0.0)
  (story, place) = (tab.texts(css("#retrial")), tab.bounding_boxes(css("article, .repair")))
  tab.click(css("{bench} label", text: "4 mm"))
  wait(100ms)
  expect tab.texts(css(chosen)) == ["4 mm", "4 mm"] and tab.count(css(pressed)) == 0
  expect tab.texts(css("#retrial")) == story
  expect tab.bounding_boxes(css("article, .repair")) == place

  // The arrow keys lead back to the fold that's under the back leg.
  for _ in 0..2 { tab.press("right") }
  expect tab.texts(css(chosen)) == ["12 mm", "12 mm"]
  expect tab.texts(css(pressed)) == ["12 mm back leg", "12 mm back leg"]
}

test "by touch, each fold goes under the same leg in turn, and looks thicker than the last" {
  set_time_limit(120s)
  tab = open_blank_tab()
  tab.add_touch_screen()
  tab.resize(390, 800)
  tab.visit("/")
  var last_height = 14.0
  for fold in [2, 4, 6, 12] {
    tab.tap(css("#original + .repair label", text: "{fold} mm"))
    tab.tap(css("#original + .repair .at-back"))
    wait(100ms)
    expect tab.bounding_box(css("#retrial")).y.abs() < 1.0
    expect tab.texts(css(".reminder")) == ["{fold} mm under the back leg"]
    expect tab.count(css(".inset [data-words='{fold} mm']")) == 3

    height = tab.bounding_box(css("#retrial .wedged")).height
    expect height > last_height + 1.5
    last_height = height
  }
}
