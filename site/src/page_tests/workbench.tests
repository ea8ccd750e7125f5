// Choosing a fold and a leg, and seeing the napkin under the table.
import test_tabs { BrowserTab, css, open_blank_tab, open_tab, wait }
import ../physics/wobble { Leg }
import ../testing/answers { story_of }
import ../testing/boxes { is_alone }
import ../testing/helpers { scroll_to_section, scroll_to_step, tied }

with test_tabs

const chosen = ".folds label:has(:checked)"
const pressed = ".workbench [aria-pressed=true]"

test "the fold starts at 12 mm, and choosing another changes no story and doesn't scroll" {
  set_time_limit(120s)
  tab = open_tab("/")
  expect tab.texts(css(".folds label")) == ["2 mm", "4 mm", "6 mm", "12 mm"]
  tab.click(css(".at-back"))
  expect tab.texts(css(pressed)) == ["12 mm back leg", "12 mm back leg"]
  expect tab.has_text(
    css("#retrial .verdict"),
    tied("Ramón moved the cup 51.3 cm (20.2 in) of its 85.4 cm (33.6 in)"),
  )

  bench = "#{each("original", "retrial")} + .repair"
  scroll_to_section(tab, bench, 0.0)
  (story, place) = (tab.texts(css("#retrial")), tab.bounding_boxes(css("article, .repair")))
  tab.click(css("{bench} label", text: "4 mm"))
  wait(100ms)
  expect tab.texts(css(chosen)) == ["4 mm", "4 mm"] and tab.count(css(pressed)) == 0
  expect tab.texts(css("#retrial")) == story
  expect tab.bounding_boxes(css("article, .repair")) == place

  // The arrow keys lead back to the fold that's under the back leg.
  for _ in 0..2 { tab.press("right") }
  expect tab.texts(css(chosen)) == ["12 mm", "12 mm"]
  expect tab.texts(css(pressed)) == ["12 mm back leg", "12 mm back leg"]
}

test "by touch, each fold goes under the same leg in turn, and looks thicker than the last" {
  set_time_limit(120s)
  tab = open_blank_tab()
  tab.add_touch_screen()
  tab.resize(390, 800)
  tab.visit("/")
  var last_height = 14.0
  for fold in [2, 4, 6, 12] {
    tab.tap(css("#original + .repair label", text: "{fold} mm"))
    tab.tap(css("#original + .repair .at-back"))
    wait(100ms)
    expect tab.bounding_box(css("#retrial")).y.abs() < 1.0
    expect tab.texts(css(".reminder")) == ["{fold} mm under the back leg"]
    expect tab.count(css(".inset [data-words='{tied("{fold} mm")}']")) == 3

    height = tab.bounding_box(css("#retrial .wedged")).height
    expect height > last_height + 1.5
    last_height = height
  }
}

test "in a window of any size, each leg's button is clear of the others and of the words" {
  set_time_limit(5m)
  tab = open_tab("/")
  tab.press_in(css(".at-back"), "enter")
  var crowded = List<(Int, Int)>()
  for width in [320, 360, 480, 568, 580, 640, 740, 1024, 1920] {
    for height in [260, 360, 568, 1080] {
      tab.resize(width, height)
      boxes = tab.bounding_boxes(css(".workbench button, .invitation, .ledger, .replay, footer"))
      is_clear = tab.bounding_boxes(css(".workbench button")).all(button => {
        is_inside = button.x >= 0.0 and button.x + button.width <= F64(width)
        is_inside and is_alone(button, boxes)
      })

      if not is_clear or tab.overflows_horizontally(css(".folds, .folds label")) {
        crowded.push((width, height))
      }
    }
  }

  expect crowded == []
}

// `hover` fails if anything is drawn over the napkin, apart from the foot that stands on it.
fn expect_napkin(tab: BrowserTab, drawing: Str, leg: Str, window_width: Int) {
  target = css("{drawing} .wedged[data-leg={leg}]")
  (napkin, bone) =
    (tab.bounding_box(target), tab.bounding_box(css("{drawing} .leg[data-leg={leg}]")))

  // A leg's box has just the line down its middle, which ends at the top of the napkin.
  expect napkin.width >= 30.0 and napkin.x < bone.x < napkin.x + napkin.width
  expect (bone.y + bone.height - napkin.y).abs() < napkin.height / 4.0
  expect 0.0 <= napkin.x <= F64(window_width) - napkin.width
    and 0.0 <= napkin.y <= 800.0 - napkin.height
  tab.hover(target)
  for label in ["Back leg", tied("12 mm")] {
    expect tab.count(css("{drawing} .inset [data-words='{label}']")) == Int(leg == "back")
  }
}

test "each leg's napkin can be seen under it, in the replay and on the workbench" {
  set_time_limit(5m)
  wedged = each(Leg.front, Leg.right, Leg.back, Leg.left)
  (tab, leg) = (story_of(wedged, 12).open(), wedged.name)
  turns = F64(tab.count(css("#retrial .turn")))

  // During a slam, the dog or a player may pass in front of the three that are on the open floor.
  slams: List<F64> = if leg == "back" { [1.5, 2.5, 3.5, 4.5] } else { [] }
  for (width, line) in [(1280, 400.0), (390, 640.0)] {
    tab.resize(width, 800)
    for step in slams + [0.5, turns + 1.1, turns + 2.9] {
      scroll_to_step(tab, "retrial", step, reading_line: line)
      expect_napkin(tab, "#retrial .scene", leg, width)
    }

    scroll_to_section(tab, "#retrial + .repair .workbench", 50.0)
    expect_napkin(tab, "#retrial + .repair", leg, width)
  }
}

test "the table tries on the napkin while a leg is pointed at or has the focus, and that's all" {
  set_time_limit(120s)
  tab = open_tab("/")
  napkin = css(".workbench .wedged")
  tab.click(css(".folds label", text: "6 mm"))
  expect tab.count(napkin) == 0

  tab.hover(css(".at-back"))
  expect tab.attribute(napkin, "data-leg") == "back"
  for label in ["Back leg", tied("6 mm")] {
    expect tab.count(css(".workbench .inset [data-words='{label}']")) == 1
  }

  expect tab.count(css("#retrial, .scoreboard, {pressed}")) == 0
  tab.hover(css(".invitation h2"))
  expect tab.count(napkin) == 0 and tab.count(css(".inset")) == 0

  tab.focus(css(".at-left"))
  expect tab.attribute(napkin, "data-leg") == "left"
  expect tab.count(css("#retrial, .scoreboard, {pressed}")) == 0
  tab.focus(css("summary"))
  expect tab.count(napkin) == 0
}
