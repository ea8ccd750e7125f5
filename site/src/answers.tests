// What happens in each of the five stories. These figures come from a separate model, and nothing
// here calls the page's own physics or wording, so a slip there can't change both.
import test_tabs { BrowserTab, css, open_tab, wait }
import ./dominoes/players { Player }
import ./physics/wobble { Napkin }

// Who laid each tile, with how many newtons, and how many points the choice was worth.
table play(number: Int) -> (Player, Text, Int, Int?) {
  1    => (:ramon, "6‑6", 366, none)
  2    => (:yesenia, "6‑5", 143, 36)
  3    => (:fello, "5‑1", 103, 10)
  4    => (:tata, "6‑1", 56, 104)
  5    => (:ramon, "6‑0", 268, none)
  6    => (:yesenia, "0‑0", 170, 46)
  7    => (:fello, "2‑0", 91, 0)
  8    => (:tata, "2‑2", 92, 102)
  9    => (:ramon, "3‑2", 265, none)
  10   => (:yesenia, "4‑3", 131, 70)
  11   => (:fello, "4‑1", 100, none)
  12   => (:tata, "6‑4", 65, 86)
  13   => (:ramon, "4‑0", 262, 13)
  14   => (:yesenia, "1‑1", 176, none)
  15   => (:fello, "2‑1", 94, 16)
  16   => (:tata, "3‑0", 44, 16)
  17   => (:ramon, "3‑1", 342, none)
  18   => (:fello, "5‑2", 106, 1)
  19   => (:tata, "5‑3", 104, none)
  20   => (:yesenia, "6‑3", 137, none)
  21   => (:fello, "1‑0", 88, none)
  22   => (:tata, "6‑2", 59, none)
  23   => (:ramon, "5‑0", 265, none)
  24   => (:yesenia, "5‑4", 197, none)
  else => (:tata, "4‑2", 21, 0)
}

// `blame` has the percentages, from the largest down.
pub data Story { napkin: Napkin?, blame: List<(Player, Int)>, landings: List<(Int, Int)> }

pub const stories: List<Story> = [
  Story {
    napkin: none,
    blame: [(:yesenia, 41), (:fello, 37), (:tata, 16), (:ramon, 6)],
    landings: [
      (42, 37), (51, 84), (99, 100), (105, 85), (102, 91), (112, 146), (155, 160), (165, 135),
      (162, 141), (170, 184), (217, 200), (224, 182), (221, 188), (231, 245), (275, 260),
      (279, 248), (275, 256), (325, 273), (336, 244), (344, 289), (385, 303), (391, 287),
      (388, 293), (399, 355), (401, 350),
    ],
  },
  Story {
    napkin: Napkin(:front, 12),
    blame: [(:ramon, 62), (:tata, 17), (:yesenia, 13), (:fello, 8)],
    landings: [
      (-59, 114), (-56, 144), (-34, 151), (-20, 115), (-119, 196), (-115, 232), (-96, 238),
      (-73, 177), (-171, 257), (-168, 284), (-146, 290), (-130, 247), (-227, 326), (-223, 364),
      (-203, 370), (-192, 342), (-298, 427),
    ],
  },
  Story {
    napkin: Napkin(:right, 12),
    blame: [(:yesenia, 40), (:fello, 35), (:tata, 13), (:ramon, 12)],
    landings: [
      (35, 46), (41, 96), (88, 115), (94, 101), (85, 113), (92, 172), (134, 188), (143, 165),
      (134, 177), (139, 223), (185, 242), (191, 226), (182, 238), (189, 299), (232, 317),
      (236, 306), (225, 322), (274, 342), (284, 316), (289, 364), (329, 380), (335, 365),
      (326, 377), (334, 446),
    ],
  },
  Story {
    napkin: Napkin(:back, 12),
    blame: [(:ramon, 60), (:tata, 17), (:yesenia, 14), (:fello, 9)],
    landings: [
      (-43, 130), (-34, 166), (-8, 177), (7, 142), (-80, 235), (-69, 278), (-47, 287), (-21, 229),
      (-107, 321), (-98, 354), (-72, 364), (-53, 324), (-138, 415),
    ],
  },
  Story {
    napkin: Napkin(:left, 12),
    blame: [(:fello, 44), (:yesenia, 34), (:tata, 19), (:ramon, 3)],
    landings: [
      (51, 30), (63, 74), (114, 89), (121, 74), (124, 74), (138, 126), (183, 139), (195, 113),
      (198, 113), (209, 153), (259, 168), (268, 149), (271, 149), (285, 203), (332, 217),
      (337, 205), (341, 206), (394, 222), (408, 192),
    ],
  },
]

// `margin` is how far from the edge the cup lands.
pub data Row {
  number: Int,
  player: Player,
  tile: Text,
  force: Int,
  quality: Int?,
  from: (Int, Int),
  to: (Int, Int),
  length: Int,
  margin: Int,
}

pub fn Story.rows(self) -> List<Row> {
  List.filled_by(@landings.size, i => {
    (player, tile, force, quality) = play(i + 1)
    (from, to) = (if i == 0 { (47, 29) } else { @landings[i - 1] }, @landings[i])
    length = F64(to.0 - from.0).hypot(F64(to.1 - from.1)).round().to_int() else panic("it's finite")
    margin = 400 - max(to.0.abs(), to.1.abs())
    Row { number: i + 1, player, tile, force, quality, from, to, length, margin }
  })
}

pub fn total(rows: [Row]) -> Int { rows.sum(row => row.length) }

pub fn cm(millimeters: Int) -> Text { "{(F64(millimeters) / 10.0).to_fixed(1)} cm" }

pub fn Story.id(self) -> Text {
  if @napkin is none { "original" } else { "retrial" }
}

// A target within this story.
pub fn Story.part(self, selector: Str) -> Text { css("#{@id()} {selector}") }

pub fn Story.open(self) -> BrowserTab {
  tab = open_tab("/")
  if @napkin is some(napkin) { tab.press_in(css(".at-{napkin.leg.name}"), "enter") }
  wait(100ms)
  tab
}
