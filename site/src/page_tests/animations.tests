// A page test measures shapes as if there were no CSS animations, so it can't see a sign swing.
// This reads the style sheets instead, for anything that would run by the clock and not by the
// scroll.
const page_styles: Str = embed "../../style.css"
const chapter_files = embed "../chapters/"
const chart_files = embed "../charts/"
const paint_files = embed "../paint/"
const scene_files = embed "../scene/"

fn style_rules() -> List<Text> {
  var styles: Text = page_styles
  folders: [[(Str, [u8])]] = [chapter_files, chart_files, paint_files, scene_files]
  for files in folders {
    for (name, bytes) in files {
      if name.ends_with(".css") { styles.add(bytes.utf8_lossy()) }
    }
  }

  styles.split('}').list().map(rule => "{rule}")
}

test "a sign's swing follows the scroll, and no style moves with time" {
  rules = style_rules()
  animated = rules.filter(rule => rule.contains("animation"))
  expect animated.any(rule => rule.contains(".sign"))
  for rule in animated {
    // The `animation` shorthand resets the timeline, so the timeline has to come after it.
    declarations = rule.split('{').list().last() else ""
    expect declarations.split_text("animation:")
        .list()
        .last()
        ?.contains("animation-timeline: view()")
      == true
  }

  expect rules.filter(rule => rule.contains("transition") or rule.contains("smooth")) == []
}
