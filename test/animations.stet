// A deletion can animate hundreds of dots and wires at once. If that's by opacity, a transform or a
// filter, Chromium gives each one a layer, and takes seconds to sort them. So an animation may use
// only properties that have been timed, by `stet profile site/src/large.tests`.
import io

const cheap_properties: List<Text> = ["inset", "stroke-dashoffset", "stroke-opacity", "visibility"]

fn animated_properties(sheet: Str) -> List<Text> {
  var found = List<Text>()
  for rest in sheet.split_text("@keyframes").list()[1..] {
    for word in rest.cut_text("\n}").0.words() { found.push(word.strip_suffix(":") else continue) }
  }

  found
}

fn main() -> u8 {
  var animated = List<Text>()
  folders: List<Path> = ["site", "site/src", "site/src/views"]
  for folder in folders {
    for name in io.list_names(folder) {
      if not "{name}".ends_with(".css") { continue }
      animated.append(animated_properties(io.read_text("{folder}/{name}")))
    }
  }

  untimed = animated.filter(it => not cheap_properties.has(it))
  Console.print(
    "Of {animated.size} animated values, these aren't known to be cheap: [{untimed.join(", ")}]"
  )
  if untimed.is_empty() and not animated.is_empty() { 0 } else { 1 }
}
