// Reads README.md as a user would see it.
import ./frames { Rate }

const readme: Str = embed "../README.md"

// The lines that aren't in a block of code.
fn prose(page: Str) -> List<Str> {
  var lines = List<Str>(), is_code = false
  for line in page.lines() {
    if line.starts_with("```") { is_code = not is_code } else if not is_code { lines.push(line) }
  }

  lines
}

fn headings(page: Str) -> List<Text> {
  prose(page).filter(line => line.starts_with("#")).map(line => "{line.trim_chars("#").trim()}")
}

// What a link has to name to reach this heading, if the heading is in ASCII.
fn anchor(heading: Str) -> Text {
  var name = "#"
  for byte in heading.lower_ascii().replace(" ", "-").bytes {
    if byte is 'a'..='z' | '0'..='9' | '-' | '_' { name.push(byte) }
  }

  name
}

// Where each link that's written as [words](target) leads.
fn link_targets(page: Str) -> List<Text> {
  pieces = prose(page).join("\n").split_text("](").map(piece => "{piece.cut(')').0}")
  copy pieces[1..]
}

test "headings and links are found, but not in a block of code" {
  page = "# One\n[a](#one) and [b\nc](#two)\n```\n# no\n[d](#no)\n```\n## What's `--fps`, then\n"
  expect headings(page).map(heading => anchor(heading)) == ["#one", "#whats---fps-then"]
  expect link_targets(page) == ["#one", "#two"]
}

test "each link leads to one of the headings" {
  anchors = headings(readme).map(heading => anchor(heading))
  targets = link_targets(readme)
  expect not targets.is_empty()
  expect targets.filter(target => not anchors.has(target)) == []
}

// This covers the headings that nothing links to. Paragraphs are filled to 100 columns, so a
// heading that has been filled with one is far longer than a title, or is in the middle of a line.
test "each heading is a short title on a line of its own" {
  expect headings(readme).filter(heading => heading.size > 50) == []
  expect prose(readme).filter(line => line.contains(" ## ") or line.contains(" ### ")) == []
}

test "the section on frames has its own heading, and begins with every rate of --fps" {
  heading = "\n## Putting the times on frames\n"
  expect readme.count(heading) == 1
  section = (readme.cut_text(heading).1 else "").replace("\n", " ")
  first_sentence = section.cut_text(". ").0.trim()
  expect first_sentence.starts_with("`--fps` takes")
  for rate in Rate.all { expect first_sentence.contains("`{rate.label}`") }
}
