// Reads README.md as a user would see it.
import ./frames { Rate }

const readme: Str = embed "../README.md"

test "the section on frames has its own heading, and begins with every rate of --fps" {
  heading = "\n## Putting the times on frames\n"
  expect readme.count(heading) == 1
  section = (readme.cut_text(heading).1 else "").replace("\n", " ")
  first_sentence = section.cut_text(". ").0.trim()
  expect first_sentence.starts_with("`--fps` takes")
  for rate in Rate.all { expect first_sentence.contains("`{rate.label}`") }
}
