// Keeps words that would declare a source safe out of all that the page says. No claim can say what
// a view draws, so the build reads the page's files, including any that's added later. The page
// doesn't import this.
const code: [(Str, Str)] = embed "src/"
const html: Str = embed "index.html"
const styles: Str = embed "style.css"

const reassuring_words: List<Text> = [
  "safe",
  "secure",
  "protected",
  "anonymous",
  "unidentifiable",
  "untraceable",
  "no risk",
  "in the clear",
]

const page_files: List<(Text, Text)> = code
    .filter(((name, _)) => not name.ends_with(".tests"))
    .map(((name, text)) => (Text(name), Text(text)))
  + [("index.html", Text(html)), ("style.css", Text(styles))]

const reassuring_lines: List<Text> = page_files.flat_map(
  ((name, text)) => text.lines().filter(reassures).map(line => "{name}: {line.trim()}")
)

claim reassuring_lines.is_empty()

// A comment never shows, and nor does the word that verdict.stet's own claim looks for.
fn reassures(line: Str) -> Bool {
  if line.trim().starts_with("//") { return false }
  shown = line.replace(`.contains("safe")`, "").lower_ascii()
  reassuring_words.any(word => shown.contains(word))
}

test reassures {
  `<h2>"Safe to publish"</h2>`                   => true
  `toasts.show("Copied. You’re in the clear.")`  => true
  `aria-label="{name} stays anonymous"  // Why.` => true
  `  // No case stands for "safe".`              => false
  `<h2>"Too few people fit"</h2>`                => false
}

test "the page's files are read, and none has a line that reassures" {
  expect page_files.any(((_, text)) => text.contains("A count is never a promise."))
  expect reassuring_lines == []
}
