// Pieces of layout that several commands' answers share.
import ./factoring { Factorization }

// A section with no lines is left out, title and all.
pub fn section(title: Str, lines: [Text]) -> Text {
  if lines.is_empty() { "" } else { "\n{title}\n  {lines.join("\n  ")}\n" }
}

// Returns a line for each number, with their equals signs lined up.
pub fn factor_lines(factorizations: [Factorization]) -> List<Text> {
  width = factorizations.map(each => "{each.number}".size).max() else 0
  factorizations.map(each => "{"{each.number}".pad_start(width)} = {each.product_text()}")
}
