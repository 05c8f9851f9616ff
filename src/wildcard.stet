// The patterns of `find`, which match any part of a path, whatever its case and accents.
import glob
import text_search
import unicode
import ./accents { normalized }

pub type Wildcard {
  symbols: List<Char>,  // folded, and only * and ? are special
  as_glob: Text,
  as_wider_glob: Text?,  // the same with a * for each ?, if it has any, so that it misses no match
}

pub fn wildcard_for(pattern: Str) -> Wildcard {
  text = folded(pattern)
  as_glob = text.replace(`\`, `\\`)
  as_wider_glob = if text.has('?') { some(as_glob.replace("?", "*")) } else { none }
  Wildcard { symbols: text.char_list(), as_glob, as_wider_glob }
}

pub fn is_match(wildcard: Wildcard, path: Str) -> Bool {
  whole = "/{path}"  // as it's written in a plan
  letters = folded(whole)
  if glob.find_wildcard(wildcard.as_glob, letters) is not none { return true }

  // Glob only lets a ? take one folded letter, so it may have missed a match. But it's much faster
  // than going by characters, so the wider glob first rules out what it can.
  not whole.is_ascii()
    and wildcard.as_wider_glob is some(wider)
    and glob.find_wildcard(wider, letters) is not none
    and matches_by_character(wildcard.symbols, whole)
}

// Lets a ? take a whole character too, which may fold to several letters, as ß does, or to none.
fn matches_by_character(symbols: [Char], path: Str) -> Bool {
  // `reached[count]` says whether the first `count` symbols match an end of what has been read.
  // Before anything has been read, only stars can, since they may take nothing.
  leading_stars = symbols.find_where(symbol => symbol != '*') else symbols.size
  var reached = List.filled_by(symbols.size + 1, count => count <= leading_stars)

  for character in unicode.graphemes(path) {
    // The character is read both whole and letter by letter, and a match may go on from either.
    var reached_if_whole = copy reached
    advance(edit reached_if_whole, symbols, :whole_character)
    for letter in folded(character).chars {
      advance(edit reached, symbols, :letter(letter))
      if reached[symbols.size] { return true }
    }

    for count, is_reached in reached_if_whole {
      if is_reached { reached[count] = true }
    }

    if reached[symbols.size] { return true }
  }

  false
}

// What's read of a path at one step. Only a wildcard can take a whole character.
type Step = letter(Char) | whole_character

// Updates `reached` in place for one more step. A match may start anywhere, so `reached[0]` stays
// true.
fn advance(edit reached: [Bool], symbols: [Char], step: Step) {
  var was_previous_reached = true
  for at, symbol in symbols {
    was_reached = reached[at + 1]
    reached[at + 1] = if symbol == '*' {
      was_reached or reached[at]  // The star takes this step too, or starts after it.
    } else {
      was_previous_reached and (symbol == '?' or step == :letter(symbol))
    }

    was_previous_reached = was_reached
  }
}

// Folding alone would leave a Mac's spelling of some scripts, such as Korean, unlike a keyboard's.
// And text_search only knows the case of the common letters.
fn folded(text: Str) -> Text {
  if text.is_ascii() { return text.lower_ascii() }

  unicode.fold_full(text_search.fold(normalized(text)))
}

test "a pattern matches any part of a path, whatever its case and accents" {
  expect is_match(wildcard_for(each("", "RESUME", "cv/r", "cv*.p?f")), "2019/CV/Résumé.pdf")
  expect not is_match(wildcard_for(each("2020", "pdf*cv")), "2019/CV/Résumé.pdf")
}

test "a ? takes a whole character or one of its letters, and never two characters" {
  expect is_match(
    wildcard_for(each("ma?l?r", "ma?laer", "MASSL?R", "mas?l?r", "ma??l??r", "m*?l?")),
    "Maßlær",
  )
  expect not is_match(wildcard_for(each("m?l", "maßl???r", "ma?r", "?????????????")), "Maßlær")
  expect not is_match(wildcard_for("stra?e"), "strasse-æ")
}
