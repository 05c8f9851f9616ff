// The patterns of `find`, which match any part of a path, whatever its case and accents.
import glob
import text_search
import unicode
import ./accents { normalized }

pub type Wildcard {
  symbols: List<Char>,  // folded, and only * and ? are special
  as_glob: Text,
  loosely: Text?,  // the same with a * for each ?, if it has any
}

pub fn wildcard_for(pattern: Str) -> Wildcard {
  text = folded(pattern)
  as_glob = text.replace(`\`, `\\`)
  loosely = if text.has('?') { some(as_glob.replace("?", "*")) } else { none }
  Wildcard { symbols: text.char_list(), as_glob, loosely }
}

pub fn is_match(wildcard: Wildcard, path: Str) -> Bool {
  whole = "/{path}"  // as it's written in a plan
  letters = folded(whole)
  if glob.find_wildcard(wildcard.as_glob, letters) is not none { return true }

  // Glob only lets a ? take one folded letter. It's much faster, so it rules out what it can.
  not whole.is_ascii()
    and wildcard.loosely is some(loose)
    and glob.find_wildcard(loose, letters) is not none
    and matches_by_character(wildcard.symbols, whole)
}

// Lets a ? take a whole character too, which may fold to several letters, as ß does, or to none.
fn matches_by_character(symbols: [Char], path: Str) -> Bool {
  // Each says whether that many symbols match an end of what has been read.
  var reached = List.filled(symbols.size + 1, false)
  advance(edit reached, symbols, '?')

  for character in unicode.graphemes(path) {
    var as_one = copy reached
    advance(edit as_one, symbols, '?')
    for letter in folded(character).chars {
      advance(edit reached, symbols, letter)
      if reached[symbols.size] { return true }
    }

    for count, is_reached in as_one {
      if is_reached { reached[count] = true }
    }

    if reached[symbols.size] { return true }
  }

  false
}

// Reads one more letter. A '?' stands for one that only a wildcard matches.
fn advance(edit reached: [Bool], symbols: [Char], letter: Char) {
  var had_previous = replace(edit reached[0], true)
  for at, symbol in symbols {
    had = reached[at + 1]
    reached[at + 1] = if symbol == '*' {
      had or reached[at]
    } else {
      had_previous and (symbol == '?' or symbol == letter)
    }

    had_previous = had
  }
}

// Folding alone would leave a Mac's spelling of some scripts, such as Korean, unlike a keyboard's.
// And text_search only knows the case of the common letters.
fn folded(text: Str) -> Text {
  if text.is_ascii() { return text.lower_ascii() }

  unicode.fold_full(text_search.fold(normalized(text)))
}

test "a pattern matches any part of a path, whatever its case and accents" {
  expect is_match(wildcard_for(each("", "RESUME", "cv/r", "cv*.p?f")), "2019/CV/Résumé.pdf")
  expect not is_match(wildcard_for(each("2020", "pdf*cv")), "2019/CV/Résumé.pdf")
}

test "a ? takes a whole character or one of its letters, and never two characters" {
  expect is_match(
    wildcard_for(each("ma?l?r", "ma?laer", "MASSL?R", "mas?l?r", "ma??l??r", "m*?l?")),
    "Maßlær",
  )
  expect not is_match(wildcard_for(each("m?l", "maßl???r", "ma?r", "?????????????")), "Maßlær")
  expect not is_match(wildcard_for("stra?e"), "strasse-æ")
}
