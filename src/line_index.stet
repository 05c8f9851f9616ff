// Finds the lines of a list that ask for a file, with one lookup for each name in its path.
import ./accents { normalized }
import ./scan { Digest }
import ./wanted_line { WantedLine, asks_for, digest_of, normalized_path_of }

pub type LineIndex {
  pub readonly lines: List<WantedLine>,
  // These give positions in `lines`. A path's key is normalized.
  by_path: Map<Text, List<Size>>,
  by_digest: Map<List<u8>, List<Size>>,
}
  claim is_indexed(@lines.map(line => line.text), @by_path, @by_digest)

// Whether each line is in the index under its own key, and under no other.
spec fn is_indexed(
  lines: [Text],
  by_path: Map<Text, List<Size>>,
  by_digest: Map<List<u8>, List<Size>>,
) -> Bool {
  (every at, line in lines {
    if digest_of(line) is some(digest) {
      by_digest.get(digest) is some(positions) and positions.has(at)
    } else {
      any key, positions in by_path { key == normalized_path_of(line) and positions.has(at) }
    }
  })
    and (every digest, positions in by_digest {
      every at in positions { at < lines.size and digest_of(lines[at]) == digest }
    })
    and every key, positions in by_path {
      every at in positions {
        at < lines.size and digest_of(lines[at]) is none and key == normalized_path_of(lines[at])
      }
    }
}

pub fn LineIndex.new(take lines: List<WantedLine>) -> LineIndex {
  claim result.lines == old lines

  var by_path = Map<Text, List<Size>>(), by_digest = Map<List<u8>, List<Size>>()
  for at, line in lines {
    invariant is_indexed(lines[..at].map(done => done.text), by_path, by_digest)

    match line.target {
      :contents(digest) => by_digest.get_or_insert(digest, []).push(at)
      :path(as_typed) => by_path.get_or_insert(normalized(as_typed), []).push(at)
    }
  }

  LineIndex { lines, by_path, by_digest }
}

// The positions of the lines that ask for this file.
pub fn LineIndex.matches(self, path: Str, digest: Digest) -> List<Size> {
  claim every at, line in @lines { result.has(at) == asks_for(line.text, path, digest) }

  var found = List<Size>()
  if @by_digest.get(digest[..]) is some(positions) { found.extend(positions) }

  whole = "/{normalized(path)}"
  if @by_path.get(whole) is some(positions) { found.extend(positions) }
  for offset in 0..whole.size {
    invariant every at, line in @lines {
      found.has(at)
        == if digest_of(line.text) is some(wanted) {
          wanted == digest[..]
        } else {
          whole == normalized_path_of(line.text)
            or whole.ends_with("/".bytes + normalized_path_of(line.text))
              and whole.size - normalized_path_of(line.text).size <= offset
        }
    }

    if whole[offset] == '/' and @by_path.get(whole[offset + 1..]) is some(positions) {
      found.extend(positions)
    }
  }

  found
}
