// Reads one line of a list of wanted files, which is one of these:
//
//     minutes.pdf, 2019/minutes.pdf    a path's last names, in any folder
//     /board/2019/minutes.pdf          a whole path, from the top of a drive. So is ./board/…
//     sha256:ba7816bf…                 a file's contents, under any name
import codec
import unicode
import ./scan { Digest }

// What a line asks for. A whole path starts with a slash.
pub type Target = contents(digest: List<u8>) | path(as_typed: Str)

pub type WantedLine { pub readonly text: Str, pub readonly target: Target }
  claim match @target {
    :contents(digest) => digest_of(@text) == digest
    :path(as_typed) => digest_of(@text) is none and as_typed == typed_path_of(@text)
  }

pub fn WantedLine.new(text: Str) -> WantedLine {
  claim result.text == text

  if text.strip_prefix("sha256:") is some(hex)
      and hex.size == 64
      and codec.from_hex(hex) is some(digest) {
    return WantedLine { text, target: :contents(digest) }
  }

  WantedLine { text, target: :path(if text.starts_with("./") { text[1..] } else { text }) }
}

// The claims say what a line means by these functions of its text, which the code doesn't use.

// Whether the line asks for the file that has this path and these contents, if it doesn't matter
// how accents are encoded.
pub spec fn asks_for(line: Str, path: Str, digest: Digest) -> Bool {
  if digest_of(line) is some(wanted) { return wanted == digest[..] }

  whole = "/".bytes + unicode.nfc_spec(path)
  whole == normalized_path_of(line) or whole.ends_with("/".bytes + normalized_path_of(line))
}

pub spec fn digest_of(line: Str) -> List<u8>? {
  if line.size == 71 and line.starts_with("sha256:") {
    codec.from_hex(line.bytes[7..])
  } else {
    none
  }
}

// The line's path or last names, byte for byte, less the dot of a leading "./".
pub spec fn typed_path_of(line: Str) -> [u8] {
  if line.starts_with("./") { line.bytes[1..] } else { line.bytes }
}

// The same, in the one spelling that all encodings of its accents share.
pub spec fn normalized_path_of(line: Str) -> [u8] { unicode.nfc_spec(typed_path_of(line)) }
