// What one reading of a drive found. Paths start at the top of the drive, as in "docs/a.txt".
import ./gaps { Gaps }

// The SHA-256 of a file's bytes.
pub type Digest = [u8; 32]

pub data File {
  digest: Digest,
  size: Size,
  modified: Int,  // in seconds since 1970, as the drive reports it
}

pub data Scan {
  time: Moment,                    // when the reading began
  files: Map<Text, File> = Map(),  // every regular file that was read to its end
  gaps: Gaps = Gaps {},
  special_count: Size = 0,  // the number of links, pipes, sockets and devices
}
