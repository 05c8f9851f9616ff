// A delivery is the folder that wanted files are collected into. This module only reads it.
import io
import sha256 { Sha256, sha256_of }
import system
import ./deep_paths { open_file }
import ./drive { DriveNumber }
import ./scan { Digest }
import ./wanted { Lead, Wanted }

pub fn folder_for(drive: DriveNumber) -> Text { "drive-{drive}" }

// Where this file's copy goes, from the top of a delivery.
pub fn place_of(lead: Lead) -> Text { "{folder_for(lead.drive)}/{lead.path}" }

// By drive, and then by the bytes of the path.
pub fn in_order(leads: [Lead]) -> List<Lead> {
  claim every lead: Lead { result.has(lead) == leads.has(lead) }

  leads.sorted_by(lead => (lead.drive, system.raw_name_bytes(lead.path)))
}

// Maps each line that's already collected to its first intact copy, in the list's order.
pub fn already_collected(delivery: io.Folder, request: [Wanted]) -> Map<Text, Lead> {
  // A line is only called collected if a copy of one of its matches was read, and was intact.
  claim are_intact_matches(result, request, delivery)

  // Several lines may match one file, which is only read once.
  var digests = Map<Text, Digest?>(), collected = Map<Text, Lead>()
  for wanted in request {
    // A digest that's kept is one that this run read in that place.
    invariant are_as_read(digests, delivery)

    for lead in in_order(wanted.leads) {
      place = place_of(lead)
      if not digests.has(place) {
        digests[place] = some(digest_at(delivery, place)) catch _ { none }
      }

      if digests[place] == lead.sighting.file.digest {
        collected[wanted.line] = lead
        break
      }
    }
  }

  collected
}

pub spec fn are_intact_matches(
  collected: Map<Text, Lead>,
  request: [Wanted],
  delivery: io.Folder,
) -> Bool {
  every line, lead in collected {
    was_read_intact(delivery, lead)
      and any wanted in request { wanted.line == line and wanted.leads.has(lead) }
  }
}

spec fn are_as_read(digests: Map<Text, Digest?>, delivery: io.Folder) -> Bool {
  every place, kept in digests {
    if kept is some(digest) { was_read_as(delivery, place, digest) }
  }
}

spec fn was_read_as(delivery: io.Folder, place: [u8], digest: Digest) -> Bool {
  any digest_at(folder, path) returned found {
    folder.name == delivery.name and path == place and found == digest
  }
}

// Whether the file in this copy's place has been read, and had the digest that its record gives.
pub spec fn was_read_intact(delivery: io.Folder, lead: Lead) -> Bool {
  was_read_as(delivery, "drive-{lead.drive}/".bytes + lead.path.bytes, lead.sighting.file.digest)
}

// Fails unless it's a regular file that can be reached without following a link.
pub fn digest_at(folder: io.Folder, path: Str) -> Digest { digest_of(open_file(folder, path)) }

fn digest_of(file: io.File) -> Digest {
  // It's the digest of the whole file, if nothing changes that meanwhile.
  claim never uses files except [files.read]
  claim every contents: List<u8> {
    if succeeds and io.holds(file.name, contents) { result == sha256_of(contents) }
  }

  var input = file.reader(), hash = Sha256.new()
  while input.fill(1) > 0 {
    invariant input.name == file.name and input.end == system.no_limit
    invariant every contents: List<u8> {
      if io.holds(file.name, contents) {
        input.position() <= contents.size and hash.has_input(contents[..input.position()])
      }
    }

    hash.add(input.buffered())
    input.skip(input.buffered().size)
  }

  hash.digest()
}
