// A delivery is the folder that wanted files are collected into. This module only reads it.
import io
import sha256 { Sha256 }
import system
import ./deep_paths { open_file }
import ./drive { DriveNumber }
import ./scan { Digest }
import ./wanted { Lead, Wanted }

pub fn folder_for(drive: DriveNumber) -> Text { "drive-{drive}" }

// Where this file's copy goes, from the top of a delivery.
pub fn place_of(lead: Lead) -> Text { "{folder_for(lead.drive)}/{lead.path}" }

// By drive, and then by the bytes of the path.
pub fn in_order(leads: [Lead]) -> List<Lead> {
  leads.sorted_by(lead => (lead.drive, system.raw_name_bytes(lead.path)))
}

// Maps each line that's already collected to its first intact copy, in the list's order.
pub fn already_collected(delivery: io.Folder, request: [Wanted]) -> Map<Text, Lead> {
  // Several lines may match one file, which is only read once.
  var digests = Map<Text, Digest?>(), collected = Map<Text, Lead>()
  for wanted in request {
    for lead in in_order(wanted.leads) {
      place = place_of(lead)
      if not digests.has(place) {
        digests[place] = some(digest_at(delivery, place)) catch _ { none }
      }

      if digests[place] == lead.sighting.file.digest {
        collected[wanted.line] = lead
        break
      }
    }
  }

  collected
}

// Fails unless it's a regular file that can be reached without following a link.
pub fn digest_at(folder: io.Folder, path: Str) -> Digest {
  file = open_file(folder, path)
  var input = file.reader(), hash = Sha256.new()
  while input.fill(1) > 0 {
    hash.add(input.buffered())
    input.skip(input.buffered().size)
  }

  hash.digest()
}
