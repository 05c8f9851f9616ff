// Why the sets and counters of `Specimen.compare` give the counts that resemblance.stet defines.
part of likeness

// Whether one of these files has the contents, at a path that passes the test.
spec fn has_at(entries: [MapEntry<Text, Sighting>], digest: Digest, test: fn(Str) -> Bool) -> Bool {
  digest != empty_digest
    and any entry in entries { entry.value.file.digest == digest and test(entry.key) }
}

// What the sets hold once these files have been compared.
spec fn Specimen.has_sorted(
  self,
  done: [MapEntry<Text, Sighting>],
  shared: BitSet,
  lost: Set<Digest>,
  edited: Set<Digest>,
  unreadable: Set<Digest>,
) -> Bool {
  (every digest, number in @contents {
    shared.has(number) == has_at(done, digest, path => not @scan.gaps.hides(path))
  })
    and (every digest: Digest {
      lost.has(digest)
        == (not @contents.has(digest) and has_at(done, digest, path => not @scan.gaps.hides(path)))
    })
    and (every digest: Digest {
      edited.has(digest)
        == (not @contents.has(digest)
          and has_at(done, digest, path => not @scan.gaps.hides(path) and @scan.files.has(path)))
    })
    and every digest: Digest {
      unreadable.has(digest) == has_at(done, digest, path => @scan.gaps.is_unreadable(path))
    }
}

proof fn contents_add_up(
  specimen: Specimen,
  files: Map<Text, Sighting>,
  shared: BitSet,
  lost: Set<Digest>,
  edited: Set<Digest>,
  unreadable: Set<Digest>,
) {
  require specimen.has_sorted(files.entry_list(), shared, lost, edited, unreadable)

  spec scan = specimen.scan
  spec kept = specimen.contents.entry_list().count(entry => shared.has(entry.value))
  claim kept == contents_with(:kept, files, scan)
  claim specimen.contents.size - kept == gained_contents(files, scan)
  claim edited.size == contents_with(:edited, files, scan)
  claim lost.size - edited.size == contents_with(:vanished, files, scan)
  claim unreadable.keys()
      .count(digest => not lost.has(digest) and not specimen.is_among(shared, digest))
    == contents_with(:unreadable, files, scan)

  recorded = recorded_contents(files)
  scanned = specimen.contents.keys()
  keys_are_distinct(specimen.contents)
  prove every digest, number in specimen.contents {
    shared.has(number) == is_in_view(digest, files, scan)
  }

  prove kept == scanned.count(digest => is_in_view(digest, files, scan))
  same_count(
    scanned,
    digest => is_in_view(digest, files, scan),
    recorded,
    digest => fate_of(digest, files, scan) == :kept,
  )
  same_count(
    scanned,
    digest => not is_in_view(digest, files, scan),
    scanned_contents(scan),
    digest => not is_in_view(digest, files, scan),
  )
  set_count(edited, _ => true, recorded, digest => fate_of(digest, files, scan) == :edited)
  set_count(
    lost,
    digest => edited.has(digest),
    recorded,
    digest => fate_of(digest, files, scan) == :edited,
  )
  set_count(
    lost,
    digest => not edited.has(digest),
    recorded,
    digest => fate_of(digest, files, scan) == :vanished,
  )
  set_count(
    unreadable,
    digest => not lost.has(digest) and not specimen.is_among(shared, digest),
    recorded,
    digest => fate_of(digest, files, scan) == :unreadable,
  )
}

// The paths that both sides have can be counted on either side.
proof fn paths_add_up(files: Map<Text, Sighting>, scan: Scan) {
  spec both = files.keys().count(path => not scan.gaps.hides(path) and scan.files.has(path))
  claim files.keys().count(path => not scan.gaps.hides(path)) - both
    == files.keys().count(path => not scan.gaps.hides(path) and not scan.files.has(path))
  claim scan.files.size - both
    == scan.files.keys().count(path => scan.gaps.hides(path) or not files.has(path))

  same_count(
    files.keys(),
    path => not scan.gaps.hides(path) and scan.files.has(path),
    scan.files.keys(),
    path => not scan.gaps.hides(path) and files.has(path),
  )
}
