// Assigns each wanted file to a drive, using as few drives as possible.
import ./cover { Need, fewest_drives }
import ./drive { DriveNumber }
import ./wanted { Lead, Wanted }

// A wanted file, and the copy of it to take.
pub data Pick { line: Text, lead: Lead }

pub data Plan {
  picks: List<Pick>,
  not_found: List<Text>,
  is_fewest: Bool,  // false if a plan with fewer drives wasn't ruled out
}

pub fn plan(request: [Wanted]) -> Plan {
  // Every wanted file is assigned to a drive that it was seen on, or is listed as not found.
  claim result.picks.size + result.not_found.size == request.size
  claim every wanted in request {
    if wanted.leads.is_empty() {
      result.not_found.has(wanted.line)
    } else {
      any pick in result.picks {
        pick.line == wanted.line and is_fair_choice(pick.lead, wanted.leads)
      }
    }
  }

  // Nobody is told that a file isn't there when the catalog has it.
  claim every line in result.not_found {
    any wanted in request { wanted.line == line and wanted.leads.is_empty() }
  }

  (proposed, is_fewest) = propose_drives(request)
  var picks = List<Pick>(), not_found = List<Text>()
  for wanted in request {
    if best_lead(wanted.leads, proposed) is some(lead) {
      picks.push(Pick { line: wanted.line, lead })
    } else {
      not_found.push(wanted.line)
    }
  }

  Plan { picks, not_found, is_fewest }
}

// Nobody is sent for an unconfirmed copy when there's a confirmed one.
spec fn is_fair_choice(lead: Lead, leads: [Lead]) -> Bool {
  leads.has(lead)
    and (lead.sighting.is_confirmed or every other in leads { not other.sighting.is_confirmed })
}

// The proposal only ranks the leads, so a mistake in it could add a trip but can't lose a file.
fn best_lead(leads: [Lead], proposed: Set<DriveNumber>) -> Lead? {
  claim (result is none) == leads.is_empty()
  claim if result is some(lead) { is_fair_choice(lead, leads) }

  usable(leads).min_by(lead => (not proposed.has(lead.drive), -lead.sighting.time.micros()))
}

// An unconfirmed copy may well be unreadable when its drive is fetched, so it's a last resort.
fn usable(leads: [Lead]) -> List<Lead> {
  confirmed = leads.filter(lead => lead.sighting.is_confirmed)
  if confirmed.is_empty() { leads } else { confirmed }
}

fn propose_drives(request: [Wanted]) -> (Set<DriveNumber>, Bool) {
  drives = freshest_first(request)
  var ranks = Map<DriveNumber, Size>()
  for rank, drive in drives { ranks[drive] = rank }

  var needs = List<Need>()
  for wanted in request {
    var holders: List<Size> = usable(wanted.leads).map(lead => ranks[lead.drive])
    holders.sort()
    holders.dedup()
    if not holders.is_empty() { needs.push(holders) }
  }

  cover = fewest_drives(needs)
  (Set.of(cover.drives.map(rank => drives[rank])), cover.is_fewest)
}

// In this order, the search prefers the more recently seen of two equally useful drives.
fn freshest_first(request: [Wanted]) -> List<DriveNumber> {
  var latest = Map<DriveNumber, Moment>()
  for wanted in request {
    for lead in wanted.leads {
      edit time = latest.get_or_insert(lead.drive, lead.sighting.time)
      if lead.sighting.time > time { time = lead.sighting.time }
    }
  }

  latest.keys().sorted_by(drive => (-latest[drive].micros(), drive))
}
