// Assigns each wanted file to a drive, using as few drives as possible.
import ./counting { distinct }
import ./cover { Need, fewest_drives, meets_every }
import ./drive { DriveNumber }
import ./wanted { Lead, Wanted }

// A wanted file, and the copy of it to take.
pub data Pick { line: Text, lead: Lead }

pub data Plan {
  picks: List<Pick>,
  not_found: List<Text>,
  is_fewest: Bool,  // false if a plan with fewer drives wasn't ruled out
}

pub fn plan(request: [Wanted]) -> Plan {
  // Every wanted file is assigned to a drive that it was seen on, or is listed as not found.
  claim result.picks.size + result.not_found.size == request.size
  claim every wanted in request {
    if wanted.leads.is_empty() {
      result.not_found.has(wanted.line)
    } else {
      any pick in result.picks {
        pick.line == wanted.line and is_fair_choice(pick.lead, wanted.leads)
      }
    }
  }

  // Nobody is told that a file isn't there when the catalog has it.
  claim every line in result.not_found {
    any wanted in request { wanted.line == line and wanted.leads.is_empty() }
  }

  // Nothing is picked but a copy of a wanted file.
  claim every pick in result.picks {
    any wanted in request {
      wanted.line == pick.line and is_fair_choice(pick.lead, wanted.leads)
    }
  }

  // A plan that says it has the fewest drives has the fewest.
  claim if result.is_fewest { takes_at_least(drives_of(result.picks).size, request) }

  (proposed, is_fewest) = propose_drives(request)
  var picks = List<Pick>(), not_found = List<Text>()
  for wanted in request {
    // No pick adds a drive to the proposal, so the plan is no larger than that.
    invariant every pick in picks { proposed.has(pick.lead.drive) }

    if best_lead(wanted.leads, proposed) is some(lead) {
      picks.push(Pick { line: wanted.line, lead })
    } else {
      not_found.push(wanted.line)
    }
  }

  proof pigeonhole(drives_of(picks), drive => drive, proposed.keys())
  Plan { picks, not_found, is_fewest }
}

pub spec fn drives_of(picks: [Pick]) -> [DriveNumber] {
  distinct(picks.map(pick => pick.lead.drive))
}

// Whether no fewer drives than this have all the files that were found.
pub spec fn takes_at_least(count: Int, request: [Wanted]) -> Bool {
  every drives: List<DriveNumber> {
    if would_do(drives, request) { drives.size >= count }
  }
}

spec fn would_do(drives: [DriveNumber], request: [Wanted]) -> Bool {
  every wanted in request { wanted.leads.is_empty() or has_a_copy(drives, wanted.leads) }
}

spec fn has_a_copy(drives: [DriveNumber], leads: [Lead]) -> Bool {
  any lead in leads { drives.has(lead.drive) and is_fair_choice(lead, leads) }
}

// Nobody is sent for an unconfirmed copy when there's a confirmed one.
spec fn is_fair_choice(lead: Lead, leads: [Lead]) -> Bool {
  leads.has(lead)
    and (lead.sighting.is_confirmed or every other in leads { not other.sighting.is_confirmed })
}

// The proposal only ranks the leads, so a mistake in it could add a trip but can't lose a file.
pub fn best_lead(leads: [Lead], proposed: Set<DriveNumber>) -> Lead? {
  claim (result is none) == leads.is_empty()
  claim if result is some(lead) { is_fair_choice(lead, leads) }
  claim if has_a_copy(proposed.keys(), leads) { result is some(lead) and proposed.has(lead.drive) }

  usable(leads).min_by(lead => (not proposed.has(lead.drive), -lead.sighting.time.micros()))
}

// An unconfirmed copy may well be unreadable when its drive is fetched, so it's a last resort.
fn usable(leads: [Lead]) -> List<Lead> {
  claim every lead: Lead { result.has(lead) == is_fair_choice(lead, leads) }
  claim result.is_empty() == leads.is_empty()

  confirmed = leads.filter(lead => lead.sighting.is_confirmed)
  if confirmed.is_empty() { leads } else { confirmed }
}

fn propose_drives(request: [Wanted]) -> (Set<DriveNumber>, Bool) {
  claim would_do(result.0.keys(), request)
  claim if result.1 { takes_at_least(result.0.size, request) }

  drives = freshest_first(request)
  var ranks = Map<DriveNumber, Size>()
  for rank, drive in drives {
    invariant every ranked, at in ranks { at < drives.size and drives[at] == ranked }

    ranks[drive] = rank
  }

  var needs = List<Need>()
  for at, wanted in request {
    invariant every done in request[..at] {
      done.leads.is_empty() or any need in needs { is_need_for(need, done.leads, ranks) }
    }

    invariant every need in needs {
      any done in request[..at] {
        not done.leads.is_empty() and is_need_for(need, done.leads, ranks)
      }
    }

    holders = ranks_of_holders(wanted.leads, ranks)
    if not holders.is_empty() { needs.push(holders) }
  }

  cover = fewest_drives(needs)
  proposed = Set.of(cover.drives.map(rank => drives[rank]))
  prove every wanted in request {
    every need in needs {
      if is_need_for(need, wanted.leads, ranks) { has_a_copy(proposed.keys(), wanted.leads) }
    }
  } by {
    prove every rank in cover.drives { rank < drives.size and proposed.has(drives[rank]) }
  }

  prove every other: List<DriveNumber> {
    if cover.is_fewest and would_do(other, request) { other.size >= cover.drives.size }
  } by {
    ranked = other.map(drive => ranks.get(drive) else 0)
    prove every drive in other { ranked.has(ranks.get(drive) else 0) }
    prove meets_every(ranked, needs)
  }

  (proposed, cover.is_fewest)
}

// In rising order, without repeats.
fn ranks_of_holders(leads: [Lead], ranks: Map<DriveNumber, Size>) -> List<Size> {
  claim is_need_for(result, leads, ranks) and result.is_empty() == leads.is_empty()

  var holders: List<Size> = usable(leads).map(lead => ranks[lead.drive])
  holders.sort()
  holders.dedup()
  holders
}

// Whether `need` has the ranks of just those drives that would do for the file.
spec fn is_need_for(need: [Size], leads: [Lead], ranks: Map<DriveNumber, Size>) -> Bool {
  (every lead in leads {
    if is_fair_choice(lead, leads) { ranks.get(lead.drive) is some(rank) and need.has(rank) }
  })
    and every rank in need {
      any lead in leads {
        is_fair_choice(lead, leads) and ranks.get(lead.drive) == rank
      }
    }
}

// In this order, the search prefers the more recently seen of two equally useful drives.
fn freshest_first(request: [Wanted]) -> List<DriveNumber> {
  var latest = Map<DriveNumber, Moment>()
  for wanted in request {
    for lead in wanted.leads {
      edit time = latest.get_or_insert(lead.drive, lead.sighting.time)
      if lead.sighting.time > time { time = lead.sighting.time }
    }
  }

  latest.keys().sorted_by(drive => (-latest[drive].micros(), drive))
}
