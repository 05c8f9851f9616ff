// The command line of `drives`.
import cli
import io
import settings
import system
import ./catalog { Catalog, has_loaded_all }
import ./collect { collect, collection_so_far }
import ./collect_report { already_collected_text, collect_report }
import ./decision { Choice }
import ./delivery { already_collected, was_read_intact }
import ./drive { DriveNumber }
import ./find { FindOptions, find, names_each_partly_unread }
import ./gaps { TopName }
import ./listings
import ./lookup { has_each_line, has_every_lead, look_up }
import ./notices { gives_notice }
import ./plan_report { Report }
import ./survey { survey }
import ./survey_report { survey_report }

// Catalogs removable drives, and says which to fetch for a list of files.
data Options {
  catalog: cli.File?,  // the catalog's folder (default: ~/.local/share/drives)
  command: Command,
}

type Command =
  | survey(folder: cli.File, SurveyOptions)  // record the drive that's plugged in at FOLDER
  // choose drives for the files that WANTED or stdin lists
  | plan(wanted: cli.FileOrDash?, PlanOptions)
  // copy the files that WANTED lists from DRIVE, which is plugged in at FOLDER
  | collect(drive: DriveNumber, folder: cli.File, wanted: cli.FileOrDash, CollectOptions)
  | find(pattern: Text, FindOptions)       // search paths for PATTERN, which may have * and ?
  | list                                   // list the known drives
  | history(drive: DriveNumber)            // show what each survey of a drive found
  | label(drive: DriveNumber, text: Text)  // note how to find a drive in the cupboard

data SurveyOptions {
  known: DriveNumber?,     // it's this known drive
  clone_of: DriveNumber?,  // it's a new clone of this drive
  new: Bool,               // it's a new drive
  dry_run: Bool,           // say which drive it is, and record nothing
  skip: List<TopName>,     // leave out this folder at the top of the drive
}
  where [known is not none, clone_of is not none, new].count(is_given => is_given) <= 1,
    "give only one of --as, --clone-of and --new"

data PlanOptions {
  collected: cli.File?,  // leave out the files that this delivery already has
}

data CollectOptions {
  into: cli.File,  // the folder to copy into, which is created if need be
}

Options is cli.Cli { catalog as "-c --catalog FOLDER", command as "COMMAND" }

SurveyOptions is cli.Cli {
  known as "--as DRIVE"
  clone_of as "--clone-of DRIVE"
  dry_run as "-n --dry-run"
  skip as "--skip NAME"
}

PlanOptions is cli.Cli { collected as "--collected DELIVERY" }
CollectOptions is cli.Cli { into as "--into DELIVERY" }

table Status   | exit_code: u8 {
  done         | 0
  incomplete   | 1
  failed       | 2
  not_recorded | 3
}

// These are the only ways to write, and their own claims say what they may change.
claim never uses files except [files.read, survey, Catalog.set_label, collect]

fn main() -> u8 {
  options = cli.read<Options>("drives") catch e { return cli.report(e) }
  status = run(options) catch e { return io.report(Status.failed.exit_code, "drives: {e}") }
  status.exit_code
}

fn run(options: Options) -> Status {
  catalog = Catalog { folder: options.catalog?.path() else default_catalog_folder() }
  match options.command {
    :survey(folder, survey_options) => return run_survey(catalog, folder.path(), survey_options)
    :plan(wanted, plan_options) => {
      lines = read_lines(wanted?.path())
      delivery = plan_options.collected else return run_plan(catalog, lines)
      return run_remaining_plan(catalog, lines, delivery.path())
    }
    :collect(number, folder, wanted, collect_options) => {
      lines = read_lines(wanted.path())
      return run_collect(catalog, number, folder.path(), lines, collect_options.into.path())
    }
    :find(pattern, find_options) => return run_find(catalog, pattern, find_options)
    :list => io.write_stdout(listings.list_drives(catalog))
    :history(number) => io.write_stdout(listings.history(catalog.load(number)))
    :label(number, text) => catalog.set_label(number, text)
  }

  :done
}

fn default_catalog_folder() -> Path {
  settings.path("XDG_DATA_HOME/drives")
    else settings.path("HOME/.local/share/drives")
    else fail settings.invalid("HOME", "it isn't set, so give --catalog")
}

fn run_survey(catalog: Catalog, mount: Path, options: SurveyOptions) -> Status {
  // A drive is only named, and so its record only replaced without a match, by --as.
  claim before survey(_, _, choice, is_dry_run, _) {
    choice == options.choice() and is_dry_run == options.dry_run
  }

  claim before survey(_, _, _, _, skip) {
    every name: TopName { skip.has(name) == options.skip.has(name) }
  }

  claim if succeeds {
    last survey returned outcome
      and (result is :not_recorded) == (outcome.verdict is :empty | :uncertain(_))
  }

  outcome = survey(catalog, mount, options.choice(), options.dry_run, Set.of(options.skip))
  io.write_stdout("{survey_report(outcome)}\n")
  if options.dry_run {
    io.write_stdout("This was a dry run, so the catalog is unchanged.\n")
  }

  if outcome.record is none { return :not_recorded }
  if outcome.scan.gaps.unreadable.is_empty() { :done } else { :incomplete }
}

// Reads standard input if there's no path.
fn read_lines(wanted: Path?) -> List<Text> {
  var lines = List<Text>()
  io.reader_or_stdin(wanted).each_line(line => lines.push(system.decode_file_name(line)))
  lines
}

fn run_plan(catalog: Catalog, lines: [Text]) -> Status {
  // The report is printed whole, and the exit code is only 0 if every file was found.
  claim if succeeds {
    last Report.new returned report
      and last io.write_stdout(printed) returned _
      and printed == report.text()
      and (result is :done) == report.has_found_all()
  }

  report = Report.new(catalog, lines)
  io.write_stdout(report.text())
  if report.has_found_all() { :done } else { :incomplete }
}

fn run_remaining_plan(catalog: Catalog, lines: [Text], delivery: Path) -> Status {
  // A line is only left out of the plan if an intact copy was read.
  claim before run_plan(_, planned) {
    any already_collected(folder, _) returned collected {
      (every line in lines { planned.has(line) != collected.has(line) })
        and (every line in planned { lines.has(line) })
        and every _, lead in collected { was_read_intact(folder, lead) }
    }
  }

  claim before already_collected(_, request) {
    has_loaded_all() and has_each_line(request, lines) and has_every_lead(request)
  }

  // No line is left out without a word that it also matches other contents.
  claim if succeeds {
    last already_collected(_, request) returned collected
      and last io.write_stdout(printed) returned _
      and every wanted in request {
        if collected.get(wanted.line) is some(lead) { gives_notice(printed, wanted, lead) }
      }
  }

  copies = io.Folder.open_to_read(delivery)
  lookup = look_up(catalog, lines)
  collected = already_collected(copies, lookup.wanted)
  status = run_plan(catalog, lines.filter(line => not collected.has(line)))
  io.write_stdout(already_collected_text(collection_so_far(lookup, collected)))
  status
}

fn run_collect(
  catalog: Catalog,
  number: DriveNumber,
  mount: Path,
  lines: [Text],
  into: Path,
) -> Status {
  // The report is printed whole, and the exit code is only 0 if every file is collected.
  claim if succeeds {
    last collect returned collection
      and last io.write_stdout(printed) returned _
      and printed == collect_report(collection)
      and (result is :done)
        == every entry in collection.entries { entry.outcome is :copied(_) | :already_collected(_) }
  }

  collection = collect(catalog, number, mount, lines, into)
  io.write_stdout(collect_report(collection))
  if collection.is_complete() { :done } else { :incomplete }
}

fn run_find(catalog: Catalog, pattern: Str, options: FindOptions) -> Status {
  // A search names every drive whose latest survey couldn't read all of it.
  claim if succeeds {
    has_loaded_all()
      and last io.write_stdout(printed) returned _
      and names_each_partly_unread(printed)
  }

  findings = find(catalog, pattern, options)
  io.write_stdout(findings.text)
  if findings.has_match { :done } else { :incomplete }
}

fn SurveyOptions.choice(self) -> Choice {
  claim every number: DriveNumber { (result == :known(number)) == (@known == number) }
  claim (result is :automatic) == (@known is none and @clone_of is none and not @new)

  if @known is some(number) { return :known(number) }
  if @clone_of is some(number) { return :clone_of(number) }
  if @new { :new } else { :automatic }
}
