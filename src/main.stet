// The command line of `drives`.
import cli
import io
import ./scanner

// Catalogs removable drives.
type Command =
  | survey(folder: cli.File)  // read the drive that's plugged in at FOLDER

Command is cli.Cli

fn main() -> u8 {
  command = cli.read<Command>("drives") catch e { return cli.report(e) }
  :survey(folder) = command
  scan = scanner.scan_drive(folder.path()) catch e {
    return match e {
      io.Error(error) => io.report(2, "drives: {error}")
      scanner.Unplugged(_) => io.report(2, "drives: the drive was unplugged during the survey")
    }
  }

  Console.print("Read {scan.files.size.with_noun("file", "files")}.")
  0
}
