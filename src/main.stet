// keeper FOLDER
//
// Keeps the mirrors in FOLDER/fleet.json loaded with the files in FOLDER/results, and lists those
// that are fit to serve in FOLDER/state/routing.json.
import cli
import io
import settings
import ./config { Config }

// Keeps exam results mirrors loaded, and writes their routing table.
data Options {
  folder: cli.File,  // holds fleet.json, results/ and state/
}

Options is cli.Cli { folder as "FOLDER" }

fn load_config() -> Config {
  settings.load(() => {
    folder = cli.given<Options>().folder.path()
    settings.read_json<Config>("{folder}/fleet.json")
  })
}

fn main() -> u8 {
  _ = cli.read<Options>("keeper") catch e { return cli.report(e) }
  event = load_config() catch e { return io.report(2, "keeper: {e}") }
  if event.problem() is some(problem) { return io.report(2, "keeper: fleet.json: {problem}") }

  0
}
