// keeper FOLDER
//
// Keeps the mirrors in FOLDER/fleet.json loaded with the files in FOLDER/results, and lists those
// that are fit to serve in FOLDER/state/routing.json.
import cli
import client
import error
import io
import settings
import sockets
import tasks
import web
import ./config { Config }
import ./keeper
import ./mirror_api { MirrorApi }
import ./state_folder { StateFolder }

// Keeps exam results mirrors loaded, and writes their routing table. Set MIRROR_TOKEN to the
// mirrors' token.
data Options {
  folder: cli.File,             // holds fleet.json, results/ and state/
  interval: Period = 1s,        // the pause between checks
  timeout: Period = 2s,         // how long a mirror has to answer a call
  drain: Period = 2s,           // how long the table's readers take to notice a change
  replace_after: Period = 30s,  // how long a mirror may be down before its copies are replaced
}

Options is cli.Cli { folder as "FOLDER" }

type Period = Duration where it > 0s, "must be more than zero"

// Nothing can go round the claims on `keeper.run`.
claim never uses MirrorApi.unseal except [keeper.run]
claim never uses MirrorApi.remove except [keeper.run]

fn load_config() -> Config {
  settings.load(() => {
    folder = cli.given<Options>().folder.path()
    settings.read_json<Config>("{folder}/fleet.json")
  })
}

fn connect(mirror: config.Mirror, timeout: Duration) -> MirrorApi {
  url = settings.parse_url(mirror.url) else fail error.other("{mirror.name} has an invalid url")
  MirrorApi(url, web.bearer_from_env("MIRROR_TOKEN", url), timeout)
}

fn serve(options: Options, event: Config, apis: [MirrorApi]) {
  proved require event.has_distinct_names()

  folder = options.folder.path()
  state = StateFolder.create("{folder}/state")
  _lock = io.lock(state.lock_path(), 0s) catch io.Error { reason: :busy, .. } {
    fail error.other("another keeper is using this folder")
  }

  timing = keeper.Timing {
    interval: options.interval,
    timeout: options.timeout,
    drain: options.drain,
    patience: options.replace_after,
  }

  keeper.run(event, apis, "{folder}/results", state, timing)
}

fn main() -> u8 {
  options = cli.read<Options>("keeper") catch e { return cli.report(e) }
  event = load_config() catch e { return io.report(2, "keeper: {e}") }
  if event.problem() is some(problem) { return io.report(2, "keeper: fleet.json: {problem}") }
  apis = event.mirrors.map(mirror => connect(mirror, options.timeout)) catch e {
    return io.report(2, "keeper: {e}")
  }

  // The keeper reports a mirror that's down once, where the client would report every call.
  with Http = client.new_pool(quiet: true) {
    (exit_code, _) = sockets.until_signal([:int, :term], 5s, () => {
      serve(options, event, apis) catch e {
        if not tasks.is_canceled() { return io.report(1, "keeper: {e}") }
      }

      0
    })

    exit_code
  }
}
