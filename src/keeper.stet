// The keeper's tasks. Each mirror has one that checks it and one that uploads to it, so that
// neither a slow mirror nor a long upload holds up a check. Three more take in files, assign
// provinces and save the table.
import error
import tasks
import ./checks
import ./config { Config }
import ./fleet { Fleet }
import ./inbox { Inbox }
import ./mirror_api { MirrorApi }
import ./mirror_state { Chore }
import ./news { News }
import ./routing { Table }
import ./state_folder { StateFolder }

pub data Timing { interval: Duration, timeout: Duration, drain: Duration, patience: Duration }

// The limit for a whole check, or a whole batch of chores. Without it, a mirror that answers each
// call just in time could stay listed on an old check.
fn Timing.batch_limit(self) -> Duration { @timeout * 5 }

const chores_at_once = 8

// Lets the news from many mirrors go into one save.
const pause_between_drafts = 20ms

shared port Shared = Fleet {
  files,
  add_file,
  replan,
  next_upload,
  has_tried_all,
  record_boot,
  record_silence,
  record_damage,
  record_check,
  record_attempt,
  take_chores,
  needs_draft,
  draft_table,
  record_saved,
}

const heard_from_mirror = tasks.Notify.new()

type Link { index: Int, name: Str, api: read MirrorApi, timing: Timing }

// Runs until it's canceled. `apis` has a client for each of the config's mirrors.
pub fn run(event: Config, apis: [MirrorApi], results: Path, state: StateFolder, timing: Timing) {
  proved require event.has_distinct_names()

  // The fleet's rules are about this config, and its editions carry on from the saved table.
  claim before Fleet.new(given, start, _, _, _) {
    identical(given, event)
      and last StateFolder.load_table returned loaded
      and identical(start, loaded)
  }

  claim before Fleet.new(_, _, _, drain, _) { drain == timing.drain }

  // Nothing can go round the claims on a visit, or on saving the table.
  claim never uses StateFolder.save_table except [keep_publishing]
  claim never uses MirrorApi.unseal except [Link.visit]
  claim never uses MirrorApi.remove except [Link.visit]

  // No mirror is asked to unseal a file until the clock has reached the announced time.
  claim before MirrorApi.unseal(_, _, _) {
    any Clock.now returned now { now >= event.opens_at }
  }

  routes = state.load_table()
  catalog = state.load_files(event.provinces, routes)

  with Shared = Fleet(event, routes, catalog, timing.drain, timing.patience) {
    _ = tasks.all(
      () => keep_collecting(event, results, state, timing.interval),
      () => keep_planning(timing.interval),
      () => keep_publishing(state),
      () => tasks.each_index(apis.size, index => {
        link = Link { index, name: event.mirrors[index].name, api: apis[index], timing }
        _ = tasks.all(() => link.keep_checking(event.opens_at), () => link.keep_uploading())
      }),
    )
  }
}

// ## The tasks for the whole fleet

fn keep_collecting(event: Config, results: Path, state: StateFolder, interval: Duration) {
  var arrivals = Inbox(results)
  while not tasks.is_canceled() {
    for id, file in arrivals.collect(event, state, Shared.files()) { Shared.add_file(id, file) }
    _ = tasks.sleep(interval)
  }
}

// A keeper that has just started waits to learn what the mirrors hold. Otherwise each restart would
// empty the table and move files around.
fn wait_for_first_checks() {
  _ = heard_from_mirror.wait_until(forever, () => Shared.has_tried_all())
}

fn keep_planning(interval: Duration) {
  var log = News()
  wait_for_first_checks()
  while not tasks.is_canceled() {
    for plan in Shared.replan(Clock.monotonic()) {
      names = plan.mirrors.join(" ")
      line: LogLine = "assigned {plan.mirrors.size} of {plan.wanted} mirrors: {names}"
      log.report(
        plan.province,
        if plan.is_held_back { "no room for its correction; {line}" } else { line },
      )
    }

    _ = tasks.sleep(interval)
  }
}

fn keep_publishing(state: StateFolder) {
  claim before Shared.draft_table(now) { last Clock.now returned now }

  // Only the latest draft is saved, so an older edition can't be written over a newer one.
  claim before StateFolder.save_table(_, saved) {
    last Shared.draft_table returned latest and identical(saved, latest)
  }

  // Mirrors start to drain only once the table on disk is the latest draft.
  claim before Shared.record_saved(_) {
    last Shared.draft_table returned latest
      and last StateFolder.save_table(_, saved) returned _
      and saved == latest
  }

  var log = News(), on_disk: Table? = none
  wait_for_first_checks()
  while not tasks.is_canceled() {
    invariant if on_disk is some(routes) {
      last StateFolder.save_table(_, saved) returned _ and saved == routes
    }

    draft = Shared.draft_table(Clock.now())
    is_saved = on_disk == draft or publish(state, draft, edit log)
    if is_saved { Shared.record_saved(Clock.monotonic()) }

    // After a failed save, either table may be there.
    on_disk = if is_saved { draft } else { none }
    _ = tasks.sleep(pause_between_drafts)
    _ = heard_from_mirror.wait_until(forever, () => Shared.needs_draft())
  }
}

fn publish(state: StateFolder, routes: Table, edit log: News) -> Bool {
  state.save_table(routes) catch e {
    if not tasks.is_canceled() { log.report("routing.json", "is out of date: {e}") }
    return false
  }

  log.report("routing.json", "is up to date")
  for province, route in routes.provinces {
    if route.edition == 0 { continue }
    names = route.mirrors.map(entry => entry.name).join(" ")
    log.report(province, "edition {route.edition} is listed on {route.mirrors.size}: {names}")
  }

  true
}

// ## The tasks for each mirror

fn Link.keep_uploading(self) {
  while not tasks.is_canceled() {
    (id, file) = Shared.next_upload(@index) else {
      _ = tasks.sleep(@timing.interval)
      continue
    }

    _ = @attempt(Chore { action: :upload, id }, () => @api.upload(id, file.value))
  }
}

fn Link.keep_checking(self, opens_at: Moment) {
  var log = News()
  while not tasks.is_canceled() {
    // Waking at the announced moment opens the provinces on time, however long the interval is.
    is_early = Clock.now() < opens_at
    _ = tasks.sleep(match @visit(opens_at, edit log) {
      :changed => continue
      :duplicate => @timing.patience
      :unchanged if is_early => min(@timing.interval, opens_at - Clock.now())
      :unchanged => @timing.interval
    })
  }
}

// A mirror that was changed is checked again at once, so that it can be listed. A duplicate is
// seldom tried, since each visit to it ends the one that's being made under its other name.
type VisitEnd = changed | unchanged | duplicate

type Duplicate { first_name: Text }

Duplicate is Shown {
  fn text(self) -> LogLine {
    "its boot id shows that it is the same mirror as {@first_name}"
  }
}

fn Link.visit(self, opens_at: Moment, edit log: News) -> VisitEnd {
  // A mirror is asked to do just the chores that were chosen after this visit's check.
  claim before Shared.take_chores(index, _, _) {
    index == @index and last Shared.record_check returned none
  }

  claim before MirrorApi.unseal(_, id, _) {
    any Shared.take_chores returned chores { chores.has(Chore { action: :unseal, id }) }
  }

  claim before MirrorApi.remove(_, id, _) {
    any Shared.take_chores returned chores { chores.has(Chore { action: :remove, id }) }
  }

  ticket = tasks.limit_waits(@timing.batch_limit(), () => @check(edit log)) catch e {
    if tasks.is_canceled() { return :unchanged }
    Shared.record_silence(@index, Clock.monotonic())
    heard_from_mirror.wake_all()
    log.report(@name, "can't be checked: {e}")
    return if e is Duplicate(_) { :duplicate } else { :unchanged }
  }

  chores = Shared.take_chores(@index, Clock.now(), Clock.monotonic())
  heard_from_mirror.wake_all()

  done = tasks.limit_waits(@timing.batch_limit(), () => {
    tasks.map(chores, max_tasks: chores_at_once, chore => {
      @attempt(chore, () => @carry_out(chore, ticket, opens_at))
    })
  })

  if done.has(true) { :changed } else { :unchanged }
}

// Returns the ticket for this visit's chores.
fn Link.check(self, edit log: News) -> Text {
  // A restart is noted before any lookup, and a check counts only for the boot id that it began
  // with.
  claim before checks.check_copies(_, visit, _, _) {
    last MirrorApi.begin_visit returned begun
      and begun == visit
      and Shared.record_boot(@index, visit.boot) called
  }

  claim before Shared.record_check(index, boot, found, _) {
    index == @index
      and last checks.check_copies(_, visit, _, _) returned checked
      and visit.boot == boot
      and checked == found
  }

  began = Clock.monotonic()
  visit = @api.begin_visit()
  Shared.record_boot(@index, visit.boot)
  heard_from_mirror.wake_all()

  found = checks.check_copies(@api, visit, Shared.files(), id => {
    Shared.record_damage(@index, id)
    heard_from_mirror.wake_all()
  })

  if Shared.record_check(@index, visit.boot, found, began) is some(first_name) {
    fail Duplicate { first_name }
  }

  if found.first_where(held => held.health is :damaged | :failing) is some(unsound) {
    log.report(@name, "is up, but its {unsound.id} is {unsound.health}")
  } else {
    log.report(@name, "is up, with boot id {visit.boot}")
  }

  visit.ticket
}

fn Link.carry_out(self, chore: Chore, ticket: Str, opens_at: Moment) {
  match chore.action {
    :unseal => {
      error.check(Clock.now() >= opens_at, "the clock has gone back to before the announced time")
      @api.unseal(chore.id, ticket)
    }
    :remove => @api.remove(chore.id, ticket)
    :upload => panic("uploads have a task of their own")
  }
}

// Returns whether the mirror said that it did the chore. The next check shows whether it really
// did.
fn Link.attempt(self, chore: Chore, call: fn() fails error.Error) -> Bool {
  var outcome: LogLine = "done", is_done = true
  call() catch e {
    outcome = "failed: {e}"
    is_done = false
  }

  Shared.record_attempt(@index, chore, Clock.monotonic())
  news.log(@name, "{chore.action} {chore.id}: {outcome}")
  is_done
}
