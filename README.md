# Results Mirror Keeper

Keeps a fleet of exam results mirrors loaded with the right provincial files. It assigns provinces to mirrors by size and expected demand, uploads the files sealed, and checks every mirror each second with sample lookups. It opens each province at the announced time, replaces lost copies and rolls out corrections. Its output is a routing table of the mirrors that are fit to serve each province.

## Try it
demo/fleet.py makes up results for 34 provinces that open in 20 seconds, and runs eight stand-in mirrors for ten minutes. It needs Python 3.10, and a folder that doesn't exist yet.

    stet build
    export MIRROR_TOKEN=demo
    python3 demo/fleet.py run &
    sleep 2; tmp/main run

Once the results are open, in another terminal:

    cat run/state/routing.json
    curl localhost:8101/results/ha-noi/01000001
    curl -X POST localhost:8101/restart                                   # lose a mirror's files
    sed '2s/,[^,]*/,10.00/' run/results/hue.1.csv > run/results/hue.2.csv  # correct a mark

## The folder
**fleet.json** is read only at the start, so restart the keeper to change the time. Mirrors have to follow [PROTOCOL.md](PROTOCOL.md), and use https unless they're on this machine.

    {
      "opens_at": "2027-07-16T08:00:00+07:00",
      "demand_per_copy": 3000,
      "provinces": [{"name": "hue", "demand": 5000}],
      "mirrors": [
        {"name": "m1", "url": "https://m1.example", "space_bytes": 100000000},
        {"name": "m2", "url": "https://m2.example", "space_bytes": 100000000}
      ]
    }

Demand is in lookups a second. To open, a province needs `demand / demand_per_copy` copies, rounded up, and at least `min_copies` (2 by default). It also gets `spare_copies` (1) where there's room, and gives them up if another province needs that room.

**results/** is where you put files at any time, named `PROVINCE.EDITION.csv`. A correction is a whole file with a higher edition. The first column is the candidate's number, and the last line counts the rows.

    candidate,maths,literature
    33000001,8.25,7.00
    total,1

**state/** belongs to the keeper, so don't edit it, and use a new folder and empty mirrors for each exam. Its **routing.json** is replaced atomically. Edition 0 means that the province hasn't opened.

    {"provinces": {"hue": {"edition": 1, "mirrors": [{"name": "m1", "url": "https://m1.example", "boot": "87659910"}]}}}

The keeper learns of a restart at its next check of that mirror. To cover the time until then, or while no keeper runs, turn down any answer whose `boot` isn't the table's.

`--help` lists the timing options, and the log goes to standard error. The exit code is 0 after SIGTERM or Ctrl-C, 1 if state/ is unusable or in use, and 2 for a bad option or config.

## What's proved
- **Nothing is unsealed early.** No mirror is asked to unseal a file until the keeper's clock has reached the announced time.
- **A province opens properly.** A new table opens a province only if fleet.json's hour has come by the keeper's clock, and it lists enough mirrors for `min_copies` and for that province's demand. An edition that isn't listed yet is unsealed only if that many mirrors had a sound copy at their latest checks.
- **No mirror counts twice.** No two of the mirrors that are listed, or counted for an opening, have the same boot id.
- **Only checked mirrors are listed.** Every mirror in a new table had that province's one edition open and sound at its latest check, under the boot id in its entry. Sound means that the checksum matched, and that three lookups were answered with that boot id and edition. Comparing their rows with the file is only tested.
- **Bad news counts.** Once a new boot id or a failed check is recorded, that mirror is in no new table until it passes another check. Once a copy is recorded as wrong, it's in none for as long as the mirror holds it and the keeper runs. That every failure and every wrong copy gets recorded, and how soon the table is then saved, are only tested.
- **Editions don't go down.** A keeper starts from the table that it loaded, never lowers an edition, and saves only its latest draft. That the file survives a crash and reads back the same is only tested. A power cut during a save can bring back the table before it, even if the new one was already read.
- **A mirror is drained before it's changed.** The keeper unseals a copy, or removes one that the latest check found open, only on a mirror that it has withdrawn, that's out of the table, and whose drain is over. A drain starts only once a table without that mirror is saved. Reading the clock for it, and the tickets that stop a late call, are only tested.
- **Tidying up leaves enough.** The rule that picks a mirror's chores removes a copy of the listed edition only if it's damaged, its mirror has opened a later edition, or as many other mirrors serve it as the province needs. That no removal comes from anywhere else is only tested.

The proofs say what can't happen. They take a mirror's reports as true, and don't say that anything gets done. That each call goes to the right mirror's address is only tested.

## What's only tested
Everything else: reading files, placement, that a spare gives way to a needed copy, that lost copies are replaced, and that openings and corrections finish.
- The real `main` runs against four fake mirrors in fleets of seven shapes, which need one to four copies, with and without spares or room. It goes through random mishaps in all of them, and kills, power cuts, a full disk and late calls in one. All the while, its table is compared with what the mirrors serve and the lookups that they've had. During the mishaps, a restarted mirror or a wrong copy has to be unlisted within 1.2 seconds if that mirror answers promptly.
- src/crowding.tests follows nearly full fleets over time, as files arrive and grow and mirrors are lost. Each has to come to rest with every copy that there's room for. It also gives mirrors lasting defects, and a file has to be served as long as enough of them work.
- A copy whose lookups break down has to be uploaded again, while its mirror's other province stays listed.
- An edition that's changed in state/ has to be noticed at the start.
- test/results_day.py runs the built program on 1.2 million candidates.
