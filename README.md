# Results Mirror Keeper

Keeps a fleet of exam results mirrors loaded with the right provincial files. It assigns provinces to mirrors by size and expected demand, uploads the files sealed, and checks every mirror each second with sample lookups. It opens each province at the announced time, replaces lost copies and rolls out corrections. Its output is a routing table of the mirrors that are fit to serve each province.

## Try it
demo/fleet.py makes up results for 34 provinces that open in 20 seconds, and runs eight stand-in mirrors for ten minutes. It needs Python 3.10, and a folder that doesn't exist yet.

    stet build
    export MIRROR_TOKEN=demo
    python3 demo/fleet.py run &
    sleep 2; tmp/main run

Once the results are open, in another terminal:

    cat run/state/routing.json
    curl localhost:8101/results/ha-noi/01000001
    curl -X POST localhost:8101/restart                                   # lose a mirror's files
    sed '2s/,[^,]*/,10.00/' run/results/hue.1.csv > run/results/hue.2.csv  # correct a mark

## The folder
**fleet.json** is read at the start. Mirrors have to follow [PROTOCOL.md](PROTOCOL.md), and use https unless they're on this machine.

    {
      "opens_at": "2027-07-16T08:00:00+07:00",
      "demand_per_copy": 3000,
      "provinces": [{"name": "hue", "demand": 5000}],
      "mirrors": [
        {"name": "m1", "url": "https://m1.example", "space_bytes": 100000000},
        {"name": "m2", "url": "https://m2.example", "space_bytes": 100000000}
      ]
    }

Demand is in lookups a second. To open, a province needs `demand / demand_per_copy` copies, rounded up, and at least `min_copies` (2 by default). It also gets `spare_copies` (1) where there's room.

**results/** is where you put files at any time, named `PROVINCE.EDITION.csv`. A correction is a whole file with a higher edition. The first column is the candidate's number, and the last line counts the rows.

    candidate,maths,literature
    33000001,8.25,7.00
    total,1

**state/** belongs to the keeper, so don't edit it, and use a new folder for each exam. Its **routing.json** is replaced atomically. Edition 0 means that the province hasn't opened.

    {"provinces": {"hue": {"edition": 1, "mirrors": [{"name": "m1", "url": "https://m1.example", "boot": "87659910"}]}}}

The keeper learns of a restart at its next call to that mirror. To cover the time until then, or while no keeper runs, turn down any answer whose `boot` isn't the table's.

`--help` lists the timing options, and the log goes to standard error. The exit code is 0 after SIGTERM or Ctrl-C, 1 if state/ is unusable or in use, and 2 for a bad option or config.

## What's proved
- No mirror is asked to unseal a file until the keeper's clock has reached the announced time.
- Every mirror in a new table had that province's one edition open and sound at its latest check. One that has since shown a new boot id, or failed a check, is left out until it passes another. Making the checks and passing on their outcome is only tested.
- While the keeper runs, an edition number never goes down. Keeping it across a crash is only tested.
- The keeper decides to open a province only when it's due and enough mirrors serve it, and to unseal a copy only on a mirror that it has withdrawn. Acting on those decisions is only tested.

## What's only tested
Everything else: reading files, placement, repairs, removals, and that a correction finishes. The real `main` runs against fake mirrors through kills, power cuts, a full disk, late calls and random mishaps, while its table is compared with what the mirrors serve. test/results_day.py runs the built program on 1.2 million candidates.
