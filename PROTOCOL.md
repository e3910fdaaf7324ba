# What a mirror has to do

A mirror holds *copies*, each of which is one edition of one province's file. A copy arrives sealed, and at most one copy of a province is open to the public. A mirror picks a new random `boot` id each time it starts, and the keeper takes two addresses that give the same one for one mirror. It may keep its copies across a restart, or lose them.

Every call but the public lookup needs `Authorization: Bearer TOKEN`.

| Call | What it does |
|-|-|
| `POST /visits` | Begins a visit, and ends the one before. Returns `{"boot", "ticket", "copies": [{"province", "edition", "sha256", "bytes", "is_open"}]}`. A ticket is never used again, even after a restart. |
| `PUT /copies/PROVINCE/EDITION` | Stores the body as a sealed copy, once all of it has come. Does nothing if that copy is already there. |
| `POST /copies/PROVINCE/EDITION/unseal?ticket=T` | Opens that copy, and drops the one that was open before. |
| `DELETE /copies/PROVINCE/EDITION?ticket=T` | Drops that copy. |
| `GET /copies/PROVINCE/EDITION/CANDIDATE` | Looks in that copy, even if it's sealed. |
| `GET /results/PROVINCE/CANDIDATE` | The public lookup, in the open copy. |

A lookup returns `{"boot", "edition", "row"}`, where `row` is the candidate's line without its line ending. If there's no such copy or candidate, it returns 404 with `{"boot"}`. When a lookup gets no proper answer, the keeper asks for the province `_`, and takes that 404 to mean that only the one copy is at fault.

A call whose ticket isn't the latest visit's gets 409, and does nothing. So a call that was delayed in the network can't change what a mirror serves after the keeper has checked it again.
