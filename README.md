# Complete Winter Outfits

An HTTP service for a clothing drive, with its data in Postgres. Volunteers record donations, and caseworkers submit requests. A *round* then assembles as many complete, warm outfits as it can, makes their packing lists, and publishes an appeal for the items that would finish the most of the rest.

## Running it
Postgres 14 or later has to be installed. Set `DATABASE_URL` to use a database of your own, and `HOST` and `PORT` to listen elsewhere.

    export ADMIN_TOKEN=$(openssl rand -hex 16)   # the first coordinator's token
    stet run &

Once it's listening:

    api() { path=$1; shift; curl -s "127.0.0.1:8080$path" -H "Authorization: Bearer $ADMIN_TOKEN" "$@"; echo; }
    api /donations --json '{"kind": "coat", "size": 146, "warmth": 3}'
    api /donations --json '{"kind": "mittens", "size": 5, "warmth": 4, "quantity": 2}'
    api /requests --json '{"name": "Bat",
      "sizes": {"head": 54, "torso": 140, "legs": 140, "hands": 5, "feet": 34},
      "owns": [{"kind": "hat", "size": 54, "warmth": 3}, {"kind": "sweater", "size": 140, "warmth": 2},
               {"kind": "trousers", "size": 140, "warmth": 3}]}'
    api /rounds -X POST              # assembles nothing, since Bat has no boots
    curl -s 127.0.0.1:8080/appeal    # asks for boots of size 34 to 36, with a warmth of 4 or more
    api /donations --json '{"kind": "boots", "size": 35, "warmth": 4}'
    api /rounds -X POST
    api /outfits                     # the coat, to go over Bat's sweater, the mittens and the boots

## Outfits
A garment's warmth is from 1 to 5. An outfit gives each part of the body its outerwear, and at most one layer underneath, whose warmths add up. Either may be the person's own.

| Part | Outerwear | Base layer | Sizes | One size up | Warmth required | Extra room |
|-|-|-|-|-|-|-|
| `head` | `hat` | `balaclava` | 30 to 70, cm around the head | 2 | 3 | 4 |
| `torso` | `coat` | `sweater` | 44 to 230, cm of height | 6 | 5 | 18 |
| `legs` | `trousers` | `leggings` | 44 to 230, cm of height | 6 | 3 | 12 |
| `hands` | `mittens` | `liners` | 0 to 14, glove size | 1 | 3 | 2 |
| `feet` | `boots` | `socks` | 14 to 54, EU shoe size | 1 | 4 | 2 |

A person has one size for each part, so give a larger one for a broad adult.

Outerwear fits over a base layer of its own size or less, and over outerwear that's at least a size down. Boots never go inside boots.

The extra room is how much larger than the person a garment may be, on that part's scale, so a child of 86 cm can have a coat of 86 to 104. It applies to both layers, to donated and owned garments, and to the appeal.

A request can change the warmth that's required, from 1 to 10, as in `"warmth": {"torso": 7}`. It can also change the extra room, as in `"extra_room": {"feet": 1, "torso": 12}`, from 0 to 4 for the feet and from 0 to 200 for the rest. A part that's left out has the room in the table, and so does a null for any but the feet. A request always shows all five.

## Correcting a donation
A wrongly sorted donation can be given a new `kind`, `size` and `warmth`, and keeps the id on its tag. Later rounds use the new values, and the published appeal stays as it is until then. One that's packed or delivered gets 409, unless the values are those that it already has.

An assembled outfit keeps its id and its items, as long as they can still be worn by the rules above. Its list may then show two layers in the other order, or another of the person's own garments in `worn_with`. If they can't be, as when the boots turn out too small, the correction is still saved, but the outfit's items go back into stock and its request waits in its place. The reply then has no `outfit_id`.

## After packing
A packed outfit is either delivered or unpacked. Until it ends, its request can't be withdrawn or changed in more than the name, and its donations can't be corrected or removed.

A request's `status` is `waiting`, `assembled`, `packed` or `delivered`. Its `received` lists the donations that were delivered to it and not returned, which count as the person's own. A delivered donation has `is_delivered`, and stays out of stock even if the request is withdrawn, until a volunteer restocks it. Its `outfit_id` is null once that outfit has ended.

A delivery that was recorded by mistake can be undone, until a return ends its outfit. The outfit is then packed again, with the same id and items. Those leave `received`, and don't count as returned. Earlier deliveries and returns stand.

A return restocks or discards some of `received`, and ends the request's outfit. The request waits in its place, and its next outfit packs only what's missing. It never gets a donation that it returned, though anyone else may. While an outfit is packed and not yet delivered, a return gets 409.

A build without deliveries won't start once the database has been upgraded. A copy that's still running takes the garments that people kept for stock. Its round fails and saves nothing if it would give one of them to anyone, or give someone what they returned. Its lists and its appeal can still count them as stock, so stop it soon.

## Routes
| Who | Route | What it does |
|-|-|-|
| Anyone | `GET /appeal` | What's wanted as of the last round, starting with the outfits that lack just one item |
| Volunteer | `POST /donations` | Records up to 1,000 garments that are alike, and returns an id for each one's tag |
| | `GET /donations?kind=&in_stock=`, `DELETE /donations/:id` | Lists or removes donations |
| | `PUT /donations/:id` | Corrects one from its `kind`, `size` and `warmth`, and replies with it as it's listed |
| | `POST /donations/:id/restocked` | Puts a delivered garment whose request was withdrawn back into stock, and replies with it as it's listed. One in stock stays as it is, and any other gets 409 |
| | `GET /outfits?is_packed=&is_delivered=`, `GET /outfits/:id` | Packing lists |
| | `POST /outfits/:id/packed` | Marks an outfit as packed |
| | `POST /outfits/:id/unpacked` | Takes a packed outfit apart, unless it's delivered. Its items go back into stock, and its request waits in its place |
| Caseworker | `POST /requests`, `GET /requests` | Submits a request, or lists their own |
| | `GET`, `PUT` or `DELETE /requests/:id` | Shows, replaces or withdraws one |
| | `GET /requests/:id/outfit` | Its packing list, or 404 if it has none |
| | `POST /requests/:id/delivered` | Records that its packed outfit has arrived. The request then shows the items in `received` |
| | `POST /requests/:id/undelivered` | Undoes that delivery. A `packed` request stays as it is, and a `waiting` or `assembled` one gets 409 |
| | `POST /requests/:id/returns` | Takes back some of `received`, as in `{"restock": [5], "discard": [2]}`, and replies with the request |
| Coordinator | `POST /rounds` | Runs a round |
| | `POST /accounts`, `POST /accounts/:id/token` | Adds an account from a `name` and a `role`, or issues its bearer token |
| | `GET /accounts` | Lists every account's `id`, `name`, `role` and `is_closed` |
| | `POST /accounts/:id/closed` | Closes an account for good, even their own. Its token then gets 401, and issuing it another gets 409 |

A request's or an account's name has 1 to 100 characters, and can't be only white space.

A coordinator may use every route. Account 1 signs in by `ADMIN_TOKEN` alone, so closing it or issuing it a token gets 409. A list comes in pages, so pass its `next` as `?after=`.

Work can go on during a round. It leaves out an outfit whose request or donations have changed meanwhile, as by a return, and saves the rest. In its reply, `assembled` counts the outfits that were saved, and `still_waiting` the requests that it began with which still exist and have no outfit.

A round can fall short of the best possible plan, so its reply has `most_possible`, which no plan could have beaten when the round began. The search can miss an outfit even when the stock is enough for everyone: from just enough, it has dressed 99 people of 100, and 996 of 1,000. Generated drives of 1,000 people came within 1% of that, and larger ones within 2.5% (the worst was 2.1%, and 10,000 people got 1.1%). A larger drive gets a shorter search, which also makes that bound looser. A round that takes over five minutes is stopped, and saves nothing.

These rounds had 10,000 people and 60,000 donations, with sizes spread over each whole scale, and each took under 100 MB. They were timed by slow/round-times.sh on a shared machine of four cores, where a time can vary by half.

| Everyone asks for | Time | `assembled` | `most_possible` |
|-|-|-|-|
| The defaults | 35 s | 7,254 | 7,302 |
| A warmth of head 6, torso 8, legs 6, hands 6 and feet 7 | 46 s | 2,785 | 2,801 |
| That warmth, and the most extra room | 66 s | 2,785 | 2,802 |

The largest stock that a round is known to cope with is 300,000 garments. With a million it runs out of memory, and nothing limits how many an account records.

## What's proved, and what's tested
A proof can't see what a SQL statement does. So each of these starts once the requests and donations have been loaded, and stops at the rows that are sent to be saved. A person here means one request, so someone who's submitted again counts as someone new, who has received and returned nothing.

### Outfits
**Checked on every round.** The search for outfits isn't proved, but a round saves nothing unless its plan passes a check (src/plan.stet). It's proved that the check leaves the outfits as they are, and passes a plan exactly when:
- Nothing is smaller than its wearer's size or exceeds their extra room for that part, in either layer, whether it's donated or owned.
- Everyone has a hat, a coat, trousers, mittens and boots, each warm enough alone or with one layer that fits under it, and nothing besides.
- Each outfit is for a waiting request, with that request's own measurements.
- Every garment is a donation from the stock, just as it was recorded, or else one that the person owns or has received.
- Nobody gets a donation that they returned.
- No donation is used twice, and no request gets two outfits.

When a round saves, it loads the requests and the stock again, and the outfits that it keeps have to pass the same check.

**Proved.**
- A round that succeeds keeps exactly those planned outfits whose request and donations are unchanged when it saves. Its `assembled` and `still_waiting` count as Routes says (src/rounds.stet).
- Each of those outfits is sent to be saved as it was checked: for the same request, with the same donations in the same layers, and the same garments of the person's own (src/saving.stet).
- A packing list has just the items that were read for its own outfit (src/packing.stet).

**Checked on every correction.** When a donation is corrected, the way that's found to wear its outfit has to pass that same check, with no item lost and none added (src/refit.stet). An outfit from before the limits on extra room may stay as far over them as it was. It's proved that this gives no more room to boots, or to an outfit that was within its limits. That an older one goes no further over is only tested.

**Kept by the database.** Across rounds, a donation is in at most one outfit, and a request has at most one. An outfit can't lose or swap an item, or move to another request, and its person's measurements can't change while it lasts. Once it's packed, nor can its donations' values or how they're worn. A packed one can't be added to or simply deleted, and its packing can't be undone without ending it. A delivery is forgotten only if it's undone as a whole and leaves its outfit packed, and a return never is. A delivered garment can't be changed, removed, put in another outfit or recorded as delivered to anyone else, until it has come back or its delivery is undone. It's never again put in an outfit for whoever returned it, or delivered to them. The database doesn't check sizes or warmth, and would let any other donation in stock be added to an outfit that isn't packed, that outfit's values and layers be changed to anything, or a delivery's request be cleared, as a withdrawal does.

**Only tested.** Delivering, undoing a delivery, unpacking, returning and restocking, and the statements that load a drive, save it and read packing lists. Those are what keep delivered garments out of a round's stock and its appeal, and tell it what each person still has and has returned. src/drive.tests sends generated actions to the whole server, and judges every list against the request, the donations and the returns that it sent. It also offers the database each donation for each waiting request, as an old copy might. That a round succeeds despite changes is also only tested, by making such actions in mid-round and comparing it with the same round left alone.

The rest of a correction is also only tested: that the check is given the new values, that the outfit is saved if its items can be worn and taken apart if they can't, that every list shows the new values, and that a refusal changes nothing.

### The appeal
**Checked on every round.** Behind each appeal is a forecast, which dresses everyone who's still waiting from the stock that's left, their own clothes and some wishes. A wish describes one garment that's still to be donated. The search for a forecast isn't proved, but a round saves nothing unless it passes a check (src/forecast.stet). It's proved that the check passes exactly when:
- Each waiting person is in it once.
- It counts on each garment in stock at most once, never for someone who returned it, and on none that's neither in stock nor owned or received by the person.
- The wishes' sizes exist, and whichever matching garments donors choose, each part of each person is fitted and warm. That's proved to make a whole outfit by the rules above.

**Proved.** A round's appeal is for the people and the stock that its plan leaves. Each of them is counted in one group, and the groups that lack the fewest items come first. A group asks for one garment for each of its people's wishes, and any garment that matches the line will do (src/appeal.stet). So what it asks for would be enough to finish its outfits.

All of that is about the drive as it was when the round began. Someone who loses their outfit to a change, even during that round, isn't in the appeal until the next one.

**Only tested.** That the next round finds that many outfits once the items of the first groups have come (src/promise.stet), and saving and showing the appeal. Also that it asks for few and easy items, since one that ignored the stock would meet the claims. On 1,000 small drives, its first group has as many outfits as trying every combination finds. In 14 of them it asks for something that the stock could stand in for, if layers were shared out differently.

### Names
**Checked on every read.** A name is read along with whose request it is, and compared with the caller before it's shown (src/names.stet). It's proved that this gives it to its caseworker and the coordinators and refuses any other caseworker, in the same way whatever the name is. It's also proved that only a caseworker or a coordinator is let in as one, under the id and the role that they signed in with.

**Checked by the compiler.** Outside src/access.stet, only src/requests.stet can take the table that has names. A round, or a donation's correction, is given requests without them.

**Only tested.** Signing in, the conditions in SQL that keep caseworkers apart, and that no statement reads a name in some other way. src/names.tests plays a drive with two different names, and compares all that another caseworker, a volunteer and the public are sent on every route. It doesn't compare timing. That a request exists isn't a secret, since ids count up and the appeal counts those who wait.

### Accounts
**Kept by the database.** A closed account has no token, and can't be opened again. Account 1 can't be given a token or be closed.

**Only tested.** That a closed account gets just what the public does, on every route, and that closing a coordinator stops their round or a call that's still arriving (src/accounts.tests).

### The rest
**Only tested.** How many outfits a round finds and its `most_possible`, which are compared with trying every combination on small drives, with and without returns. Also who comes first, the defaults, blank names, older rows, what each role may do, races and crashes.

test/drive.py runs a drive of 1,000 people through the built program, until everyone is dressed from what the appeal asks for. It checks each packing list again, that the main round is within 1% of `most_possible`, and that raising 250 garments' warmth takes no outfit apart. slow/large-drive.sh does the same for 10,000 people, within 1.5%, and then has everyone return a garment and be dressed again. slow/round-times.sh checks that the three timed rounds, and four whose warmth and room are drawn, each take at most 150 s and are within 1.5%. Those two are run by hand. test/busy.py saves a round of 10,000 outfits while every other kind of write goes on.
