# Complete Winter Outfits

This is an HTTP service for a clothing drive. It turns mixed donations into as many complete, warm outfits as it can, and tells donors which items would finish more. It keeps its data in Postgres.

- **Volunteers** record donated garments, and pack outfits. They never see the name of the person whom one is for.
- **Caseworkers** submit a request for each person, with their sizes and what they already own, and record deliveries and returns. They see only their own requests.
- **Coordinators** manage the accounts and run *rounds*, and may do all that the others may. A round assembles outfits from the stock, makes their packing lists, and publishes an *appeal*.
- **Anyone** may read the appeal, which asks for the items that would finish the most of the remaining outfits.

## Running a drive
You need Stet, Postgres 14 or later, and curl 7.82 or later. `stet run` starts a database for you, unless you set `DATABASE_URL`. Set `HOST` and `PORT` to listen elsewhere. Account 1 is a coordinator, whose token is `ADMIN_TOKEN`, and the program won't start if that's under 16 bytes.

    export ADMIN_TOKEN=$(openssl rand -hex 16)
    stet run &
    until curl -sf 127.0.0.1:8080/healthz > /dev/null; do sleep 1; done
    api() { token=$1 route=$2; shift 2; curl -s "127.0.0.1:8080$route" -H "Authorization: Bearer $token" "$@"; echo; }

The coordinator adds a volunteer and a caseworker, and issues their tokens. The ids here are those of an empty database.

    api $ADMIN_TOKEN /accounts --json '{"name": "Saraa", "role": "volunteer"}'
    api $ADMIN_TOKEN /accounts --json '{"name": "Oyun", "role": "caseworker"}'
    VOLUNTEER=$(api $ADMIN_TOKEN /accounts/2/token -X POST | cut -d'"' -f4)
    CASEWORKER=$(api $ADMIN_TOKEN /accounts/3/token -X POST | cut -d'"' -f4)

The volunteer records a coat and two pairs of mittens, and gets an id to write on each one's tag. The caseworker asks for an outfit for Bat, who already has a hat, a sweater and trousers.

    api $VOLUNTEER /donations --json '{"kind": "coat", "size": 146, "warmth": 3}'
    api $VOLUNTEER /donations --json '{"kind": "mittens", "size": 5, "warmth": 4, "quantity": 2}'
    api $CASEWORKER /requests --json '{"name": "Bat",
      "sizes": {"head": 54, "torso": 140, "legs": 140, "hands": 5, "feet": 34},
      "owns": [{"kind": "hat", "size": 54, "warmth": 3}, {"kind": "sweater", "size": 140, "warmth": 2},
               {"kind": "trousers", "size": 140, "warmth": 3}]}'

The first round assembles nothing, since Bat has no boots. Its appeal asks for a pair of size 34 to 36, with a warmth of 4 or more. Once those have come, the next round assembles his outfit.

    api $ADMIN_TOKEN /rounds -X POST
    curl -s 127.0.0.1:8080/appeal; echo
    api $VOLUNTEER /donations --json '{"kind": "boots", "size": 35, "warmth": 4}'
    api $ADMIN_TOKEN /rounds -X POST

The packing list has the mittens, the boots and the coat, which goes over Bat's own sweater. The volunteer packs them, and the caseworker records that they've arrived. The request's `status` has now gone from `waiting` through `assembled` and `packed` to `delivered`, and its `received` lists the three garments.

    api $VOLUNTEER /outfits/1
    api $VOLUNTEER /outfits/1/packed -X POST
    api $CASEWORKER /requests/1/delivered -X POST
    api $CASEWORKER /requests/1

## What makes an outfit
An outfit gives each part of the body its outerwear, and at most one layer underneath. Either may be the person's own. A garment's warmth is from 1 to 5, and the warmths of two layers add up.

| Part | Outerwear | Base layer | Sizes | One size up | Warmth required | Extra room |
|-|-|-|-|-|-|-|
| `head` | `hat` | `balaclava` | 30 to 70, cm around the head | 2 | 3 | 4 |
| `torso` | `coat` | `sweater` | 44 to 230, cm of height | 6 | 5 | 18 |
| `legs` | `trousers` | `leggings` | 44 to 230, cm of height | 6 | 3 | 12 |
| `hands` | `mittens` | `liners` | 0 to 14, glove size | 1 | 3 | 2 |
| `feet` | `boots` | `socks` | 14 to 54, EU shoe size | 1 | 4 | 2 |

A person has one size for each part, so give a larger one for a broad adult. The extra room is how much larger than the person any of their garments may be, so a child of 86 cm can have a coat of 86 to 104. Outerwear fits over a base layer of its own size or less, and over outerwear that's at least a size down. Boots never go inside boots.

A request can set its own warmth, from 1 to 10, as in `"warmth": {"torso": 7}`. It can also set its extra room, from 0 to 4 for the feet and from 0 to 200 for the rest, as in `"extra_room": {"feet": 1, "torso": 12}`. A part that's left out has the value in the table.

## Routes
| Who | Route | What it does |
|-|-|-|
| Anyone | `GET /appeal` | What's wanted as of the last round, starting with the outfits that lack just one item |
| Volunteer | `POST /donations` | Records up to 1,000 garments that are alike, and returns an id for each one's tag |
| | `GET /donations?kind=&in_stock=`, `DELETE /donations/:id` | Lists or removes donations |
| | `PUT /donations/:id` | Corrects one from its `kind`, `size` and `warmth`, and replies with it as it's listed |
| | `POST /donations/:id/restocked` | Puts a delivered garment whose request was withdrawn back into stock, and replies with it as it's listed. One in stock stays as it is, and any other gets 409 |
| | `GET /outfits?is_packed=&is_delivered=`, `GET /outfits/:id` | Packing lists |
| | `POST /outfits/:id/packed` | Marks an outfit as packed |
| | `POST /outfits/:id/unpacked` | Takes a packed outfit apart, unless it's delivered. Its items go back into stock, and its request waits in its place |
| Caseworker | `POST /requests`, `GET /requests` | Submits a request, or lists their own |
| | `GET`, `PUT` or `DELETE /requests/:id` | Shows, replaces or withdraws one |
| | `GET /requests/:id/outfit` | Its packing list, or 404 if it has none |
| | `POST /requests/:id/delivered` | Records that its packed outfit has arrived. The request then shows the items in `received` |
| | `POST /requests/:id/undelivered` | Undoes that delivery. A `packed` request stays as it is, and a `waiting` or `assembled` one gets 409 |
| | `POST /requests/:id/returns` | Takes back some of `received`, as in `{"restock": [5], "discard": [2]}`, and replies with the request |
| Coordinator | `POST /rounds` | Runs a round |
| | `POST /accounts`, `POST /accounts/:id/token` | Adds an account from a `name` and a `role`, or issues its bearer token |
| | `GET /accounts` | Lists every account's `id`, `name`, `role` and `is_closed` |
| | `POST /accounts/:id/closed` | Closes an account for good, even their own. Its token then gets 401, and issuing it another gets 409 |

A list comes in pages, so pass its `next` as `?after=`. A request's or an account's name has 1 to 100 characters, and can't be only white space. A request's `owns` has up to 50 garments.

Account 1 signs in by `ADMIN_TOKEN` alone, so closing it or issuing it a token gets 409. Tokens that a closed coordinator issued to other accounts work until they're issued again or those accounts are closed, so look through `GET /accounts` when you close one.

## When things change
**Before packing,** an outfit is taken apart if one of its donations is removed, or if its request is withdrawn or changed in more than the name. Its items go back into stock, and a request that remains waits in its place. A corrected donation keeps the id on its tag. Its outfit stays if all of the items can still be worn, and is otherwise taken apart, in which case the reply has no `outfit_id`.

**After packing,** those changes get 409 for as long as the outfit lasts. Unpack it first, or if it's been delivered, undo the delivery or take a return.

**After delivery,** the garments count as the person's own. A return restocks or discards some of them and ends the outfit. The request then waits in its place, and its next outfit packs only what's missing. It never gets a donation that it returned, though anyone else may. A delivery that was recorded by mistake can be undone until a return ends its outfit, which leaves that packed.

**During a round,** work can go on. The round leaves out an outfit whose request or donations have changed meanwhile, and saves the rest. In its reply, `assembled` counts the outfits that were saved, and `still_waiting` counts the requests that it began with which still exist and have no outfit. The appeal describes the drive as it was when the last round began, so someone who has lost their outfit since then isn't in it.

## Limits and times
A round can fall short of the best possible plan, so its reply has `most_possible`, which no plan could have beaten when the round began. Generated drives of 1,000 people came within 1% of that, and larger ones within 2.5% (the worst was 2.1%, and 10,000 people got 1.1%). A larger drive gets a shorter search, which also makes that bound looser. Even when the stock was just enough for everyone, a round has dressed only 99 people of 100, and 996 of 1,000.

A round that takes over five minutes is stopped, and saves nothing. These rounds had 10,000 people and 60,000 donations, with sizes spread over each whole scale, and each took under 100 MB. slow/round-times.sh timed them on a shared machine of four cores, where a time can vary by half.

| Everyone asks for | Time | `assembled` | `most_possible` |
|-|-|-|-|
| The defaults | 35 s | 7,254 | 7,302 |
| A warmth of head 6, torso 8, legs 6, hands 6 and feet 7 | 46 s | 2,785 | 2,801 |
| That warmth, and the most extra room | 66 s | 2,785 | 2,802 |

A round for 10,000 people has coped with 300,000 garments in stock. One for 1,000 people coped with a million mixed garments, but ran out of memory at 1.1 million. Nothing limits how many an account records.

## Upgrading
A new build upgrades the database when it starts, and leaves the published appeal as it is until the next round.

- **Stop any copy from before deliveries.** It won't start again, but while it runs, its lists and its appeal can count the garments that people kept as stock. Its round fails and saves nothing if it would give one of those to anyone, or give someone what they returned. If it saved such an outfit before the upgrade, delivering that gets 409, so unpack it.
- **Check outfits from when only the feet had a limit on extra room.** Their requests get the default room and keep their places, but an outfit stays as it is, even if it's over the limit and its request is renamed. A correction may leave a part as far over as it was, and no further.
- A token that an older build issued for account 1 gets 401.
- A blank name that's already saved goes on working, and its request can be renamed. A correction that sends the blank name again gets 400.

## What's proved, and what's only tested
A proof can't see what a SQL statement does. So the proofs start once the requests and donations have been loaded, and stop at the rows that are sent to be saved.

### Outfits
The search for outfits isn't proved. Instead, every round's plan has to pass a check (src/plan.stet), and to pass it again for the drive as it is when the round saves. That check is proved to pass a plan exactly when all of these hold:
- Everyone has a hat, a coat, trousers, mittens and boots, each warm enough alone or with one layer that fits under it, and nothing besides.
- No garment is smaller than its wearer's size, or exceeds their extra room.
- Each outfit is for a waiting request, with that request's own measurements.
- Each garment is the person's own, or a donation from the stock that their request hasn't returned.
- No donation is used twice, and no request gets two outfits.

It's also proved that a round which succeeds sends exactly those planned outfits whose request and donations are unchanged to be saved, just as they were checked, and that its `assembled` and `still_waiting` count as described above. A packing list is proved to have just the items that were read for its own outfit.

When a donation is corrected, its outfit stays only if it passes the same check with the same items. The extra room that an older outfit may keep is proved never to go to boots, or to an outfit that was within its limits. The rest of a correction is only tested, including that the check is given the new values and that an outfit stays whenever it can be worn.

How many outfits a round finds is only tested, and so is `most_possible`. Both are compared with trying every combination on small drives.

### The appeal
Behind each appeal is a forecast, which dresses everyone who's still waiting from their own clothes, the stock that's left, and garments that are still to be donated. The search for it isn't proved, but every round checks it (src/forecast.stet). The check is proved to pass only a forecast that gives each of them a whole outfit, whichever matching garments donors choose, without counting on a donation twice or for a request that returned it. The appeal is proved to ask for just what that forecast lacks, starting with the people who lack the fewest items. So what it asks for would be enough to finish its outfits.

That the next round then finds those outfits is only tested, and so is that the appeal asks for few and easy items. On 1,000 small drives, its first group has as many outfits as trying every combination finds. In 14 of them it asks for something that the stock could stand in for, if layers were shared out differently.

### Names
Every time that a person's name is read, it's checked against the caller (src/names.stet). That check is proved to show the name to its caseworker and the coordinators, and to refuse any other caseworker in the same way whatever the name is. It's also proved that only a caseworker or a coordinator is let in as one, under the id and the role that they signed in with. The compiler checks that only src/requests.stet can take the table of names from src/access.stet.

Signing in is only tested, and so is that the SQL keeps caseworkers apart and reads a name in no other way. The tests don't compare timing. That a request exists isn't a secret, since ids count up.

### Everything else
The database keeps some rules by itself, whichever build writes to it, and src/database.stet lists them. For example, a donation is in at most one outfit across all rounds, a packed outfit's items can't change, a garment that someone has kept goes to nobody else, and a closed account has no token. It doesn't check sizes or warmth, and would let an outfit that isn't packed gain an item or be layered in any way.

The rest is only tested. That includes every SQL statement, packing, delivery, undoing, returns and restocking, and so that kept garments stay out of a round's stock. It also includes who comes first, the defaults, what each role may do, closed accounts, upgrades, crashes, and that a round succeeds while other work goes on.

`stet prove` checks the proofs, and `stet test --scripts` runs the tests. Among them, src/drive.tests sends generated actions to the whole server and judges every list, test/drive.py runs a drive of 1,000 people through the built program, and test/busy.py saves a round of 10,000 outfits amid every other kind of write. The two scripts in slow/ run drives of 10,000 people, and are run by hand. They check that a round is within 1.5% of `most_possible`, and that each timed one takes at most 150 s.
