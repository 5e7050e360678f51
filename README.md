# Complete Winter Outfits

An HTTP service for a clothing drive, with its data in Postgres. Volunteers record donations, and caseworkers submit requests. A *round* then assembles as many complete, warm outfits as it can, makes their packing lists, and publishes an appeal for the items that would finish the most of the rest.

## Running it
Postgres 14 or later has to be installed. Set `DATABASE_URL` to use a database of your own, and `HOST` and `PORT` to listen elsewhere.

    export ADMIN_TOKEN=$(openssl rand -hex 16)   # the first coordinator's token
    stet run &

Once it's listening:

    api() { path=$1; shift; curl -s "127.0.0.1:8080$path" -H "Authorization: Bearer $ADMIN_TOKEN" "$@"; echo; }
    api /donations --json '{"kind": "coat", "size": 146, "warmth": 3}'
    api /donations --json '{"kind": "mittens", "size": 5, "warmth": 4, "quantity": 2}'
    api /requests --json '{"name": "Bat",
      "sizes": {"head": 54, "torso": 140, "legs": 140, "hands": 5, "feet": 34},
      "owns": [{"kind": "hat", "size": 54, "warmth": 3}, {"kind": "sweater", "size": 140, "warmth": 2},
               {"kind": "trousers", "size": 140, "warmth": 3}]}'
    api /rounds -X POST              # assembles nothing, since Bat has no boots
    curl -s 127.0.0.1:8080/appeal    # asks for boots of size 34 to 36, with a warmth of 4 or more
    api /donations --json '{"kind": "boots", "size": 35, "warmth": 4}'
    api /rounds -X POST
    api /outfits                     # the coat, to go over Bat's sweater, the mittens and the boots

## Outfits
A garment's warmth is from 1 to 5. An outfit gives each part of the body its outerwear, and at most one layer underneath, whose warmths add up. Either may be the person's own.

| Part | Outerwear | Base layer | Sizes | One size up | Warmth required | Extra room |
|-|-|-|-|-|-|-|
| `head` | `hat` | `balaclava` | 30 to 70, cm around the head | 2 | 3 | 4 |
| `torso` | `coat` | `sweater` | 44 to 230, cm of height | 6 | 5 | 18 |
| `legs` | `trousers` | `leggings` | 44 to 230, cm of height | 6 | 3 | 12 |
| `hands` | `mittens` | `liners` | 0 to 14, glove size | 1 | 3 | 2 |
| `feet` | `boots` | `socks` | 14 to 54, EU shoe size | 1 | 4 | 2 |

A person has one size for each part, so give a larger one for a broad adult.

Outerwear fits over a base layer of its own size or less, and over outerwear that's at least a size down. Boots never go inside boots.

The extra room is how much larger than the person a garment may be, on that part's scale, so a child of 86 cm can have a coat of 86 to 104. It applies to both layers, to donated and owned garments, and to the appeal.

A request can change the warmth that's required, from 1 to 10, as in `"warmth": {"torso": 7}`. It can also change the extra room, as in `"extra_room": {"feet": 1, "torso": 12}`, from 0 to 4 for the feet and from 0 to 200 for the rest. A part that's left out has the room in the table, and so does a null for any but the feet. A request always shows all five.

## Routes
| Who | Route | What it does |
|-|-|-|
| Anyone | `GET /appeal` | What's wanted as of the last round, starting with the outfits that lack just one item |
| Volunteer | `POST /donations` | Records up to 1,000 garments that are alike, and returns an id for each one's tag |
| | `GET /donations?kind=&in_stock=`, `DELETE /donations/:id` | Lists or removes donations |
| | `GET /outfits?is_packed=`, `GET /outfits/:id` | Packing lists |
| | `POST /outfits/:id/packed` | Marks an outfit as packed, which is final |
| Caseworker | `POST /requests`, `GET /requests` | Submits a request, or lists their own |
| | `GET`, `PUT` or `DELETE /requests/:id` | Shows, replaces or withdraws one |
| Coordinator | `POST /rounds` | Runs a round |
| | `POST /accounts`, `POST /accounts/:id/token` | Adds an account from a `name` and a `role`, or issues its bearer token |

A coordinator may use every route. A list comes in pages, so pass its `next` as `?after=`.

A round can fall short of the best possible plan, so its reply has `most_possible`, which no plan could have beaten. On generated drives it came within 2% of that, and usually much closer. A round for 10,000 people and 60,000 donations takes about half a minute and under 100 MB, or three times as long if everyone is allowed the most extra room. One that takes over five minutes is stopped, and saves nothing.

## What's proved, and what's tested
**Checked on every round.** The search for outfits isn't proved, but a plan is saved only if it passes a check (src/plan.stet). It's proved that in a plan which passes:
- Nothing is smaller than its wearer's size or exceeds their extra room for that part, in either layer, whether it's donated or owned.
- Everyone has a hat, a coat, trousers, mittens and boots, each warm enough alone or with one layer that fits under it.
- Every garment is a donation from the stock, just as it was recorded, or else the person's own.
- No donation is used twice, and no request gets two outfits.

**Kept by the database.** Across rounds, a donation is in at most one outfit. An outfit can't lose an item or outlast its person's measurements, and a packed one can't be taken apart.

**Proved.** Any garment that matches the description of a missing one would keep that part of the person warm, along with the layer that it's meant to go with (src/wish.stet). It would be neither too small for them nor over their extra room. When descriptions are merged into the appeal's lines, each has a line that asks only for garments that match it (src/appeal.stet). Choosing the descriptions and counting them into lines is only tested, by sharing the lines out among people whom they fit, and by donating what they ask for and counting the outfits.

**Only tested.** How many outfits a round finds and its `most_possible`, which are compared with trying every combination on small drives. Also who comes first, the defaults, loading and saving (including older rows), packing lists, who may see what, races and crashes. test/drive.py runs a drive of 1,000 people through the built program, and checks each packing list again.
