# Trade Counter Squares

A free football squares contest for a plumbing wholesaler's regulars. Customers claim squares on their phones, or have staff do it at the counter. The manager locks the grid, which draws the digits. Staff then enter the score, and every screen shows who holds the quarter, who is a field goal away and who has won. There's also a view for the shop's TV, and a desk for handing prizes over. NOTES.md has the rules, and some open questions.

## Starting it

    ADMIN_EMAIL=you@example.com ADMIN_PASSWORD=a-long-password stet run --watch

Open http://127.0.0.1:8081, sign in with those details as the counter manager, and set up a game. Customers join with a code that's mailed to them, which `stet run` prints. Give staff their role under People. Managers can demote or disable each other. The server also starts with no settings, but then has no manager. This needs Node 22.15 or later.

To check it, run `stet prove --thorough` and `stet test --thorough --scripts`. After changing a saved type, run `stet accept`.

## What's proved

These hold for every change that the server can make, and are also checked before each is saved (src/state.stet and src/rules.stet):

- A square has one owner, and never passes straight to another. No new claim takes someone over the allowance, going by an index of their squares that's only tested.
- A customer changes only their own squares, and staff can't claim one for themselves.
- No square changes once there are digits. A locked game keeps its digits, teams, prizes and allowance, and can't be unlocked or deleted.
- Only a manager sets up or locks a game, and only staff change a score or record a handover.
- Each new score is logged under whoever entered it, and no entry is changed.
- A handover isn't overwritten, and matches what the score says was won. Each correction is tested for that, and refused if it would move a prize that's been handed over.

These are proved of the functions that decide them:

- A claim for a free square, in an open game and within the allowance, is accepted.
- A shuffle puts each digit on each edge exactly once, and a score picks the one square that has its last digits.
- A quarter is won by that square's owner once it has ended, and by nobody else.
- Given who owns each winning square, an unclaimed quarter's prizes pass to the next, and go unawarded after the fourth. Each prize of a finished game is settled exactly once.
- The one function that can read a phone number gives it only to its owner or to staff.

A score's range, and that totals never fall, are checked whenever a scoresheet is made.

## What's only tested

Everything else is only tested. That includes all that the pages show, the highlights, turning a win into the names of its prizes, the fairness of the shuffle, who may call each query, and that no reply gives away an email address or a phone number. The tests also cover people acting at once, screens that are out of date, lost replies, crashes and restarts.

## Finding your way

- share/ has the grid, the draw and the scoresheet, which both sides use.
- src/ is the server. Start at state.stet, access.stet and payouts.stet. src/scenes/ tests the pages with several people at once.
- site/ is the page, which starts in site/src/app.stet.

The prize desk and the list of people use extra/data_table. The grid doesn't, since it's a fixed board with a heading on two edges and no records to sort or filter. Nor does it use that package's cell cursor, which is for editing text. The short lists beside it are plain lists.

## Putting it online
Stet's pages are experimental.

For a hosting service, run `stet release --verify --target x86_64-linux-gnu` and then `stet deploy docker`, which adds a Dockerfile and out/backup. Ship everything in out/, and give it these settings. `stet doc DEPLOY BACKUPS` has the rest.
- HOST=0.0.0.0 serves other machines, and PORT is 8080 by default. HOSTS lists the names that people call it by, separated by commas, such as squares.example.com or a router's nas.lan or nas.fritz.box. The server refuses any other, apart from an address or a local name such as localhost.
- STET_BEHIND_PROXY=https says that a proxy in front of it handles TLS. With no proxy, as on a local network, set it to `none`. Passwords and cookies then travel unencrypted.
- DATA is the folder that it saves in, which has to be on a disk that lasts. After the first start, set DATA_THERE=1, so that it won't start empty if that disk is missing. Back it up with `out/backup --from FOLDER --to NEW_FOLDER`, and never with cp.
- ADMIN_EMAIL and ADMIN_PASSWORD add a manager. Use an address that's yours, since its mail can reset the password. If no manager can sign in, a new address adds another.
- SMTP is the mail relay's HOST:PORT, and SMTP_LOGIN is user:password@HOST if it needs a login. MAIL_FROM is the sender's address, and SITE_URL is where a mail's links lead.
