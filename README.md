# Trade Counter Squares

A free football squares contest for a plumbing wholesaler's regulars. Customers claim squares on their phones, or have staff do it at the counter, and the manager can copy everyone's squares from another game. The grid locks itself at its closing time, or the manager locks it, which draws the digits. Staff then enter the score, and every screen shows who holds the quarter, who is a field goal away and who has won. Players are mailed their digits and their wins. There's also a view for the shop's TV, and a desk for handing prizes over. NOTES.md has the rules.

## Starting it

    ADMIN_EMAIL=you@example.com ADMIN_PASSWORD=a-long-password stet run --watch

Open http://127.0.0.1:8081, sign in with those details as the counter manager, and set up a game. Invite customers and staff under People, where you also change their roles. Each is mailed a link to choose a password, which `stet run` prints. If it's lost or has expired, choose "Send a new link" from their menu. To have it print the mail about games too, set SMTP=log. Managers can demote or disable each other. The server also starts with no settings, but then has no manager. This needs Node 22.15 or later.

Nobody can join by themselves. **The app can't tell whether two invited addresses are one person,** even cy@ and cy+1@, and each gets its own allowance. It's up to the staff to invite each regular only once, and not to invite themselves as a customer.

To check it, run `stet prove --thorough` and `stet test --thorough --scripts`, whose tests of the layout need Chromium. After changing a saved type, run `stet accept`.

## What's proved

The proofs take Stet's store and its sign-in at their word, and are about calls that don't panic. They tell people apart by their accounts. The name that's shown for an account is whatever it has now, and looking that name up is only tested, whether it's for a board, the log, the prize desk or a copy's report.

**Of every change that the server can make** (src/state.stet and src/rules.stet). These are also checked before each change is saved:

- A square has one owner, and never passes straight to another.
- No new claim takes someone over the allowance (src/allowance.stet).
- A customer changes only their own squares, and staff can't claim one for themselves.
- No square changes once there are digits, or once the closing time has come by the server's clock. A locked game keeps its digits, teams, prizes, allowance and closing time, and can't be unlocked or deleted. A game with a claim in it keeps those terms from its closing time on.
- Only a manager sets up or locks a game, and only staff change a score or record a handover. The one exception is that a grid with a claim in it can lock itself once its closing time has come, which is logged as that, under no account.
- Nobody changes a score, hands over a prize or undoes a handover in a game in which their account holds a square.
- Each new score gets one log entry, and there are no others. It says truly what happened, which account did it and when, and is never changed. A game starts at 0 to 0.
- A handover says which account made it and when, isn't overwritten, and matches what the score says was won. Each correction is checked when it's made, and refused if it would move a prize that's been handed over.
- Only a manager undoes a handover. Each undoing gets one entry, which has that handover as it was, which account undid it and when. There are no other entries, and none is ever changed or removed.
- Only its owner sets a phone number, or turns an account's mail off or on.
- Only a game's lock can start its mail, so a game that was locked before there was mail sends none. Once it has started, each change to someone's wins restarts the ten-minute wait for their mail. That every lock does start the mail is only tested.

No change can leave a square without its game, or an earlier handover with anyone but its winner. Rows that an older build saved are checked for both when the server starts.

**Of accounts** (src/main.stet). The compiler checks that the server never signs anyone up, and calls the library's other ways to add an account only to save an invitation, or to add the manager from its settings. The list of those ways is written by hand. That only staff can send an invitation is left to Stet's sign-in, and tested.

Neither an invitation nor a new link changes a square, a score or a handover, and a new link sets no name or role (src/people.stet). Nor does an invitation change the name or role of an account that has a name, which is checked on every call. That an address which has an account is refused, whatever its capitals, is only tested, and so is that a new link is mailed and ends the old one.

**Of the page** (site/src/app.stet). The compiler checks that only the prize desk's question can send a handover. That it names the win that it sends, and sends it only on a yes, is only tested.

**Of which requests are accepted.** Each of these is accepted whenever the rules in NOTES.md allow it, and never otherwise. It then saves what was asked for:

- Claiming a square, for oneself or for a customer, and freeing one.
- Locking a grid, adding points, and ending or reopening a quarter. Points change only that team's total, and ending or reopening a quarter leaves those before it as they ended.
- Handing a prize over, and undoing that.

A correction saves only what was typed over the score as it stands. It's accepted if it's from staff with no square in the game, their screen is up to date, and no total falls. That isn't proved of a change to a quarter whose prize has been handed over, or to an earlier one. There it's only tested that a change which moves no prize is accepted.

Editing a game changes no square and no other game. Deleting one leaves the other games and their squares alone. A closing time is only ever set in the future, and until the lock it's never after the kickoff. The rest of setting up and editing is only tested: that valid details are accepted and saved as typed, that an edit doesn't close claims early, and that moving the closing time opens an empty grid again.

**Of copying squares** (src/copying.stet):

- A copy is accepted just when a manager asks, claims here are open, and the other game is still there and has a claim. The server offers just those other games, with the latest kickoff first.
- It changes nothing but free squares of this game, and queues no mail. Each square that it adds goes to the person who has that number in the other game, who is an enabled customer and stays within the allowance.
- The report that the server sends counts the added squares truly. It lists just the squares that were left out, once each, with whom each was for and a reason that's true. Someone who reaches the allowance gets their lowest numbers first.

Which reason is given when several apply, and how the page words and shows the report, are only tested.

**Of the draw.** The digits come from eight random bytes that the lock itself asks the system for, whether it's by hand or by the clock, and from nothing else. A shuffle puts each digit on each edge exactly once, and a score picks the one square that has its last digits. That every draw is about as likely, and that every bit of those bytes counts, are only tested.

**Of the winners and their prizes:**

- A quarter is won by the owner of the square that its closing score picks, and by nobody else. If that's unclaimed, its prizes pass to the next quarter, and go unawarded after the fourth. No prize is won twice, and none is lost on the way.
- The board that the server sends has that game's digits, score and claims, and each quarter's winner and prizes by those rules.
- A customer's list of prizes has all their wins and no others, and the prize desk's has everyone's. Each names the right prizes, and says truly whether they've been collected. It's only tested that no win is listed twice, and that the teams, date, addresses and phone number beside it are right.
- The desk's list of undoings is given just to staff and managers, and has each entry once, newest first. Each has the accounts, the times and the prizes of that handover, whatever the score is now. The teams and addresses that it puts beside those are only tested.

**Of the mail to players** (src/mailings.stet). These are about the facts that a mail is written from, and not about whether it's sent:

- A mail about digits has all that person's squares and no others, each with its own digits.
- A mail about wins has all that person's wins in the game and nobody else's. It takes back just the prizes that are on record as mailed to them and are no longer theirs.
- If someone loses a prize that's on record as mailed to them, a correction is ready to send once their wait is over, unless it's been dropped.
- The last check before a mail goes passes it only if it's still true, and its reader is enabled and wants mail. Its prizes then go on record as mailed.

It's only tested that holders and winners are mailed at all, and that a mail goes only if it passes that last check. The same goes for a mail's wording and address, ending the wait on time, recording how a send ended, deciding to drop a mail, and what the prize desk says of it.

**Of reading the log.** Each line that the server sends is a saved entry, and a page, which covers up to 500 entries, skips none of them. The buttons that turn the pages, and the addresses that staff see there, are only tested.

**Of the highlights** (site/src/highlights.stet). For any board, the functions that the page asks give the holder, the squares a field goal away, the square that any next score would favor, and the squares that quarters ended on. The holder's square is the quarter's if it ends there and then. Showing those on the screen is only tested.

**Of what's private:**

- Whether a winner has collected makes no difference to the list of games, a board, a score log or anyone else's list of prizes (src/privacy.stet).
- Undoings, the record of mail, and who has turned mail off make no difference to any of those, or to the winner's own list.
- Handovers and undoings make no difference to what a mail says.
- The one function that can read a phone number gives it only to its owner or to staff.

That no other request gives those things away is only tested. Neither the proofs nor the tests cover timing, such as an open page's refreshing after each save.

## What's checked as it runs

- A score's range, and that totals never fall, whenever a scoresheet is made.
- That only staff set someone else's name, before each change is saved.

## What's only tested

Everything else is only tested. That includes all that the pages show and ask, which customer is chosen at the counter, that a grid locks itself on time, signing in, the rest of invitations, giving roles, which details a game may be given, the list of games, merging a correction with a colleague's entry, that a visitor sees nothing, and that no reply gives away an email address or a phone number. What each role may do is proved of the function that decides it, but for the calls that aren't named above, it's only tested that they ask. The tests also cover people acting at once, screens that are out of date, lost replies, crashes and restarts, and search for a request that panics. The mail about wins is compared with a plain model, and tried against a relay that's down, slow, silent or refusing. A full grid's digits are timed against one that limits its connections or stops answering at some addresses.

## Finding your way

- share/ has the grid, the draw and the scoresheet, which both sides use.
- src/ is the server. Start at state.stet, access.stet and payouts.stet. mailings.stet works out what mail is owed, letters.stet words it, and game_mail.stet sends it. allowance.stet, copy_spec.stet and privacy.stet have only proofs. src/scenes/ tests the pages with several people at once.
- site/ is the page, which starts in site/src/app.stet.

The prize desk's two lists, the list of people and a copy's report use extra/data_table. The grid doesn't, since it's a fixed board with a heading on two edges and no records to sort or filter. Nor does it use that package's cell cursor, which is for editing text. The short lists beside it are plain lists. The question before a handover is a `dialog.AlertDialog`, since one from `dialog.confirm` can vanish when the row that asked it moves or goes.

## Putting it online
Stet's pages are experimental.

For a hosting service, run `stet release --verify --target x86_64-linux-gnu` and then `stet deploy docker`, which adds a Dockerfile and out/backup. Ship everything in out/, and give it these settings. `stet doc DEPLOY BACKUPS` has the rest.
- HOST=0.0.0.0 serves other machines, and PORT is 8080 by default. HOSTS lists the names that people call it by, separated by commas, such as squares.example.com or a router's nas.lan or nas.fritz.box. The server refuses any other, apart from an address or a local name such as localhost.
- STET_BEHIND_PROXY=https says that a proxy in front of it handles TLS. With no proxy, as on a local network, set it to `none`. Passwords and cookies then travel unencrypted.
- DATA is the folder that it saves in, which has to be on a disk that lasts. After the first start, set DATA_THERE=1, so that it won't start empty if that disk is missing. Back it up with `out/backup --from FOLDER --to NEW_FOLDER`, and never with cp.
- ADMIN_EMAIL and ADMIN_PASSWORD add a manager. Use an address that's yours, since its mail can reset the password. If no manager can sign in, a new address adds another.
- SMTP is the mail relay's HOST:PORT, and SMTP_LOGIN is user:password@HOST if it needs a login. MAIL_FROM is the sender's address, and SITE_URL is where a mail's links lead. Without mail, nobody can be invited, and mail about games is dropped and isn't sent later.

While the relay is down, mail about games waits, also through a restart. If it limits its connections, mail takes turns at those that it allows. Each mail gets a minute, so a relay that stops answering at as many addresses as it allows connections makes everyone else's mail minutes late. **A crash during sending may repeat a mail,** and so may restoring a backup, which forgets what has been sent since. If the relay is given a whole mail and never answers, it isn't sent again, and the prize desk calls it unconfirmed. "Sent" means that the relay took it, since the app doesn't see a later bounce.
