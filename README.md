# Trade Counter Squares

This is a free football squares contest for a plumbing wholesaler's regulars. Customers claim squares on a ten-by-ten grid. When the grid is locked, the digits 0 to 9 are shuffled along each team's edge, and the last digits of each quarter's score then pick the square that wins its prize.

It's a web app with its own server. Customers play on their phones, staff keep the score and hand prizes over, and a TV behind the counter can show the board. SPEC.md is the owner's brief, and NOTES.md has the rules in detail.

## Running a game

1. **Staff invite the customers** under People, where a manager also invites staff and gives roles. Each person is mailed a link to choose a password. Nobody can join by themselves.
2. **The manager sets up a game,** with its teams, its kickoff, a prize for each quarter and an allowance of squares for each customer.
3. **Customers claim squares,** or have staff do it at the counter. The manager can also copy everyone's squares from another game.
4. **The grid locks** at its closing time, or when the manager locks it. That draws the digits, and each player is mailed theirs.
5. **Staff enter the score** and end each quarter. Every screen shows who holds the quarter, who is a field goal away and who has won.
6. **Winners are mailed** about ten minutes later, and staff hand their prizes over at the prize desk.

## An example

This takes one game from an empty server to a prize that's handed over. It needs Stet, and Node 22.15 or later. Start the server from this folder:

    ADMIN_EMAIL=you@example.com ADMIN_PASSWORD=a-long-password stet run --watch

1. Open http://127.0.0.1:8081, and sign in with that address and password. You're the counter manager.
2. Under "People", choose "Invite someone". Enter Ann Lee and ann@example.com, and choose "Invite". Her link is printed in the terminal, but she can play without opening it.
3. Under "Games", choose "Set up a game". Enter Packers as the away team, Bears as the home team, Week 1 as the title and any kickoff that's a day or more away. Enter Tape, Wrench, Cutter and Torch as the prizes, and choose "Open the grid".
4. Type Ann in the field under "Claim for a customer", press Enter, and click square 1.
5. Choose "Lock the grid", and then "Lock and draw". The digits appear along the edges.
6. The digits are random, so give Ann a winning score by hand. Choose "Correct the score", enter the digit to the left of her square for the Packers and the one above it for the Bears, and choose "Save". The scoreboard says that Ann Lee is holding now.
7. Choose "End the 1st quarter", and then "End it".
8. Under "Prize desk", choose "Hand over". It asks "Hand over Tape to Ann Lee?". Choose "Hand it over", and her row reads "Collected".

To have the terminal print the mail about games too, add SMTP=log to that command.

## What's proved

The proofs take Stet's store and its sign-in at their word, and are about calls that don't panic. They go by people's accounts, and not by the names that are shown. Whatever isn't in this section is at most tested, and the next section names those parts.

**No change that the server can make breaks these rules.** It also checks them before it saves each change.

- A square has one owner, and never passes straight to another. No new claim takes someone over the allowance. A customer changes only their own squares, and staff can't claim one for themselves.
- No square changes once there are digits, or once the closing time has come by the server's clock.
- A locked game keeps its digits, teams, prizes, allowance and closing time, and can't be unlocked or deleted. A game with a claim in it keeps those terms from its closing time on.
- Only a manager sets up or locks a game, except that a grid with a claim in it can lock itself once its closing time has come.
- Only staff change a score or record a handover, and only a manager undoes one. None of them does so in a game in which their account holds a square.
- A game starts at 0 to 0. Each new score gets one log entry, which says truly what happened, who did it and when. Each undoing gets one entry too, which has the handover as it was, who undid it and when. There are no other entries, and none is ever changed or removed.
- A handover says who made it and when, isn't overwritten, and matches what the score says was won. No correction can then move that prize.
- Only its owner sets an account's phone number, or turns its mail off or on.
- Only a game's lock can start its mail. After that, each change to someone's wins restarts their ten-minute wait.
- Every square has its game, and every handover is its winner's. Rows that an older build saved are checked for this when the server starts.

**Fair requests go through.** Claiming or freeing a square, locking a grid, adding points, ending or reopening a quarter, handing a prize over and undoing that are each accepted just when the rules in NOTES.md allow it, and then save what was asked for. A correction saves only what was typed. It's accepted from staff with no square in the game if their screen is up to date, no total falls, and it leaves alone each quarter up to the last one whose prize has been handed over. Editing or deleting a game leaves the other games alone, and editing changes no square. A closing time is only set in the future, and until the lock it's never after the kickoff.

**The draw is fresh and complete.** The digits come from eight random bytes that the lock itself asks the system for, and from nothing else. Each edge has each digit once, and a score picks the one square that has its last digits.

**The right people win.** A quarter is won by the owner of the square that its closing score picks, and by nobody else. If that square is unclaimed, its prizes pass to the next quarter, and go unawarded after the fourth. No prize is won twice, and none is lost on the way.

**What the server sends is true.** A board has its game's digits, score, claims, winners and prizes. A customer's list has all their wins and no others, and the prize desk has everyone's, with the right prizes and whether they've been collected. The history of undoings goes only to staff, and has each one once, newest first, whatever the score is now. Each line of the score log is a saved entry, and a page of it skips none. From any board, the page works out the right leading square, the squares a field goal away, the square that any next score would favor and the squares that quarters ended on.

**A copy takes nothing from anyone.** It's accepted just when a manager asks, claims are open, and the other game has a claim. Just those games are offered, with the latest kickoff first. A copy fills only free squares and queues no mail. Each square goes to the person who has that number in the other game, who is an enabled customer and stays within the allowance, lowest numbers first. The report counts the added squares truly, and lists each one that was left out, with whom it was for and a reason that's true.

**A mail is written from true facts.** One about digits has all that person's squares and no others, each with its own digits. One about wins has all their wins in the game and nobody else's, and takes back just the prizes that are on record as mailed to them and are no longer theirs. Once their wait is over, such a correction is ready to send unless it's been dropped. The last check before a mail goes passes it only if it's still true, and its reader is enabled and wants mail. Its prizes then go on record as mailed.

**Private things stay out of the main replies.** Whether a winner has collected makes no difference to the list of games, a board, a score log or anyone else's list of prizes. Undoings, the record of mail and who has turned mail off make no difference to those or to the winner's own list. Handovers and undoings make none to what a mail says. The one function that can read a phone number gives it only to its owner or to staff.

**Nobody signs up.** Of the ways to add an account that src/main.stet lists by hand, the compiler checks that the server uses only two: an invitation, and the manager in its settings. Neither an invitation nor a new link changes a square, a score or a handover, and a new link sets no name or role. The compiler also checks that nothing in the page but the prize desk's question can send a handover.

## What isn't proved

Three rules are checked on every call instead. A score stays in range and its totals never fall. Only staff set someone else's name. An invitation doesn't change the name or role of an account that has a name.

The rest is only tested:

- **The pages.** That covers all that they show and ask, which customer is chosen at the counter, and that the handover question names the win that it sends and sends it only on a yes.
- **Accounts.** That covers signing in, giving roles, that only staff invite, that an address which has an account is refused, and that a new link is mailed and ends the old one. What each role may do is proved of the function that decides it, but that the calls which aren't named above ask it is tested.
- **Games.** That covers the list of games, which details a game may have and that they're saved as typed, that an edit doesn't close claims early, that moving the closing time opens an empty grid again, and that a grid locks itself on time. It also covers that every draw is about as likely, and that every bit of its random bytes counts.
- **Corrections.** That covers merging one with a colleague's entry, and accepting one that touches a quarter up to a handover and moves no prize.
- **The details in a list.** That covers looking up names, addresses, phone numbers, teams and dates, that no win is listed twice, and which reason a copy gives when several apply.
- **Sending mail.** That covers that every lock starts its mail, that players are mailed at all and on time, that a mail goes only if it passes the last check, its wording and address, when it's dropped or tried again, and what the prize desk says of it.
- **The rest of privacy.** That covers that a visitor sees nothing, and that no other reply gives away a collection, an undoing, the record of mail, an address or a phone number.

The tests include people acting at once, screens that are out of date, lost replies, crashes and restarts, and a search for a request that panics. The mail about wins is compared with a plain model, and mail is tried against relays that are down, slow, silent, refusing or short of connections. Neither the proofs nor the tests cover what timing might give away, such as an open page's refreshing after each save.

## Limits

- **The app can't tell whether two invited addresses are one person,** even cy@ and cy+1@, and each gets its own allowance. It's up to the staff to invite each regular only once, and not to invite themselves as a customer.
- An address can't be changed, and the invitation doesn't name the contest.
- Someone who hasn't accepted gets nothing from "Forgot your password?", and disabling them ends their link. Staff can choose "Send a new link" from their menu in People.
- Finished games are paged by when they were set up, and not by when they were played.
- **Restoring a backup from before a lock draws and mails new digits.**
- A crash during sending may repeat a mail, and so may restoring a backup, which forgets what has been sent since.
- Each mail gets one minute at the relay, so a relay that takes 70 seconds to greet gets none. If a relay limits its connections and stops answering at as many addresses as it allows, those fill it for a minute at a time, and everyone else's mail goes in the gaps, minutes late.
- "552 mailbox full" or a bare 550 drops a mail for good, as any rejected address does.
- Staff aren't told if a correction's mail is dropped, or if an invitation's address is rejected.
- "Sent" at the prize desk means that the relay took the mail, since the app doesn't see a later bounce.

## Putting it online

Stet's pages are experimental.

For a hosting service, run `stet release --verify --target x86_64-linux-gnu` and then `stet deploy docker`, which adds a Dockerfile and out/backup. Ship everything in out/, and give it these settings. `stet doc DEPLOY BACKUPS` has the rest.
- HOST=0.0.0.0 serves other machines, and PORT is 8080 by default. HOSTS lists the names that people call it by, separated by commas, such as squares.example.com or a router's nas.lan or nas.fritz.box. The server refuses any other, apart from an address or a local name such as localhost.
- STET_BEHIND_PROXY=https says that a proxy in front of it handles TLS. With no proxy, as on a local network, set it to `none`. Passwords and cookies then travel unencrypted.
- DATA is the folder that it saves in, which has to be on a disk that lasts. After the first start, set DATA_THERE=1, so that it won't start empty if that disk is missing. Back it up with `out/backup --from FOLDER --to NEW_FOLDER`, and never with cp.
- ADMIN_EMAIL and ADMIN_PASSWORD add a manager, and a new server has none without them. Use an address that's yours, since its mail can reset the password. **Any new ADMIN_EMAIL adds another manager** at the next start, unless that address already has an account. Earlier managers stay until they're demoted or disabled, so this is also the way back in if none of them can sign in.
- SMTP is the mail relay's HOST:PORT, and SMTP_LOGIN is user:password@HOST if it needs a login. MAIL_FROM is the sender's address, and SITE_URL is where a mail's links lead. Without mail, nobody can be invited, and mail about games is dropped and isn't sent later.

## Working on it

To check it, run `stet prove --thorough` and `stet test --thorough --scripts`, whose tests of the layout need Chromium. After changing a saved type, run `stet accept`. AGENTS.md has the project's habits.

- share/ has the grid, the draw and the scoresheet, which the server and the page both use.
- src/ is the server. Start with state.stet for what's saved and its rules, access.stet for who may do what, and payouts.stet for who wins. Most claims are in the function that they're about, and allowance.stet, copy_spec.stet and privacy.stet have only proofs.
- A game's mail falls due in mailings.stet, is worked out in mail_news.stet and is worded in letters.stet. game_mail.stet sends it through mail_relay.stet, mail_record.stet records it, and mail_status.stet reports it to the prize desk.
- site/ is the page, which starts in site/src/app.stet.
- src/scenes/ tests the pages with several people at once, and src/helpers/ has what the tests share.

The prize desk's two lists, the list of people and a copy's report use extra/data_table. The grid doesn't, since it's a fixed board with a heading on two edges and no records to sort or filter. Nor does it use that package's cell cursor, which is for editing text. The short lists beside it are plain lists. The question before a handover is a `dialog.AlertDialog`, since one from `dialog.confirm` can vanish when the row that asked it moves or goes.
