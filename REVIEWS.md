# Reviews

## 2027-01-09, of dbf5abc

Two bugs were found. Neither is in claiming, copying, the draw, scoring or working out the winners.

### Bugs, worst first

**1. Inviting a newcomer at an address that's already invited shows them as the winner of someone
else's prizes, with no warning.**

- Input: Sam invites Cy Ortiz at cy@example.com. Cy never opens the app, but has square 3 in a
  finished game, and its prizes are waiting. Under People, Sam then invites Dee Walsh at that same
  address, as he might for two plumbers who give their firm's address.
- Right answer: Sam is refused, or is asked first and told that the address is Cy's. A prize is for
  the person who won it, and the counter goes by the name. If Cy had accepted, Sam would be told
  "That name or email address already has an account." Many regulars never accept.
- What it did: it said "The invitation is on its way." Square 3 of the finished game then read Dee
  Walsh, and the prize desk offered all of Cy's prizes to Dee Walsh. Cy's name had gone from People.
  The role is replaced in the same way: when a manager invited a pending manager again as a
  customer, which is the form's default, they became one. Inviting again is the only way for staff
  to send a new link, so that has to stay possible.

**2. A full grid's digits take minutes to go through a healthy relay that limits connections.** This
is minor, since every mail went in the end.

- Input: lock a game with 100 holders. The relay takes 0.3 s over each mail, and allows 3
  connections at once, answering any more with `421 4.7.0 Error: too many connections`.
- Right answer: all have gone within about a minute. That relay can take them in 10 s, or in 30 s
  one at a time. A new game closes at kickoff, so late digits arrive during play.
- What it did: 18 had gone after a minute, 42 after five and 72 after ten. The last went between 10
  and 15 minutes after the lock, by when the server had made 1,717 connections. With a limit of 10,
  80 had gone after two minutes and all within five. With 50 or no limit, all went within 10 s.

### For the owner to decide

Each of these was seen, and may be as you want it.

- **Should staff be told when a correction's mail is dropped?** Ann was mailed that she'd won Tape,
  and the score was then corrected. She was never told if the mail settings were incomplete just
  then, if the relay rejected her address, or if she was disabled and at once enabled again during
  an outage. Her win has left the prize desk, so nothing tells staff to phone her.
- **How does a regular who never accepted stop the mail?** Each mail says to turn it off on the
  account page. After a week their link has expired, and "Forgot your password?" sends them nothing.
  Staff have to invite them again, or disable them, which leaves them out of every copy.
- **Should a second copy put back a square that was given back?** Ann gave 12 back, and the manager
  copied again, which is the only way to see the report again. She had 12 again, and the report said
  only that one square was added. She isn't told until the lock, when it's too late to give it back.
- **Should every permanent refusal of a recipient drop the mail?** `552 5.2.2 mailbox full` does, and
  so does a bare `550 relay not permitted`, which is a fault in the site's settings. The desk says
  "The address was rejected", and the mail isn't sent once that's mended.
- **Is it enough that staff are trusted over second accounts?** A manager who held a square could
  invite a second address of her own as staff, and the rule about players goes by the account.

Two smaller things: if a colleague reopens a quarter and so removes the one that's being corrected,
"Keep mine" is offered and then refused with "Give one score for each quarter that has begun." And a
relay that took 70 s to greet got no mail in four minutes, where one that took 40 s did.

### What else was tried, and held

- On the built server: visitors and customers calling staff queries; control characters, emoji and
  mail headers in titles, teams and prizes; odd addresses; dates up to the year 10000; two copies
  racing eight claims, 40 times; a restart after a kill; and changing ADMIN_EMAIL and SITE_URL. With
  300 full games, the prize desk took 13 ms, and paging gave each game once.
- Against a relay on a real socket: 16 kinds of refusal, a stall at several steps, a shutdown while
  sending, and a 20-minute outage with two wins each for 30 people and two restarts. Only a kill
  during sending repeated a mail, as README.md says.
- In the page: ending, reopening, freeing, handing over and undoing while a colleague changes things;
  double presses; a slow network; a demotion with the desk open; the TV through a restart and while
  offline; and kickoffs at both clock changes in Chicago. Pictures of the phone, TV and printed
  boards showed the right holder and highlights.

## 2027-01-09, a second review, of ad60400

This looked where the first didn't: presses with real timing in Chromium, upgrades, damaged or
restored data, and what becomes of an invitation. One new bug was found. The code hasn't changed
since the first review, so its two bugs are still open.

### Bug

**At the prize desk, a click that's meant for one winner can record another's prize as collected.**

Ann, Bo, Cy and Di each have a prize waiting, in that order, and Sam, who is staff, has the desk open
in its usual order. A row that's handed over moves down, and the next takes its place.

- Input: on a connection whose replies take 1.5 s, Sam clicks Ann's "Hand over", and clicks again
  without moving the mouse 1.7 s later. That's 0.1 s after the rows move. On a fast connection, two
  clicks or taps 0.6 s apart do the same.
- Or: as Sam moves the mouse to Bo's button, a colleague hands over Ann's prize. Sam clicks 0.2 s
  later.
- Right answer: only the prize that Sam meant is recorded, or he's stopped or asked. He had no time
  to see that the button had become someone else's, and a handover is something that he can't undo.
- What it did: each way, 3 times of 3, it recorded a prize that nobody had collected: Bo's in the
  first case, and Cy's in the second. It asked nothing, and the only word of it was the usual toast
  of success. Bo's "You won!" banner went, his prize read "Collected", and Sam was told "Only a
  manager can undo a handover."
- A quick double click (up to 0.35 s apart) counted once. After a colleague's handover, a tap, or a
  click from a mouse that was already resting on the button, was stopped at 0.6 s but not at 1.2 s.

### For the owner to decide

Each of these was seen, and may be as you want it.

- **Should a restored game draw new digits by itself?** I copied the data before a game's closing
  time, let it lock, and put the copy back. It locked again as the server started, and Cy, who had
  been mailed "Packers 8, Bears 6" for square 3, was mailed "Packers 5, Bears 2". Neither that mail
  nor the log told of an earlier draw. README.md says only that a restore may repeat a mail.
- **How should staff mend a mistyped address?** It can't be changed, and once it has a square its
  invitation can't be deleted. Whoever got the link could sign in as Cy Ortiz, with his prize
  waiting. Staff can disable that account, but a locked game's squares stay with it. If the relay
  rejects the address, staff aren't told, and People just says "Invited".
- **Should the invitation say what it's for?** Its subject is "You're invited", and its text is a
  link to choose a password and "If you didn't expect this email, ignore it." It names neither the
  shop nor the contest, though the sender of the mail about games is "Trade Counter Squares".
- **Should "Reopen" warn that it loses the quarter's score?** Ann won Q1 at 9–8, and Q2 stood at
  19–13. The question said only "It has no winner until it's ended again." Ending it again gave Q1 to
  Bo at 19–13. That second question does name Bo, and NOTES.md has the rule, but nothing points staff
  to "Correct the score".
- **Should the counter's board show the chosen customer's address?** With two Mike Smiths, I chose
  the second, clicked in the field again and pressed Enter. That chose the first, the field still
  read "Mike Smith", and the next square went to him.

Two smaller things: disabling and enabling someone who hasn't accepted ends their link, and "Forgot
your password?" then sends them nothing. And finished games are paged by when they were set up, so a
Super Bowl that was set up before 24 other finished games left the first screen as soon as it ended.

### What else was tried, and held

- Data from the first release (2d80d73), with a customer who had joined by themselves, a pending
  invitation and a handover, opened unchanged in this build. The old TV and score pad went on
  working, and old forms asked for a reload. An older build refused the newer data.
- The server refused a journal that was cut in half, emptied, removed, altered or swapped for an
  older one, and a second server on the same folder. It ran on a folder that's reached by a link.
- 30 customers made 4,850 claims and frees through three kills, the last near the closing time. The
  board had just what they'd been told, there was one draw, and each got one true mail. Two managers
  demoting each other at once, 150 times, always left one. 500 invitations all went.
- In Chromium: about 1,500 random steps on six screens; eight tabs; one account on two score pads;
  Back after signing out; a session that ends under an open dialog; double clicks on +7; six-digit
  years; odd scores and URLs; and accents and curly quotes in the customer search.
- Not tried: out/backup and the Dockerfile, since this machine's toolchain lacks what `stet deploy
  docker` needs. The restore above was of a plain copy, made while the server was stopped.
