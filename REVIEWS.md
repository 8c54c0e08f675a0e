# Reviews

## 2027-01-09, of dbf5abc

Two bugs were found. Neither is in claiming, copying, the draw, scoring or working out the winners.

### Bugs, worst first

**1. Inviting a newcomer at an address that's already invited shows them as the winner of someone
else's prizes, with no warning.**

- Input: Sam invites Cy Ortiz at cy@example.com. Cy never opens the app, but has square 3 in a
  finished game, and its prizes are waiting. Under People, Sam then invites Dee Walsh at that same
  address, as he might for two plumbers who give their firm's address.
- Right answer: Sam is refused, or is asked first and told that the address is Cy's. A prize is for
  the person who won it, and the counter goes by the name. If Cy had accepted, Sam would be told
  "That name or email address already has an account." Many regulars never accept.
- What it did: it said "The invitation is on its way." Square 3 of the finished game then read Dee
  Walsh, and the prize desk offered all of Cy's prizes to Dee Walsh. Cy's name had gone from People.
  The role is replaced in the same way: when a manager invited a pending manager again as a
  customer, which is the form's default, they became one. Inviting again is the only way for staff
  to send a new link, so that has to stay possible.

**2. A full grid's digits take minutes to go through a healthy relay that limits connections.** This
is minor, since every mail went in the end.

- Input: lock a game with 100 holders. The relay takes 0.3 s over each mail, and allows 3
  connections at once, answering any more with `421 4.7.0 Error: too many connections`.
- Right answer: all have gone within about a minute. That relay can take them in 10 s, or in 30 s
  one at a time. A new game closes at kickoff, so late digits arrive during play.
- What it did: 18 had gone after a minute, 42 after five and 72 after ten. The last went between 10
  and 15 minutes after the lock, by when the server had made 1,717 connections. With a limit of 10,
  80 had gone after two minutes and all within five. With 50 or no limit, all went within 10 s.

### For the owner to decide

Each of these was seen, and may be as you want it.

- **Should staff be told when a correction's mail is dropped?** Ann was mailed that she'd won Tape,
  and the score was then corrected. She was never told if the mail settings were incomplete just
  then, if the relay rejected her address, or if she was disabled and at once enabled again during
  an outage. Her win has left the prize desk, so nothing tells staff to phone her.
- **How does a regular who never accepted stop the mail?** Each mail says to turn it off on the
  account page. After a week their link has expired, and "Forgot your password?" sends them nothing.
  Staff have to invite them again, or disable them, which leaves them out of every copy.
- **Should a second copy put back a square that was given back?** Ann gave 12 back, and the manager
  copied again, which is the only way to see the report again. She had 12 again, and the report said
  only that one square was added. She isn't told until the lock, when it's too late to give it back.
- **Should every permanent refusal of a recipient drop the mail?** `552 5.2.2 mailbox full` does, and
  so does a bare `550 relay not permitted`, which is a fault in the site's settings. The desk says
  "The address was rejected", and the mail isn't sent once that's mended.
- **Is it enough that staff are trusted over second accounts?** A manager who held a square could
  invite a second address of her own as staff, and the rule about players goes by the account.

Two smaller things: if a colleague reopens a quarter and so removes the one that's being corrected,
"Keep mine" is offered and then refused with "Give one score for each quarter that has begun." And a
relay that took 70 s to greet got no mail in four minutes, where one that took 40 s did.

### What else was tried, and held

- On the built server: visitors and customers calling staff queries; control characters, emoji and
  mail headers in titles, teams and prizes; odd addresses; dates up to the year 10000; two copies
  racing eight claims, 40 times; a restart after a kill; and changing ADMIN_EMAIL and SITE_URL. With
  300 full games, the prize desk took 13 ms, and paging gave each game once.
- Against a relay on a real socket: 16 kinds of refusal, a stall at several steps, a shutdown while
  sending, and a 20-minute outage with two wins each for 30 people and two restarts. Only a kill
  during sending repeated a mail, as README.md says.
- In the page: ending, reopening, freeing, handing over and undoing while a colleague changes things;
  double presses; a slow network; a demotion with the desk open; the TV through a restart and while
  offline; and kickoffs at both clock changes in Chicago. Pictures of the phone, TV and printed
  boards showed the right holder and highlights.
