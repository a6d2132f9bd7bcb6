# Reviews

## 2027-01-09, at 72d2bc6

One small bug, on the page. I found none in how a race is played, scored, saved or kept secret.

### Bug

**1. A cup's screen gives away who won a race before its result appears.**

- Input: Ann and Bo play a cup of 3 on the Pebble, in the tests' usual weather. Bo wins race 1, by
  16 to 14. (Sleeping 4 and 4 gives 16, and sleeping 2, 4 and 1 gives 14.) Bo's screen is open as
  race 2 ends, and while it says "The days go by…" he presses the "Race 1" tab. Play that twice,
  with Bo winning race 2 by 16 to 14, and then with Ann winning it.
- Right answer: the tab doesn't tell him how race 2 ended. NOTES.md says "Going to an earlier race's
  tab meanwhile doesn't give it away."
- What it did: the standings and the champion were held back, but the rest wasn't. When Bo had won,
  the tab offered "Race again", so the cup was over, which only his winning could bring about. When
  Ann had won, it said "Race 3 starts in 10:00" and offered "Ready". Either stands beside standings
  that have no race 2.
- There are two smaller signs without pressing any tab, while the days still go by. When Bo had won,
  "Leave the cup" had already gone. When Ann had won, it stayed, and the title said "Your move!".

### For the owner to decide

These are gaps that README.md or NOTES.md names. I tried each.

- **Many finished stories have a line with no bet.** This is the open question in NOTES.md. If Ann
  sleeps 4 and 4, and Bo sleeps 2, walks, and sleeps 3 and 3, her day 9 says only "Bo curled up.",
  though the ticket asks for a bet on each such line. It's common: with instinct playing the Log,
  someone was asleep at the end of 48 of 90 races of two, and 85 of 90 races of six.
- **A rival can still pass for someone else.** "Аnn" with a Cyrillic А joined beside "Ann", and
  "Yоu" with a Cyrillic о joined too. Only the seat's color tells the two Anns apart in the chatter,
  and Ann's story had "You walked and gained 1 step." twice in one day. "Émile" can also be invited
  beside "émile", or beside an "Émile" whose accent is typed separately.
- **A friend can be shut out of a rematch.** After a race of Ann, Bo and four wild racers, Ann opens
  the rematch and adds a fifth. Bo is told that it's full, and can't open another while hers is
  gathering. Someone whom she removes from it is likewise still offered "Join Ann's rematch", and is
  then refused.

### What I tried

- **The built server, against a separate model of the rules:** 150 random races and cups, 437 races
  in all, on every course with two to six racers. Everyone sent two choices, or two Readys, at once.
  People left at random, and the server was killed and restarted 28 times. The deal, what each racer
  was told, saved choices, endings, standings and records all agreed.
- **Edges:** a stranger and an admin on a running cup, races and sleeps out of range, the 101st
  remark, a cup that just fits in the 200 starts and one that doesn't, and a restart after two
  deadlines had gone by. With 200 races, the home screen's queries each took under 1 ms.
- **Accounts:** 24 odd names, joining with an invited address, inviting a member or an invited admin
  again, withdrawing someone who has accepted, and an ADMIN_EMAIL that's already in use.
- **The page:** a tab that's offline or hidden as a cup goes on, a Ready that's 15 minutes late,
  other calls by the last racer who isn't ready, double presses, a half-typed remark as the race
  starts, and pictures at 320 and 1200 pixels with long, Arabic and HTML-like names.

## 2027-01-09, again, at 8b367ba

I found no new bug. The code hasn't changed since the review above, so its bug is still open.

### For the owner to decide

I saw each of these. None breaks a rule in SPEC.md, README.md or NOTES.md.

- **Someone who is looking back at a cup's earlier race can lose their turn.** With a 1-minute
  clock, Ann presses "Race 1" during race 2, and Bo and Cy choose. Her screen has no clock and
  nothing to say that they're waiting. Only the browser tab's title says "Your move!", and a phone
  hides that. A minute later instinct had put her to sleep, and her screen still said nothing.
- **Disabling an account leaves its races waiting for it.** After staff disabled Ann, her race with
  a 24-hour clock still waited for her choice, and its host couldn't remove her. A rematch that she
  had opened was still offered to Bo. He could join it, but not start it, call it off or open
  another, and a lobby never expires.
- **Races that a host has left still count toward their ten.** Cy starts ten cups with Bo and leaves
  each. He's then told "You're hosting 10 races already. Finish one, or call one off.", and can do
  neither until Bo or the clock ends one.
- **Li Chen can't join under that name,** since without its space it's the wild racer Lichen's. The
  form says "That name is taken." So it does for Eve, if she has been invited as Eve and fills in
  the form with that same address, and it doesn't mention her invitation.
- **"Race code" refuses some pasted links that open the race in the address bar,** such as one that
  ends in "/" or "?fbclid=…". It also refuses a code with an en dash or a no-break space.

### What I tried

The review above compared the server with a model, so I looked mostly at the page, in Chromium
against the built server, and at running that server.

- **The page, against a separate model:** 89 random races, single and in cups, on every course with
  two to six people. I read the story and its bets, the track, the almanac and the odds on 1,739
  live days and 592 replayed ones. I read the places and standings after each race, and on 52 looks
  back. All agreed.
- **Interruptions:** a question that's open as its racer leaves or its race starts or ends, Back and
  Forward between a race and its rematch, a second remark typed while the first is being sent,
  looking back while offline, a session that ends with a move picked, a kill under an open screen,
  eight windows of one browser, and a double press on "Skip ahead".
- **Looks:** pictures at 360, 720 and 980 pixels, dark mode, 200 letters with no space in the
  chatter, and browsers set to German, Arabic and Japanese.
- **Accounts:** a mailed code in capitals and spaces, a wrong one, an older one, a password that's
  too short, a disabled person's open tab, staff acting on an invited admin, a call from another
  site, and the first HTML that a racer, an admin and a visitor are sent.
- **Invisible characters in names:** of about 79,000 characters drawn after "Ann", 608 showed
  nothing. All were refused, except five that Unicode hasn't assigned, such as U+FB37.
- **Size:** with 12,000 races and 60 rivals, one person's list of races took 55 ms and their record
  31 ms. The data took 52 MB, and a restart took 0.2 s. All of 300 one-minute clocks that ran out
  together moved on.
- **The data folder:** a file cut short and a second server on the same folder, each of which was
  refused or reported, and the story and rematch of a race that was saved before there were cups.
- **Not tried:** out/backup and the Dockerfile, since this toolchain can't run `stet deploy docker`.
  `stet release --verify` built and passed, but lacks the tool that verifies.
