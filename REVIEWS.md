# Reviews

## 2027-01-09, at 72d2bc6

One small bug, on the page. I found none in how a race is played, scored, saved or kept secret.

### Bug

**1. A cup's screen gives away who won a race before its result appears.**

- Input: Ann and Bo play a cup of 3 on the Pebble, in the tests' usual weather. Bo wins race 1, by
  16 to 14. (Sleeping 4 and 4 gives 16, and sleeping 2, 4 and 1 gives 14.) Bo's screen is open as
  race 2 ends, and while it says "The days go by…" he presses the "Race 1" tab. Play that twice,
  with Bo winning race 2 by 16 to 14, and then with Ann winning it.
- Right answer: the tab doesn't tell him how race 2 ended. NOTES.md says "Going to an earlier race's
  tab meanwhile doesn't give it away."
- What it did: the standings and the champion were held back, but the rest wasn't. When Bo had won,
  the tab offered "Race again", so the cup was over, which only his winning could bring about. When
  Ann had won, it said "Race 3 starts in 10:00" and offered "Ready". Either stands beside standings
  that have no race 2.
- There are two smaller signs without pressing any tab, while the days still go by. When Bo had won,
  "Leave the cup" had already gone. When Ann had won, it stayed, and the title said "Your move!".

### For the owner to decide

These are gaps that README.md or NOTES.md names. I tried each.

- **Many finished stories have a line with no bet.** This is the open question in NOTES.md. If Ann
  sleeps 4 and 4, and Bo sleeps 2, walks, and sleeps 3 and 3, her day 9 says only "Bo curled up.",
  though the ticket asks for a bet on each such line. It's common: with instinct playing the Log,
  someone was asleep at the end of 48 of 90 races of two, and 85 of 90 races of six.
- **A rival can still pass for someone else.** "Аnn" with a Cyrillic А joined beside "Ann", and
  "Yоu" with a Cyrillic о joined too. Only the seat's color tells the two Anns apart in the chatter,
  and Ann's story had "You walked and gained 1 step." twice in one day. "Émile" can also be invited
  beside "émile", or beside an "Émile" whose accent is typed separately.
- **A friend can be shut out of a rematch.** After a race of Ann, Bo and four wild racers, Ann opens
  the rematch and adds a fifth. Bo is told that it's full, and can't open another while hers is
  gathering. Someone whom she removes from it is likewise still offered "Join Ann's rematch", and is
  then refused.

### What I tried

- **The built server, against a separate model of the rules:** 150 random races and cups, 437 races
  in all, on every course with two to six racers. Everyone sent two choices, or two Readys, at once.
  People left at random, and the server was killed and restarted 28 times. The deal, what each racer
  was told, saved choices, endings, standings and records all agreed.
- **Edges:** a stranger and an admin on a running cup, races and sleeps out of range, the 101st
  remark, a cup that just fits in the 200 starts and one that doesn't, and a restart after two
  deadlines had gone by. With 200 races, the home screen's queries each took under 1 ms.
- **Accounts:** 24 odd names, joining with an invited address, inviting a member or an invited admin
  again, withdrawing someone who has accepted, and an ADMIN_EMAIL that's already in use.
- **The page:** a tab that's offline or hidden as a cup goes on, a Ready that's 15 minutes late,
  other calls by the last racer who isn't ready, double presses, a half-typed remark as the race
  starts, and pictures at 320 and 1200 pixels with long, Arabic and HTML-like names.
