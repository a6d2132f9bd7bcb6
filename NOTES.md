# Notes

## Open questions about the spec

None.

## Rules that must always hold

Who may see and do what:

- A visitor sees only the welcome page and how to play.
- Anyone who is signed in can host a race. Anyone who has its code can see who is in it and join
  it, until it starts, but someone whom its host has removed is never in that race again.
- Only its racers can see a race once it has started, or read or write its chatter. Staff and admins
  look after accounts, and see no more of a race than anyone else.
- Only the host can start a race, call it off, add a wild tardigrade or remove someone else, and
  only before it starts. A cup's later races follow from that one start.
- Nobody starts more than 200 races in any 24 hours, rematches included. A cup counts as all 3 or 5
  of its races at the moment that it starts, even if it ends early.
- Nobody is put in a race by someone else, and nobody says anything from someone else's account.
- Nobody can join, or be invited, under a name that's alike to another account's, even an invited or
  disabled one's, or to "You", "Admin" or a wild tardigrade's. Two names are alike if they're the
  same apart from the capitals A to Z, spaces, characters that aren't shown and zero-width ones.
  README.md gives this rule's three limits.
- A visitor may learn that a name is in use, but nothing else about its account.
- A race has two to six racers. Nobody is in it twice, and its line-up is fixed once it starts.
  So are its course and its clock. Someone who leaves after that can't come back.

The race:

- The weather is settled when the host starts the race or its cup, and never changes.
- Until the race is over, nobody, even the host, is told a coming day's weather unless it's one of
  their own glimpses. No two racers glimpse the same day.
- Whenever I'm awake, I walk or I sleep for one to four days. While I'm asleep, I can't choose.
- A choice is final, so a sleep can't be shortened.
- My rivals aren't told what I chose until the day has passed, or how long my sleep is until I wake.
  If the race ends first, they're never told.
- Walking on a wet day moves me one step, and waking on one moves me twice the days that I slept.
- Walking or waking on a dry day moves me back one step, but never behind the start.
- A day doesn't pass until everyone who is awake has chosen. When everyone is asleep, the race skips
  ahead to the next day on which someone has a choice.
- A race never waits for a wild tardigrade, or for someone who has left.
- Nobody chooses for me but instinct, and only if my time has run out or I've left the race.
- Each day's clock gives the full time, and nobody can move its deadline.
- A race is finished just when its game is over, and its places are that game's.
- Once a race is over, its story and its result never change.
- A bet that the story gives is just the one that its racer made.
- While my screen holds a result back, only the days so far and the chatter can hint at it.

A cup, each of whose races has all the rules above:

- The standings are exactly what the cup's finished races give, each counted once.
- A cup's races run one at a time, with the same racers, seats, course and clock, and none starts
  after it has ended.
- No break ends before everyone still racing is ready or its time is up.
- A break never waits for a wild tardigrade, or for someone who has left.
- Ready is final, and counts only for the break that it was pressed in.

## Other rules that a racer would notice

- Today's weather isn't known when you choose, unless you've glimpsed it. Everyone who is awake
  chooses in secret, and then the day's weather is shown.
- Waking takes up the day. Someone who chooses a sleep of 3 on day 5 sleeps through days 5, 6 and 7,
  wakes on day 8, and next chooses on day 9.
- Every week of a season has exactly three wet days, in a random order.
- Each racer glimpses two days of every week, or one if there are more than three racers.
- The Pebble is 14 steps and 3 weeks, the Log is 20 steps and 4 weeks, and the Old Wall is 30 steps
  and 6 weeks.
- The race ends on the first day that someone reaches the finish, or else after the season's last
  day. Whoever is furthest wins, counting steps past the finish, and racers who are level share a
  place.
- Once a race is over, its racers are shown the whole season's weather, and who had glimpsed which
  days. The length of a sleep that never ended is shown only to its sleeper, though someone who knew
  instinct's method could work out one of instinct's from those glimpses.
- From when a race's result appears, and in "Watch it again", each "curled up" line in its story
  gives the bet: "Bo curled up for 4 days, betting on day 10." It adds "(glimpsed)" if that racer had
  glimpsed that day, wet or dry. That goes for instinct's choices too, and for any race that's over,
  however old. A rival's sleep that never ended has no bet, even if the rival is wild.
- A sleep has to end within the season.
- A choice that was made for a day that has since passed, or for a cup's earlier race, is refused.
- Each day on which a person has a choice has a clock, of 1 minute, 10 minutes or 24 hours. When it
  runs out, instinct chooses for whoever hasn't. The countdown goes by the server's time, even on a
  device whose clock is wrong.
- Instinct also plays the wild tardigrades, and anyone who leaves a race that has started. It knows
  only what that racer would know.
- Someone who has left can still watch and chat, but the race isn't a win in their record. It
  counts in their head-to-heads, by where instinct finished.
- The host is asked to confirm before removing a person, but not a wild tardigrade. The lobby then
  tells that person so, in place of the button to join. Once the race starts, they're a stranger to
  it like any other. A removal doesn't carry over to any other race, even this one's rematch.
- "Race code" takes a code or a link. It ignores everything from the first "?" or "#", and then any
  slashes at the end. In the code, it ignores capitals, spaces, no-break spaces, hyphens, en dashes
  and em dashes.
- Someone who leaves a lobby by themselves may come back, even if the host was about to remove them.
- Nobody hosts more than 10 unfinished races at once. An unfinished cup is one, also in a break.
  One that its host has left isn't counted, though its starts still count toward their 200.
- A start stops counting toward the 200 when it's 24 hours old, and those from before there was a
  limit don't count. A start that's refused leaves its lobby as it was, and its host can still open
  races, and join and play other people's. Finished races are kept for good.
- The home screen lists all of someone's unfinished races, and their latest eight results.
- A name that's taken is refused before any mail is sent, and again with the code, since asking for
  a code doesn't reserve it. The code can then be used with another name.
- An address can be invited again under the name that it has, even if an older account shares it.
  Withdrawing an invitation frees its name.
- A name that has only spaces and invisible characters is refused as an empty one is.
- A name is shown to others without any control characters or direction marks that it has.
- A race keeps its latest 100 remarks, of up to 200 characters each.
- Any racer can ask for a rematch, and hosts it. It has the same course, clock, number of races and
  wild tardigrades, and the others choose whether to join. A cup has none until it's over.
- A rematch keeps no seats for the first race's racers. A racer is offered one that's gathering only
  if its host isn't disabled, and they're in it or could join it. Of several, those that they're in
  come first, and then the one that was opened earliest. With none, the button says "Race again", and
  opens one that they host. What holds when it's pressed decides, and its words may be up to two
  seconds behind.

Cups:

- A host chooses one race, a cup of 3 or a cup of 5. The lobby shows which, and joining is joining
  all of its races. Each begins at step 0, with its own weather and glimpses.
- A finished race gives a racer, wild or not, 2 points for each rival that they placed ahead of, and
  1 for each that they were level with.
- Standings go by points, and then by the total of each race's final steps, counting those past the
  finish. Racers who are level on both share a place.
- A cup ends after its last race, or sooner once the leader is ahead of every rival by more points
  than one racer could score in the races left. Everyone who is first wins it.
- If a cup ends early, its announcement adds "Nobody could catch up, so the cup ended after race 2."
- After a race that doesn't end the cup, there's a break. The next race starts once everyone is
  ready, or when the break has lasted the time for one choice. A Ready for a break that's over is
  refused.
- Leaving, in a race or a break, is leaving the whole cup, even for the host. Instinct plays on and
  scores. Races won before leaving stay wins in the record, but later ones and the cup aren't,
  though the screen still announces whoever is first. If everyone has left, the rest is played at
  once.
- A cup's link leads to its latest race, and it has one chatter. Its racers can look back at its
  earlier races. Every open screen moves on when the next race starts, even one that's looking back
  or holding a result back.
- While someone is looking back and the latest race awaits their choice, a notice that stays in view
  says "It's your move in race 2.", with its countdown. "Back to race 2" takes them to their choices.
  The notice comes and goes by itself, and isn't shown if they've chosen, are asleep or have left.
- While a race's last days go by on a screen, and until its result appears, the screen and its title
  are the same whether the cup has ended or goes on. Its standings leave that race out, and it has no
  break, Ready, rematch button, "Leave the cup" or "Your move!". So someone whose request to leave
  arrives just after the cup's end isn't told that it was too late.
- An earlier race's tab holds all that back too, and says "Race 2 has finished.", with the same
  "Back to race 2" button. A screen that was already looking back has no days to play, so it changes
  at once. "Watch it again" leaves the standings alone.
- A cup that doesn't fit in its host's 200 starts is refused. Its later races never are.
- A cup is one row on the home screen, and one of the eight results. A break that's waiting for
  someone sorts with their moves, and the tab's title says "Your move!".
- The record counts each of a cup's races as soon as that race is finished, and the cup when it ends.
