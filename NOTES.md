# Notes

## Open questions about the spec

None.

## Rules that must always hold

Who may see and do what:

- A visitor sees only the welcome page and how to play.
- Anyone who is signed in can host a race. Until it starts, anyone who has its code can see who is
  in it, and join it.
- Only its racers can see a race once it has started, or read or write its chatter. Staff and admins
  look after accounts, and see no more of a race than anyone else.
- Only the host can start a race, call it off, add a wild tardigrade or remove someone else, and
  only before it starts. A cup's later races follow from that one start.
- Nobody is put in a race by someone else, and nobody says anything from someone else's account.
- A race has two to six racers, and nobody is in it twice. Its line-up, course and clock are fixed
  once it starts.
- **Removal.** Someone whom the host has removed is never in that race again, and its lobby tells
  them so in place of the button to join. That doesn't carry over to any other race, even its
  rematch. Someone who leaves a lobby by themselves may come back, even if the host was about to
  remove them. The host is asked to confirm before removing a person, but not a wild tardigrade.
- **The 200 starts.** Nobody starts more than 200 races in any 24 hours, rematches included. A cup
  counts as all 3 or 5 of its races at the moment that it starts, even if it ends early or its host
  leaves. So a cup that doesn't fit is refused, and its later races never are. A start that's
  refused leaves its lobby as it was.
- **Names.** Nobody can join, or be invited, under a name that's alike to another account's, even an
  invited or disabled one's, or to "You", "Admin" or a wild tardigrade's. README.md gives this
  rule's three limits.
  - Two names are alike if they're the same apart from the capitals A to Z, spaces, characters that
    aren't shown and zero-width ones. A name that has nothing else is refused as an empty one is.
  - A name that's taken is refused before any mail is sent, and again with the code, since asking
    for a code doesn't reserve it. The code can then be used with another name. A visitor may learn
    that a name is in use, but nothing else about its account.
  - An address can be invited again under the name that it has, even if an older account shares it.
    Withdrawing an invitation frees its name.
  - A name is shown to others without any control characters or direction marks that it has.

The race:

- The weather is settled when the host starts the race or its cup, and never changes.
- Until the race is over, nobody, even the host, is told a coming day's weather unless it's one of
  their own glimpses. No two racers glimpse the same day.
- Whenever I'm awake, I walk or I sleep for one to four days. While I'm asleep, I can't choose. A
  choice is final, so a sleep can't be shortened.
- My rivals aren't told what I chose until the day has passed, or how long my sleep is until I wake.
  If the race ends first, they're never told.
- Walking on a wet day moves me one step, and waking on one moves me twice the days that I slept.
  Walking or waking on a dry day moves me back one step, but never behind the start.
- A day doesn't pass until everyone who is awake has chosen. When everyone is asleep, the race skips
  ahead to the next day on which someone has a choice.
- Neither a race nor a cup's break ever waits for a wild tardigrade, or for someone who has left.
- Nobody chooses for me but instinct, and only if my time has run out or I've left the race.
- Each day's clock gives the full time, and nobody can move its deadline.
- A race is finished just when its game is over, and its places are that game's. It's then kept for
  good, and its story and its result never change.
- A bet that the story gives is just the one that its racer made.
- **Leaving.** Someone who leaves a race that has started can't come back. Leaving a cup, in a race
  or a break, is leaving all of it, even for its host.
  - Instinct plays on and scores for them, and they can still watch and chat. If everyone has left,
    the rest is played at once.
  - Races won before leaving stay wins in their record. Later ones and the cup aren't, though the
    screen still announces whoever is first, and they count in head-to-heads by where instinct
    finished.
- **Holding a result back.** A screen holds a race's result back from when that race ends until its
  last days have gone by there. Meanwhile, only the days so far and the chatter can hint at it.
  - The screen and its title are the same whether a cup has ended or goes on. The standings leave
    that race out, and there's no break, Ready, rematch button, button to leave or "Your move!". So
    someone whose request to leave arrives just after a cup's end isn't told that it was too late.
  - An earlier race's tab holds all that back too, and says "Race 2 has finished.", with a "Back to
    race 2" button that shows the result.
  - A screen that's opened afterwards, or was already looking back, has no days to play, and holds
    nothing back. Nor does "Watch it again".

A cup, each of whose races has all the rules above:

- The standings are exactly what the cup's finished races give, each counted once.
- A cup's races run one at a time, with the same racers, seats, course and clock, and none starts
  after it has ended.
- No break ends before everyone still racing is ready or its time is up.
- Ready is final, and counts only for the break that it was pressed in.

## Other rules that a racer would notice

Finding and hosting a race:

- "Race code" takes a code or a link. It ignores everything from the first "?" or "#", and then any
  slashes at the end. In the code, it ignores capitals, spaces, no-break spaces, hyphens, en dashes
  and em dashes.
- A lobby shows whether it's for one race or a cup, and joining a cup is joining all of its races.
- Nobody hosts more than 10 unfinished races at once. An unfinished cup is one, also in a break. One
  that its host has left isn't counted.
- Any racer can ask for a rematch, and hosts it. It has the same course, clock, number of races and
  wild tardigrades. The others choose whether to join, and no seats are kept for them. A cup has
  none until it's over.
- A racer is offered a rematch that's gathering only if its host isn't disabled, and they're in it
  or could join it. Of several, those that they're in come first, and then the one that was opened
  earliest. With none, the button says "Race again", and opens one that they host. What holds when
  it's pressed decides, and its words may be up to two seconds behind.

During a race, and after it:

- A choice is refused if it was made for a day that has since passed, or for a cup's earlier race.
  So is a Ready for a break that's over.
- A countdown goes by the server's time, even on a device whose clock is wrong.
- A race keeps its latest 100 remarks, of up to 200 characters each.
- Once a race is over, its racers are shown the whole season's weather, and who had glimpsed which
  days. Someone who knew instinct's method could work out from those how long a sleep of instinct's
  was to be.
- From when a race's result appears, and in "Watch it again", each "curled up" line in its story
  gives the bet, even if instinct made it: "Bo curled up for 4 days, betting on day 10." It adds
  "(glimpsed)" if that racer had glimpsed that day, wet or dry. A sleep that never ended gives its
  bet only to its sleeper, so a wild racer's gives it to nobody.

A cup's screen:

- A cup's link leads to its latest race, and it has one chatter. Its racers can look back at its
  earlier races. Every open screen moves on when the next race starts, even one that's looking back
  or holding a result back.
- While someone is looking back and the latest race awaits their choice, a notice that stays in view
  says "It's your move in race 2.", with its countdown. "Back to race 2" takes them to their choices.
  The notice comes and goes by itself, and isn't shown if they've chosen, are asleep or have left.
- If a cup ends early, its announcement adds "Nobody could catch up, so the cup ended after race 2."

The home screen:

- It lists all of someone's unfinished races, and their latest eight results. A cup is one row, and
  one of the eight.
- A break that's waiting for someone sorts with their moves, and the tab's title says "Your move!".
- The record counts each of a cup's races as soon as that race is finished, and the cup when it ends.
