# Wake Me When It Rains

This is a web game in which two to six friends race through moss as tardigrades, the tiny animals that survive a dry spell by curling up. Friends join by a link or a code, and play together or over several days. Wild tardigrades can fill the empty seats, so you can also play alone.

## The game
Each race has a hidden season of wet and dry days. Every week has exactly three wet days, in a random order. Each racer privately *glimpses* two days of every week, or one if there are more than three racers. An almanac shows what you know and the odds that follow from it, and you can bluff about it in the chatter.

**Each day,** everyone who is awake chooses in secret, and then that day's weather is shown. You either walk, or sleep for one to four days. A sleep can't be shortened, and has to end within the season.
- On a wet day, walking gains one step, and waking gains twice the days that you slept.
- On a dry day, walking or waking loses one step, though you never go behind the start.
- Waking takes up the day. If you choose a sleep of 3 on day 5, you sleep through days 5, 6 and 7, wake on day 8, and next choose on day 9.

**A race ends** on the first day that someone reaches the finish, or else after the season's last day. Whoever is furthest wins, counting steps past the finish, and racers who are level share a place. You can then watch it again, read everyone's bets in its story or ask for a rematch, and it goes in your head-to-head record.

**The host chooses** the course and the clock. The Pebble is 14 steps and 3 weeks, the Log is 20 steps and 4 weeks, and the Old Wall is 30 steps and 6 weeks. The clock gives 1 minute, 10 minutes or 24 hours for each choice. When it runs out, a program called *instinct* chooses for whoever hasn't. Instinct also plays the wild tardigrades and anyone who leaves, and knows only what that racer would know.

**A cup** is 3 or 5 races, which the host can choose in place of one. Each begins at step 0, with its own weather and glimpses.
- A race gives each racer, wild or not, 2 points for every rival behind them, and 1 for every rival who is level.
- The standings go by points, and then by the total of each race's final steps. Racers who are level on both share a place, and everyone who is first at the end wins the cup.
- Between races there's a *break*, which lasts until everyone is ready, or for the time of one choice.
- A cup ends early once its leader is ahead of every rival by more points than one racer could score in the races left.

NOTES.md has the finer rules.

## Running it
    stet run --watch    # serves it at http://127.0.0.1:8081
    stet test           # needs Node 22.15 or later and Chromium, and Python 3 for --scripts
    stet prove

It starts with no settings and no data. Create an account, and `stet run` prints the code that would be mailed to you. A built server also starts without settings, but nobody can join it until SMTP is set, as below, or to `log` to print the mail.

## What's proved
These hold for every call that returns. They take Stet's store, the server's clock and who is signed in on trust. They also take the lengths of courses, clocks and cups from share/courses.stet, so they wouldn't catch a wrong number there.

Some words that they use: *instinct* is the program that plays for wild racers, and for people who have left or run out of time. A racer's *outlook* is what the server tells them of a race. A *break* is the pause between two of a cup's races.

The game:

- **Every step is counted right.** A wet walk gains one step, a wet waking gains twice the days slept, and a dry walk or waking loses one, but never goes behind the start. Everyone's outlook gives the same positions.
- **A race ends on the first day that someone reaches the finish,** even in the middle of a skip, or else with the season. Whoever is further is placed higher, and racers who are level share a place.
- **A racer who is awake, and has time left, can make any choice that fits in the season,** and that's the choice that's saved. A racer who has chosen or is asleep can't. No day passes until everyone who is awake has chosen, and the race skips any day on which everyone is asleep.
- **A bet is just the one that its racer made.** It has that sleep's length and waking day, and is marked as glimpsed just if that racer had glimpsed that day. No bet is given while the race is running. Afterwards every sleep has one, except a rival's that the race's end cut short. Putting it into the story's words, on the right line, is only tested.
- **A cup is scored right.** In each race, a racer gets 2 points for each rival behind them and 1 for each who is level. Places go by points and then steps. A cup's screen is sent those standings. Holding the latest race back until its result appears, and with it whether the cup goes on, is only tested.

For every change to what's saved, even by code that's added later:

- **The weather never changes, and no sleep is shortened or choice taken back.** Nothing changes in a race that's over, apart from its chatter.
- **A race is marked as over just when it has ended, and with the right places.** A new release also tests this on the data that it starts with.
- **Nobody chooses for you but instinct,** and only if you've left or your time has run out. Running out of time costs you just that one choice. Each day gets a full clock, which nobody can move. No day begins by waiting for a wild racer or someone who has left. That a day also stops waiting for someone who leaves during it is only tested.
- **Only its host starts a race or calls it off.** It starts with two to six racers, on the course that its lobby shows. People join by themselves, and only the host removes others.
- **Nobody starts more than 200 races in 24 hours.** Each race that a cup plays is counted, once.
- **Someone whom the host has removed is never in that race again.** Nobody is listed as removed for leaving by themselves, or for being removed from another race.
- **Once a race has started, its racers are fixed.** They can hand their own seat over to instinct by leaving, and then can't come back.
- **A cup has one result for each of its finished races,** with that race's places and steps. A result never changes.
- **A cup's races run one at a time,** with the same racers, seats, course and clock, and nobody chooses in one before it begins. The cup ends with its last race, or as soon as its leader can't be caught, and no race starts after that.
- **No break ends before everyone still racing is ready or its time is up.** A break gets a full clock, which nobody can move, and never waits for a wild racer or someone who has left. Nobody is made ready by someone else, or stops being ready, and a Ready counts only for the break that it was pressed in.
- **Nobody is given a name that's alike to another account's,** or to "You", "Admin" or a wild tardigrade's, or that shows as nothing. "Accounts" below has the limits. Which names count as alike, or as nothing, is only tested, and so is that every account keeps a saved name.
- **Nobody speaks from someone else's account, or in a race that they aren't in.** No remark is replaced, and a race keeps its latest 100 unless its host calls it off.

These rules go by who made a call, and not by which button they pressed. So they stop anyone else from acting for you, but wouldn't stop new code from taking any call of yours as joining, choosing, leaving or being ready.

Secrets:

- **A racer's outlook has the true weather** of the days that have passed and the days that they glimpsed, and of no others until the race is over.
- **What you're sent doesn't depend on what's secret from you:** the coming weather that you haven't glimpsed, what your rivals have chosen until it happens, and the length of a rival's sleep that the race's end cut short. You do see whether they've chosen. This covers a race's screen, a look back at a cup's earlier race, your list of races, and the reply when you choose, press Ready or leave, even if it's a refusal. For a race that you aren't in, or a cup's race that hasn't begun, all of its weather and choices count as secret.
- **Instinct can't cheat.** Its choice doesn't depend on anything that's secret from the racer that it plays for.
- **No other call can open a race's secrets,** unless it goes through one of those calls, the start of a race, the clock's job or the caller's own outlook.

The proofs about secrets compare one call at a time, and say nothing of how long it takes. They don't cover the reply to starting a race. Nor would they stop new code that saved a secret somewhere else, or that played on or edited a copy of the saved data to see what's coming. Leaks like those are only tested for, by playing a few scenes twice with different secrets and comparing the replies. What rivals do still hints at what they've glimpsed, which is the game. Whoever runs the server can read its secrets from the disk, including the weather of a cup's later races, which is dealt when the cup starts.

Two rules are checked on every change, which isn't saved if it breaks one: nobody is in a race twice, and only staff can set someone else's name.

Everything else is only tested. That includes:

- the fairness of the deal, the odds, and how well instinct plays
- that a race or a break moves on when its time is up, and that a choice is refused after its day or its deadline
- that any request other than a choice is accepted, such as a start below the limit of 200
- that a race's screen is sent the right race's outlook and result, and all that the page shows
- which rematch is offered, the limit of ten hosted races, and reading a typed code or link
- the home screen's places, the record, and whose name is shown beside what
- what strangers are refused, and who can read chatter
- that a name which is taken gets no mail, and gives nothing else away

## Reading the code
- share/ has what both sides use: how a tardigrade moves, the courses, what one racer knows, the odds, and which names are alike.
- src/game.stet is the game, and is the place to start. src/race.stet is a race or a whole cup, and src/cup.stet scores a cup. src/state.stet has what's saved and its rules, src/access.stet says who may see and do what, and src/privacy.stet proves that replies keep the secrets. lobby, turns, races, chatter and home.stet export what the page calls.
- site/src/ is the page. A race's screen is board.stet.
- The .tests files are the tests. Their scenes are played in the weather of src/known_luck.tests. test/older_data.py starts the built server on data that earlier builds saved.

The page uses Stet's look, icons, avatar, dialog, tabs, toasts, relative_time and data_table. The almanac is a calendar and the result is a short ranked list, with no columns to head or sort, so neither is a data_table. The clock counts seconds down to a deadline, which relative_time's words don't. The notice that calls a racer back from a cup's earlier race isn't a toast, since it holds that clock, and has to stay for just as long as they're wanted.

## Accounts
Anyone can join, with a code that's mailed to their address, unless share/joining.stet says otherwise. Invitations and forgotten passwords go by mail too. Races need no admin. If there is one, they give roles at /people, and admins can demote or disable each other. Staff can invite members and disable them. Neither role sees any more of a race.

A running race waits out a disabled racer's clock, as it does anyone's, and then instinct chooses for them. A rematch isn't offered while its host is disabled, though its link and code still work.

Nobody can join or be invited under a name that's alike to another account's, as NOTES.md defines it. That has three limits:
- Accounts that were saved before this rule keep their names and work as before, even if those are alike.
- An admin who is added from the settings is always named "Admin", so there can be several.
- Lookalike letters from other alphabets aren't caught, such as a Cyrillic "а" in "Sam". Nor is an accented letter that's typed as a letter and a separate accent.

## Putting it online
For a hosting service, run `stet release --verify --target x86_64-linux-gnu` and then `stet deploy docker`, which adds a Dockerfile and out/backup. Ship everything in out/, and give it these settings. `stet doc DEPLOY BACKUPS` has the rest.
- HOST=0.0.0.0 serves other machines, and PORT is 8080 by default. HOSTS lists the names that people call it by, separated by commas, such as notes.example.com or a router's nas.lan or nas.fritz.box. The server refuses any other, apart from an address or a local name such as localhost.
- STET_BEHIND_PROXY=https says that a proxy in front of it handles TLS. With no proxy, as on a local network, set it to `none`. Passwords and cookies then travel unencrypted.
- DATA is the folder that it saves in, which has to be on a disk that lasts. After the first start, set DATA_THERE=1, so that it won't start empty if that disk is missing. Back it up with `out/backup --from FOLDER --to NEW_FOLDER`, and never with cp.
- ADMIN_EMAIL and ADMIN_PASSWORD add an admin. Use an address that's yours, since its mail can reset the password. If no admin can sign in, a new address adds another.
- SMTP is the mail relay's HOST:PORT, and SMTP_LOGIN is user:password@HOST if it needs a login. MAIL_FROM is the sender's address, and SITE_URL is where a mail's links lead.

If your data was saved before there were cups, back it up first. It's upgraded at the first start, and an earlier build can't open it after that.
