# Wake Me When It Rains

This is a web game in which two to six friends race through moss as tardigrades, the tiny animals that survive a dry spell by curling up. Friends join by a link or a code, and play together or over several days. Wild tardigrades can fill the empty seats, so you can also play alone.

## The game
Each race has a hidden season of wet and dry days. Every week has exactly three wet days, in a random order. Each racer privately *glimpses* two days of every week, or one if there are more than three racers. An almanac shows what you know and the odds that follow from it, and you can bluff about it in the chatter.

**Each day,** everyone who is awake chooses in secret, and then that day's weather is shown. You either walk, or sleep for one to four days. A sleep can't be shortened, and has to end within the season.
- On a wet day, walking gains one step, and waking gains twice the days that you slept.
- On a dry day, walking or waking loses one step, though you never go behind the start.
- Waking takes up the day. If you choose a sleep of 3 on day 5, you sleep through days 5, 6 and 7, wake on day 8, and next choose on day 9.

**A race ends** on the first day that someone reaches the finish, or else after the season's last day. Whoever is furthest wins, counting steps past the finish, and racers who are level share a place. You can then watch it again, read everyone's bets in its story or ask for a rematch, and it goes in your head-to-head record.

**The host chooses** the course and the clock. The Pebble is 14 steps and 3 weeks, the Log is 20 steps and 4 weeks, and the Old Wall is 30 steps and 6 weeks. The clock gives 1 minute, 10 minutes or 24 hours for each choice. When it runs out, a program called *instinct* chooses for whoever hasn't. Instinct also plays the wild tardigrades and anyone who leaves, and knows only what that racer would know.

**A cup** is 3 or 5 races, which the host can choose in place of one. Each begins at step 0, with its own weather and glimpses.
- A race gives each racer, wild or not, 2 points for every rival behind them, and 1 for every rival who is level.
- The standings go by points, and then by the total of each race's final steps. Racers who are level on both share a place, and everyone who is first at the end wins the cup.
- Between races there's a *break*, which lasts until everyone is ready, or for the time of one choice.
- A cup ends early once its leader is ahead of every rival by more points than one racer could score in the races left.

NOTES.md has the finer rules.

## Running it
You need the Stet toolchain. The server starts with no settings and no data, and saves in the folder data/. To play a first race:

1. Run `stet run --watch` in this folder. When it prints "Open http://127.0.0.1:8081", open that address.
2. Press **Create an account**. Enter the email `ann@example.com`, the name `Ann` and the password `moss-and-rain`, and press **Join**.
3. No mail is sent, so look in the terminal for "Your code to join". The line below it has a code like `sk6m-44df-8px7`. Enter yours under **Code**, and press **Join** again.
4. Under "Host a race", choose **The Pebble** and press **Open the race**.
5. Press **Add a wild one**, which seats Sphagnum, and then **Start the race**. It's now "Day 1 of 21".
6. Press **Sleep 2 days** to see what's at stake, and then **Curl up for 2 days**. The days go by until you choose again, on day 4. You're at step 4 if it rained on day 3, and still at the start if it didn't.

To check the program, run `stet test` and `stet prove`. The tests need Node 22.15 or later and Chromium, and `stet test --scripts` needs Python 3 too.

## What's proved
A proof covers every input, where a test tries only some. These are proved for every call that returns.

**The game**
- Steps are counted as above, and every racer is sent the same positions. A race ends and is placed as above, even in the middle of skipped days.
- A racer who is awake and has time left can make any choice that fits in the season, and that's the one that's saved. A racer who has chosen or is asleep can't choose.
- No day passes until everyone who is awake has chosen, and days on which everyone is asleep are skipped.
- A cup's points and places are as above, and its screen is sent those standings.
- A bet has its sleep's true length and waking day, and is marked as glimpsed just if its racer had glimpsed that day. None is given during the race. Afterwards every sleep has one, except a rival's that the race's end cut short.

**Secrets**
- A racer is told the true weather of past days and of their own glimpses, and of no others until the race is over.
- What you're sent doesn't depend on weather that's secret from you, on a rival's choice before it happens, or on the length of a rival's sleep that never ended. You do see whether they've chosen. Everything is secret in a race that you aren't in, or that your cup hasn't reached. This covers a race's screen, a look back at an earlier race, your list of races, and any reply to choosing, being ready or leaving.
- No other call can open a race's secrets, except through one of those, the start of a race, the clock's job or what its caller is told anyway.
- Instinct's choice doesn't depend on anything that's secret from the racer that it plays for.

**Every change to what's saved,** even by code that's added later

| About | What's proved |
|-|-|
| The past | The weather never changes, and no sleep is shortened or choice taken back. A race is marked as over just when it has ended, with the right places, and then only its chatter changes. |
| Your choices | Only instinct chooses for you, and only if you've left or your time has run out, which costs you just that choice. |
| Clocks | Each day and each break gets a full clock, which nobody can move. No day begins by waiting for a wild racer or someone who has left, and no break waits for one. |
| Starting | Only its host starts a race or calls it off. It starts with two to six racers, on its lobby's course. Nobody starts more than 200 races in 24 hours, and each race that a cup plays is counted once. |
| Racers | People join by themselves. Only the host removes others, who are then never in that race again, and nobody else is listed as removed from it. Once it starts its racers are fixed, except that one can leave their own seat to instinct for good. |
| Cups | Races run one at a time, with the same racers, seats, course and clock, and nobody chooses in one before it begins. Each finished race has one result, with its places and steps, which never changes. A cup ends just when the rules above say, and no race starts after that. |
| Breaks | None ends before everyone still racing is ready or its time is up. A Ready is its racer's own, is final, and counts only for the break that it was pressed in. |
| Names | Nobody is given one that shows as nothing, or that's alike to another account's, "You", "Admin" or a wild tardigrade's. "Accounts" below has the limits. |
| Chatter | Nobody speaks from someone else's account, or in a race that they aren't in. No remark is replaced, and a race keeps its latest 100 unless it's called off. |

### Where the proofs stop
- They trust Stet's store, the server's clock and who is signed in. They take the lengths of courses, clocks and cups from share/courses.stet, so they wouldn't catch a wrong number there.
- The rules about changes go by who made a call, and not by which button they pressed. They stop anyone else from acting for you, but wouldn't stop new code from taking any call of yours as joining, choosing, leaving or being ready.
- The proofs about secrets compare one call at a time, and say nothing of how long it takes. They don't cover the reply to starting a race. Nor would they stop new code that saved a secret somewhere else, or that played on or edited a copy of the saved data to see what's coming.
- What rivals do still hints at what they've glimpsed, which is the game. Whoever runs the server can read its secrets from the disk, including the weather of a cup's later races, which is dealt when the cup starts.

## What's only tested
Two rules are checked on every change, which isn't saved if it breaks one: nobody is in a race twice, and only staff can set someone else's name. A new release also checks, on the data that it starts with, that each race is marked as over just when it has ended, and with the right places.

Everything else is only tested, including the following.
- **The page** is only tested. That includes holding a result back, and with it whether a cup goes on, and putting each bet into words on the story's right line.
- **Luck and skill** are only tested: the fairness of the deal, the odds, and how well instinct plays.
- **Moving on** is only tested: that a race or a break goes on when its time is up, and that a day stops waiting for someone who leaves during it.
- **Most answers to requests** are only tested: that any request other than a choice is accepted, such as a start below the limit of 200, and that a choice is refused after its day or its deadline. So are what strangers are refused, and who can read chatter.
- **What a screen is sent** is only tested, beyond what's listed above: that it's about the right race, the home screen's places, the record, and whose name is shown beside what.
- **Finding a race** is only tested: which rematch is offered, the limit of ten hosted races, and reading a typed code or link.
- **Most rules for names** are only tested: which ones count as alike or as nothing, that every account keeps a saved name, and that a name which is taken gets no mail and gives nothing else away.
- **Leaks that the proofs would miss** are only tested for, by playing a few scenes twice with different secrets and comparing the replies.

## Reading the code
Start with src/game.stet, which is one race with all of its secrets. What a racer is told of it is called their *outlook*. The code calls each of a cup's races a *round*, and a single race has just one.

| Where | What's there |
|-|-|
| share/ | What both sides use: moves, courses, outlooks, the odds, a race's stage and places, codes and names |
| src/race.stet, cup.stet | A race or a whole cup as it's saved, and a cup's scoring |
| src/lobby.stet, turns.stet, races.stet, chatter.stet, home.stet | The calls that the page makes about races |
| src/starting.stet, daily_limit.stet, rounds.stet | What turns.stet hands over to: dealing a race, the 200 starts, and playing on and saving |
| src/state.stet, access.stet | What's saved and its rules, and who may see and do what |
| src/rules.stet, rounds_spec.stet, privacy.stet | What the proofs check. The first two repeat the code on purpose, so that one slip can't change both |
| site/src/board.stet | A race's screen. It draws cup_tabs.stet and round_view.stet, whose days go by in playback.stet |
| site/src/held_result.stet | What that screen hides while it holds a result back |

Tests are in the .tests file of the module or the rule that they're about, such as src/rematch.tests. Most are *scenes*, which run the real server, and often the page, on a simulated network and clock. src/known_luck.tests has their weather, and src/scenes.tests has their helpers. test/older_data.py starts the built server on data that earlier builds saved.

The page uses Stet's look, icons, avatar, dialog, tabs, toasts, relative_time and data_table. The almanac is a calendar and the result is a short ranked list, with no columns to head or sort, so neither is a data_table. The clock counts seconds down to a deadline, which relative_time's words don't. The notice that calls a racer back from a cup's earlier race isn't a toast, since it holds that clock, and has to stay for just as long as they're wanted.

## Accounts
Anyone can join, with a code that's mailed to their address, unless share/joining.stet says otherwise. Invitations and forgotten passwords go by mail too. Races need no admin. If there is one, they give roles at /people, and admins can demote or disable each other. Staff can invite members and disable them. Neither role sees any more of a race.

A running race waits out a disabled racer's clock, as it does anyone's, and then instinct chooses for them. A rematch isn't offered while its host is disabled, though its link and code still work.

Nobody can join or be invited under a name that's alike to another account's, as NOTES.md defines it. That has three limits:
- Accounts that were saved before this rule keep their names and work as before, even if those are alike.
- An admin who is added from the settings is always named "Admin", so there can be several.
- Lookalike letters from other alphabets aren't caught, such as a Cyrillic "а" in "Sam". Nor is an accented letter that's typed as a letter and a separate accent.

## Putting it online
A built server starts without settings too, but nobody can join it until SMTP is set, as below, or to `log` to print the mail.

For a hosting service, run `stet release --verify --target x86_64-linux-gnu` and then `stet deploy docker`, which adds a Dockerfile and out/backup. Ship everything in out/, and give it these settings. `stet doc DEPLOY BACKUPS` has the rest.
- HOST=0.0.0.0 serves other machines, and PORT is 8080 by default. HOSTS lists the names that people call it by, separated by commas, such as notes.example.com or a router's nas.lan or nas.fritz.box. The server refuses any other, apart from an address or a local name such as localhost.
- STET_BEHIND_PROXY=https says that a proxy in front of it handles TLS. With no proxy, as on a local network, set it to `none`. Passwords and cookies then travel unencrypted.
- DATA is the folder that it saves in, which has to be on a disk that lasts. After the first start, set DATA_THERE=1, so that it won't start empty if that disk is missing. Back it up with `out/backup --from FOLDER --to NEW_FOLDER`, and never with cp.
- ADMIN_EMAIL and ADMIN_PASSWORD add an admin. Use an address that's yours, since its mail can reset the password. If no admin can sign in, a new address adds another.
- SMTP is the mail relay's HOST:PORT, and SMTP_LOGIN is user:password@HOST if it needs a login. MAIL_FROM is the sender's address, and SITE_URL is where a mail's links lead.

If your data was saved before there were cups, back it up first. It's upgraded at the first start, and an earlier build can't open it after that.
