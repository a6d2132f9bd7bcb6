# Wake Me When It Rains

A race through moss, for two to six tardigrades. The host starts a hidden season of wet and dry days, and each racer glimpses a different few of them. Whenever you're awake, you walk one step or secretly commit to a sleep of one to four days. Wake in the rain, and you surge twice the days that you slept. Wake or walk on a dry day, and you slip back one.

Friends join by a link or a code, and play together or over several days. There's an almanac of what you know and the odds that follow from it, chatter to bluff in, replays, rematches and a head-to-head record. Wild tardigrades fill the empty seats, so you can try it alone. NOTES.md has all the rules, and the questions that the brief left open.

    stet run --watch    # serves it at http://127.0.0.1:8081
    stet test           # needs Node 22.15 or later, and Chromium
    stet prove

It starts with no settings and no data. Create an account, and `stet run` prints the code that would be mailed to you. A built server also starts without settings, but nobody can join it until SMTP is set, as below, or to `log` to print the mail.

## What's proved
These hold for every call that returns.

- **A day's move is right.** A wet walk gains one step, a wet waking gains twice the days slept, and a dry walk or waking loses one, but never goes behind the start. Adding the days up, and noticing that someone has reached the finish, are only tested, against a plain model.
- **In a game, a racer who is awake can make any choice that fits in the season, and a racer who has chosen or is asleep can't.** It commits them to just that choice. No day passes without everyone, and a race that isn't over never waits on a day when everyone is asleep.
- **No mutation or job can change the weather, shorten a sleep or take back a choice,** or change a game that's over.
- **While a race is on, a racer's outlook is the same** whatever the coming days that they haven't glimpsed hold, and whatever their rivals have committed to. The compiler checks that only src/access.stet and the rules open a saved game, and that only it and instinct take an outlook. That the rest of a reply gives away no choice is only tested, by playing a scene twice with different secrets.
- **Only its host starts a race,** after which its racers stay the same, and so does its result once it has one. Nobody speaks in someone else's name, or in a race that they aren't in.

Three more rules are checked on every change, which isn't saved if it breaks one: people join by themselves and only the host removes others, nobody is in a race twice, and nobody chooses for a person who has time left.

Everything else is only tested. That includes the fairness of the deal, that a racer is shown their own glimpses, the odds, instinct, the clock, the record, what strangers are refused, and all that the page shows. Whoever runs the server can read its secrets from the disk.

## Reading the code
- share/ has what both sides use: how a tardigrade moves, the courses, what one racer knows, and the odds.
- src/game.stet is the game, and is the place to start. src/state.stet has what's saved and its rules, and src/access.stet says who may see and do what. lobby, turns, races, chatter and home.stet export what the page calls.
- site/src/ is the page. A race's screen is board.stet.
- The .tests files are the tests. Their scenes are played in the weather of src/known_luck.tests.

The page uses Stet's look, icons, avatar, dialog, toasts, relative_time and data_table. The almanac is a calendar and the result is a short ranked list, with no columns to head or sort, so neither is a data_table. The clock counts seconds down to a deadline, which relative_time's words don't.

## Accounts
Anyone can join, with a code that's mailed to their address, unless share/joining.stet says otherwise. Invitations and forgotten passwords go by mail too. Races need no admin. If there is one, they give roles at /people, and admins can demote or disable each other. Staff can invite members and disable them. Neither role sees any more of a race.

## Putting it online
For a hosting service, run `stet release --verify --target x86_64-linux-gnu` and then `stet deploy docker`, which adds a Dockerfile and out/backup. Ship everything in out/, and give it these settings. `stet doc DEPLOY BACKUPS` has the rest.
- HOST=0.0.0.0 serves other machines, and PORT is 8080 by default. HOSTS lists the names that people call it by, separated by commas, such as notes.example.com or a router's nas.lan or nas.fritz.box. The server refuses any other, apart from an address or a local name such as localhost.
- STET_BEHIND_PROXY=https says that a proxy in front of it handles TLS. With no proxy, as on a local network, set it to `none`. Passwords and cookies then travel unencrypted.
- DATA is the folder that it saves in, which has to be on a disk that lasts. After the first start, set DATA_THERE=1, so that it won't start empty if that disk is missing. Back it up with `out/backup --from FOLDER --to NEW_FOLDER`, and never with cp.
- ADMIN_EMAIL and ADMIN_PASSWORD add an admin. Use an address that's yours, since its mail can reset the password. If no admin can sign in, a new address adds another.
- SMTP is the mail relay's HOST:PORT, and SMTP_LOGIN is user:password@HOST if it needs a login. MAIL_FROM is the sender's address, and SITE_URL is where a mail's links lead.
