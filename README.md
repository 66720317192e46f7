# Two Photographers, One Roll

This web app runs a film lab's double exposure exchange. One photographer, called the *first*, shoots a roll and posts it to a stranger, the *second*, who shoots over the same frames and sends it to the lab. The app pairs people whose cameras take the same film, and follows the roll on its way. Each of them keeps secret notes by frame, which appear side by side once the roll is developed.

The *lab* is everyone with the staff or admin role. Staff can invite members and disable them. Admins also give roles, and can demote or disable each other. NOTES.md has the app's rules.

## Running one swap
You need Stet, and Node 22.15 or later. Run this in the project's folder:

    ADMIN_EMAIL=admin@example.com ADMIN_PASSWORD=a-long-password stet run --watch

Then open http://127.0.0.1:8081. The app saves its data in data/, and prints each email in the terminal instead of sending it. You'll play three people, so use a browser profile for each, or sign out and in again between them.

1. **Ann joins.** Press "Create an account", enter ann@example.com, the name Ann and the password a-long-password, and press "Join". Copy the code that's printed under "Your code to join" into the form, and press "Join" again.
2. **Ann lists a camera.** Open "Kit" and press "Add a camera". Enter Pentax K1000, and press "Add to my kit".
3. **Ann asks for a partner.** Open "Rolls", choose "Go first" and press "Find me a partner". The page says "You're in the queue".
4. **Bo joins** as bo@example.com, and lists a Nikon FM2 in the same way. The roll will be posted to him, so he also enters 1 Quay Street in his kit and presses "Save address".
5. **Bo asks for a partner,** choosing "Go second". He's paired at once, and his page lists "Roll 1 with Ann".
6. **Ann shoots the roll.** She opens "Roll 1 with Bo", which shows his address. She presses frame 1, writes "Gulls over the harbor" and presses "Save". Then she presses "Mark as sent" and "Confirm".
7. **Bo shoots over it.** He opens the roll, and presses "It's arrived" and "Confirm". He writes "Neon in the rain" on frame 1, where he can't see Ann's note. Then he presses "Mark as sent" and "Confirm".
8. **The lab develops it.** Sign in as admin@example.com with a-long-password, and open "Lab desk" and then "Roll 1". Press "Check it in" and "Confirm", and add any scans. Then press "Mark developed" and "Confirm".

Ann and Bo now see both notes under "What you both saw". The lab never sees either. src/walkthrough.tests takes these same steps.

Had Bo asked first and waited in the queue, he would have had to press "I'm still in" before Ann saw his address. Until the roll is posted, a second can step out or be released, and the roll then goes to the next person who fits.

### Naming scans
A scan's frame is the last number in its file's name, so "roll1-12.jpg" and "IMG_0012.jpg" are both frame 12. A number straight after "roll", in any case and with at most one space, hyphen or underscore between, is the roll's and never the frame. A file is refused if it names another roll or no frame, or if its last number is in round brackets, as in "roll1-12 (1).jpg".

## What's proved
`stet prove` shows that the server keeps these rules, whatever it's asked to do.

- **Pairing.** Nobody gets a roll without asking, or a turn or a camera that they didn't offer. Two strangers who suit each other are never both left waiting, and of several, the one who is furthest ahead in the queue is chosen. A request only ends with a roll, or when its owner or the lab ends it.
- **Partners.** A second who is taken from the queue has to confirm for themselves before the roll is sent. A second only leaves before it's posted, by stepping out or by a release that NOTES.md allows, and the roll records who and why. A roll that three have left gets no other. No other roll waits while someone who fits it is in the queue, unless its first is disabled. Moving a roll, confirming, stepping out and releasing are refused if they were meant for an earlier partner.
- **The journey.** Only a roll's holder marks it sent, and only its second marks it arrived. Only staff who aren't on it check it in or mark it developed. No step is undone, and none is skipped unless the lab checks the roll in early and says why. The history says truly who took each step and when, and no roll is erased.
- **Film and frames.** Only the first changes the film, before posting it, and never so as to lose a note. After that, only the number of frames changes, and only staff who aren't on the roll change it. A correction moves no scan or note, and is refused if there has been another that it didn't know of.
- **Scans.** Only staff who aren't on a roll change its scans, once it has reached the lab. No scan is past the last frame, and an upload only replaces the very scan that it says it may.
- **Ownership.** Only its owner changes a camera, an address or a note, and no note changes once its roll is finished. When an address changes, a warning is saved for just those firsts who may see it.
- **Secrets.** A roll opens only for its present photographers and the lab. Anyone who may not see a note, an address, a warning or a scan gets the same answers whatever it holds, and whether or not it exists. NOTES.md says who may see each.

The proofs stop short in these ways:
- They mostly say what can't happen, so a server that refused every change would meet nearly all of them.
- They take Stet's store on trust, and don't vouch for rows that another build saved.
- They go by what's saved. "Sent" and "developed" mean that someone has marked the roll so, and "disabled" means that the account is on the app's own list.
- The proofs of secrecy cover the calls in src/secrecy.stet. They leave out joining, signing in and out, passwords, listing and inviting people, asking for your own role, and the transfer of a scan's file. They say nothing of email, the log, or how long a reply takes.

Some rules are checked on every change instead, and a change that breaks one isn't saved. Both cameras have to accept a roll's film. The same two people are never paired twice, and nobody is put back on a roll that they left. A request joins the back of the queue, and the lab only ends one by disabling its account. The list of disabled accounts only changes to match them, and only staff set someone else's name.

## What's only tested
`stet test --thorough --scripts` covers the rest, and takes about a quarter of an hour.
- The page is only tested, including that it tells the server which partner, correction and scan it was showing, and asks before a scan is replaced.
- Email is only tested, including who is sent what, in what order, and that none holds a note or an address.
- It's only tested that fair requests are accepted, that the weekly limit holds, and that rolls wait for a partner in the order that they lost theirs.
- It's only tested that a scan's name is read correctly, that each note and scan appears on its own frame, and that a parcel's label has the right address.
- It's only tested that every disabled account is on the app's list.
- Lost replies, restarts and races are only tested, and each race is tried in about ten orders.

src/secrecy.tests also plays swaps with and without each secret, and compares all that outsiders are sent, on every route but signing out. src/partners.tests compares the real queue with a plain list. The tests in src/rules/ break each of the store's rules on purpose.

## Known limits
These concern privacy and trust:
- Anyone can join, and be the stranger who sees a second's address. A roll can have three seconds in turn, and its first may remember each one's address.
- The limit of three rolls a week is for each account, and one mailbox can open many, such as me+1@ and me+2@.
- An admin can give a second account of their own the staff role, use it to develop their own roll, and so read their partner's notes early.
- Staff who go first can drop a confirmed partner without a colleague, by disabling and then releasing them. They may then see the next second's address, which uses up none of their three rolls.

These concern the post and email:
- The lab can't check in a roll that its first hasn't marked sent. If the film has gone, unmarked, to a second who then leaves, the roll can only be called off, and its notes never open.
- The lab can release a second for not confirming just after they've confirmed, since its dialog doesn't notice. Those two can never be paired again.
- A second isn't told that their first is disabled, and stepping out still counts toward their three rolls.
- Every change of address sends an email to each first who may see it, with no limit, so a second could pester them. A first who has already marked the roll sent isn't told.
- A second isn't told when the lab's address changes.
- Emails reach the mail relay in order, but a mailbox may get them in another.

These concern scans and frames:
- The app goes by a scan's name alone, and doesn't show its frame before saving it. On roll 1, "roll1-12 copy 2.jpg" goes to frame 2, "R9-05.jpg" to frame 5, and "2027-01-09 roll1.jpg" to frame 9, while "stroll-12.jpg" is refused as roll 12's.
- A refused scan's message stays on the lab's page until it's removed, even once that scan has been added.
- Scans are served as they were uploaded, at up to 10 MB each, even as small pictures. Large ones can hold up a roll's page for minutes on a slow link, so upload copies that suit the web.
- If the lab corrects the number of frames to below a note, the roll's label still runs to that note for whoever may see it, with the lab's count beneath.

## Putting it online
Stet's pages are experimental, and `stet doc KNOWN.pages` lists their known bugs.

For a hosting service, run `stet release --verify --target x86_64-linux-gnu` and then `stet deploy docker`, which adds a Dockerfile and out/backup. Ship everything in out/, and give it these settings. `stet doc DEPLOY BACKUPS` has the rest.
- HOST=0.0.0.0 serves other machines, and PORT is 8080 by default. HOSTS lists the names that people call it by, such as swap.example.com, separated by commas. The server refuses any other, apart from an address or a local name such as localhost.
- STET_BEHIND_PROXY=https says that a proxy in front of it handles TLS. With no proxy, as on a local network, set it to `none`. Passwords and cookies then travel unencrypted.
- DATA is the folder that it saves in, which has to be on a disk that lasts. After the first start, set DATA_THERE=1, so that it won't start empty if that disk is missing. Back it up with `out/backup --from FOLDER --to NEW_FOLDER`, and never with cp.
- ADMIN_EMAIL and ADMIN_PASSWORD add an admin. Use an address that's yours, since its mail can reset the password. If no admin can sign in, a new address adds another.
- SMTP is the mail relay's HOST:PORT, and SMTP_LOGIN is user:password@HOST if it needs a login. MAIL_FROM is the sender's address, and SITE_URL is where a mail's links lead. The log says "gave up on an email" if one about a roll is dropped.

To close joining, set `anyone_may_join` to false in share/joining.stet, and build and deploy again. Staff then invite each new member from People, and existing accounts stay.

Nobody has yet tried the Dockerfile or restored a backup, so try both before you rely on them. If the data's journal is cut short after a crash, the server starts without its last writes, and only the log says so.

Take a backup before each upgrade, since an older release won't start on data that uses something newer, such as a corrected number of frames or an email that's waiting. `stet doc STORE-MIGRATIONS.back` says how to go back.

## Reading the code
- Start with the data, in src/state.stet and src/roll.stet, which explains a roll's three numbers of frames. Run `stet accept` after changing a saved type. src/upgrade.stet converts what earlier releases saved.
- src/rules/ has the rules that every change must pass, by subject, and src/always.stet has those about all the rows together.
- src/access.stet says who may see and do what. share/seconds_place.stet says how the second's place on a roll stands.
- src/pairing.stet decides who suits whom, src/partners.stet searches the queue, and src/vacancies.stet finds a roll a new second.
- src/roll_mail.stet words the emails, and src/outbox.stet sends them in order.
- The page starts in site/src/app.stet, and share/ has what both sides use. The tests share the helpers in src/helpers/.

The page uses Stet's look, data table, dialogs, tabs, toasts, uploads and zoomable picture. It leaves out range_slider for a camera's speeds, because ISO's steps aren't even, so a screen reader would announce positions and not speeds. It leaves out combobox's MultiSelect for choosing cameras, because most people have only a few, and checkboxes show each one's film without typing.
