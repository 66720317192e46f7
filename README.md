# Two Photographers, One Roll

A film lab's double exposure exchange, written in Stet. Customers list their cameras and choose a turn, and the app pairs each with a stranger whose camera takes the same film. It follows the roll through both cameras to the lab. Each photographer keeps secret notes by frame, which appear side by side, with the lab's scans, once the roll is developed. NOTES.md has the rules.

    ADMIN_EMAIL=you@example.com ADMIN_PASSWORD=a-long-password stet run --watch

That serves it at http://127.0.0.1:8081, prints the mail that it would send, and needs Node 22.15 or later. The two settings are optional, and add the lab's first admin. To try a swap, join as two more people.

Staff and admins are the lab. Staff can invite members and disable them. Admins give roles, and can demote or disable each other. Staff who shoot a roll need a colleague to check it in, scan it, correct its frames and mark it developed.

Anyone can join, with no approval, and a first photographer sees their partner's postal address as soon as they're paired, or once a partner from the queue has confirmed. So anyone can be the stranger who sees it, as the address form warns. The limit of three rolls a week is for each account, and one mailbox can open many, as me+1@, me+2@ and so on. To close joining, set `anyone_may_join` to false in share/joining.stet, and build and deploy again. Staff then invite each new member from People, and existing accounts stay.

## When a second drops out
A second who is taken from the queue has to confirm before the roll can be posted to them. Until it's marked sent, they can step out or be released. The roll then keeps its number, film and notes, and goes to the next person who fits.

A roll has three seconds at most. Once three have left, it gets no other, and pairing carries on without it. It keeps its film and notes, and the first photographer and the lab are told to call it off. A roll from before this limit keeps the second that it has. If it had already lost three, only its page and the desk say so.

The app only knows where the film is from what people mark. If it had already gone, unmarked, to someone who then left, the roll is still offered to a new partner, and can't be marked sent to the old one or checked in. The first photographer has to call it off, and its notes then stay secret. A first who has seen an address may also remember it after its owner has left.

## When a second changes their address
Each first who may see the address at that moment is emailed, and their page warns them until they mark the roll sent or that second leaves. A roll that's already in the post goes to the old address. Once it's marked sent, its first isn't told of a change.

## Correcting the number of frames
While a roll is at the lab or developed, staff who aren't on it can correct its number of frames, beside its scans. The number can't go below a scan. It can go below a note, since refusing would tell the lab that the note is there. The roll then still runs to that note for whoever may see it, and their page gives the lab's count too.

## Naming scans
A scan's frame is the last number in its file's name, so "roll7-12.jpg" and "IMG_0012.jpg" are both frame 12. Leading zeros don't matter. There are two exceptions:
- A number straight after "roll", in any case and with at most one space, hyphen or underscore between, is the roll's and never the frame. The file is refused if that's another roll, or if it has no other number. "12-roll7.jpg" is frame 12.
- A name whose last number is in round brackets is refused, as "roll7-12 (1).jpg" is.

The name is all that the app goes by, which has its limits:
- It can't tell that a file is another roll's unless the name says so in just that way. "IMG_0005.jpg", "R9-05.jpg" and "roll #9-05.jpg" are accepted on any roll.
- Any other number at the end is taken for the frame. "roll7-12 copy 2.jpg", "roll7-12_v2.jpg" and "roll7-12 [2].jpg" all go to frame 2, and "2027-01-09 roll7.jpg" goes to frame 9.
- "roll" counts at the end of a longer word, so "stroll-12.jpg" is refused.

Scans are served as they were uploaded, at up to 10 MB each, so upload copies that suit the web.

## What's proved
`stet prove` shows these of the server, taking the store's own code on trust. They're about the changes that this build makes, and don't vouch for rows that another build saved. "Where the proofs stop", below, has the gaps that they share.

Pairing:
- Every pairing has a film size and speed that both cameras accept, and gives nobody a turn that they ruled out. This is checked whenever a pairing is made or changed.
- A new roll is for the person who asked and someone from the queue. Each gets a turn and a camera that they offered, and neither stays in the queue.
- Someone who has to wait is queued with just the turn and cameras that they chose.
- Two people who suit each other, and have never been paired, are never both left waiting. Of several who suit someone, the one who is furthest ahead in the queue gets the new roll.
- Nobody makes a request in another's name, or rewrites one. A request only ends with a roll, or when its owner or the lab ends it.

Changing partners:
- A second who is taken from the queue starts out unconfirmed, and only they can confirm.
- A second only leaves before the roll is posted. They can step out, or be released by staff who aren't on the roll. The first can only release a second who is disabled, or still unconfirmed after seven days. The roll records who, when and why, for good.
- A new second has just asked, or uses up their place in the queue. They get one roll, with a turn and a camera that they offered.
- A roll that three seconds have left never gets another.
- No other roll waits for a partner while someone who fits it is in the queue, unless its first is disabled. The search for a new second picks whoever is furthest ahead, of those who fit.
- Someone who asks gets a waiting roll if they fit any. Of several, they get the one that's first in line.
- A roll is only marked sent to a confirmed second, and its photographers never change after that.
- Moving a roll, confirming, stepping out and releasing are refused if the call was meant for an earlier partner.

Changing an address:
- When an address changes, a warning is saved for each roll whose first may see it at that moment, and for no other. None is saved if it stays the same, and none is erased. Showing the warning and sending the email are only tested.

The journey:
- No step is undone. None is skipped, except that the lab can check in a roll that the first has marked sent and the second hasn't, if it gives a reason.
- Only the holder marks a roll sent, and only the second marks it arrived.
- Only staff who aren't on a roll check it in, mark it developed or change its scans.
- No roll is erased. Its first photographer, their camera, and its number, date and past steps never change. Each move adds one step, which says truly who made it and when.
- Only its author changes a note, and never once the roll is developed or called off.
- Only its owner changes a camera or a postal address, and only the lab changes the lab's address.

The film and its frames:
- Only the first changes the film, and only before posting it. They can't shorten it past a note.
- After that, only the number of frames can change. Staff who aren't on the roll correct it, while it's at the lab or developed.
- Their correction is accepted exactly when it's in the range for the film's size, leaves no scan past the last frame, and was meant for the roll's present count of corrections. Every change to the number adds to that count, even one that changes it back, and saving the same number doesn't.
- A correction changes no scan or note, and nothing about the roll but its frames and that count.
- A person's sheet of frames always reaches the lab's count, each of their own notes, and their partner's once it's developed. That it goes no further, and that the film's label agrees, are only tested.

Scans:
- A scan is only added while the roll is at the lab or developed. The lab can remove one then, or after a call-off.
- No scan is ever past the roll's last frame, going by the lab's count if there is one.
- An upload is saved to the frame that's read from its name, and changes no other. Reading the name is only tested.
- An upload only replaces the very scan that it says it may.

Secrets:
- A customer's list of rolls has only those that they're on. A roll and its sheet of frames open for its present photographers and the lab, and nobody else.
- The sheet shows no note to someone who has left the roll, even if they're staff and it's developed. That they're never put back on it is checked on every change.
- An outsider gets the same answer, or the same refusal, whatever a note, a postal address, a warning that it has changed or a scan holds, and whether or not it exists. No change copies one to another row, apart from the emails that wait to be sent, and no answer depends on those. An outsider is anyone but:
  - for a note, its author, and their partner once the roll is developed;
  - for an address, its owner, and a first who has a roll to post to them, while the owner is confirmed and isn't disabled;
  - for a warning, that roll's first, until it's sent or called off, or that second leaves;
  - for a scan, staff who aren't on the roll, and its two photographers once it's developed.
- That covers the calls in src/secrecy.stet. It leaves out joining, signing in and out, passwords, listing and inviting people, and asking for your own role. For a scan, it covers which file is chosen and saved, and not the upload or download. It says nothing of email, the log, or how long a reply takes.

### Where the proofs stop
- **The page is only tested.** That includes sending back the partner or the count of corrections that it showed, and asking the lab before a scan is replaced.
- **None of these rules is about email.** Who is sent what, and in what order, is only tested. The order is that in which the relay takes them, and a mailbox may get them in another.
- **They say who may see a secret, and not that it's shown correctly.** It's only tested that a note is saved as it was typed, that each note and scan appears on its own frame, and that a parcel's label has the right partner's address.
- **They mostly say what can't happen.** A server that refused every change would meet nearly all of them. Tests show that fair requests are accepted.
- **They take the order of waiting as it's saved.** That the queue is in the order that people asked is checked on every change. It's only tested that waiting rolls are in the order that they lost their partners, and are filled in that order when their first is enabled.
- **"Disabled" means on the app's own list of disabled accounts.** It's only tested that none is missing from it.
- **"Sent" and "developed" mean that someone has marked the roll so.**
- **They go by accounts, and not by people.** An admin could give a second account of their own the staff role, and use it to develop their own roll.

## What's checked at run time
The store refuses any change that would:
- pair the same two people twice, even if one has left the roll;
- put a new request ahead of an old one;
- let the lab take someone out of the queue without disabling their account;
- put an account on the list of disabled ones, or take it off, against the facts;
- set someone else's name, unless it's by staff.

## What's only tested
`stet test --thorough --scripts` covers the rest, including the screens, the email, the limits, races, lost replies and restarts. It takes several minutes.
- src/secrecy.tests plays a swap twice, with and without a note, an address, a change of address or a scan, and compares all that outsiders are sent. It finds the routes by itself, so it also covers those that are added later, and those that the proof leaves out, apart from signing out. Between them, its scenes for notes try every stage, including a roll that's called off. Others have staff on their own roll or on one that they left, a note that's past the lab's count, and a partner who is disabled, unconfirmed or gone.
- src/partners.tests compares the real queue with a plain list, over generated requests, withdrawals, call-offs, seconds who leave, changes of film, disabled accounts, restarts and the weekly limit.
- src/roll_mail.tests has the relay go down, stall, put mail off and refuse it, with restarts between, and checks the order of one person's emails. Its relay can only put off or refuse one person's mail, and can't stall for just them.
- src/addresses.tests checks that a first is told of just those changes that put their label out of date.
- src/state.tests breaks each of the store's rules on purpose, so that one can't be weakened unnoticed.
- Other tests show that the photographers see both notes and the scans after development, that no email or log has a note or an address in it, and that anyone who may go second keeps an address.
- src/main.tests checks that each dialog asks before it drops what was typed, and that long text fits a phone. It lists the dialogs and screens by hand.
- Each test of a race tries only about ten orders.

## Reading the code
Start with src/state.stet, for the data and its rules, which go on in src/roll_rules.stet, src/queue_rules.stet, src/address_rules.stet and src/always.stet. src/access.stet says who may see and do what. src/pairing.stet decides who suits whom, and src/partners.stet searches the queue. src/seconds.stet has confirming and leaving, and src/vacancies.stet finds a roll its new second. src/counting.stet corrects the number of frames. src/roll_mail.stet words the emails, and src/outbox.stet sends them in order. The page starts in site/src/app.stet, and share/ has what both sides use. Run `stet accept` after changing a saved type.

The page uses Stet's look, data table, dialogs, tabs, toasts, uploads and zoomable picture. Two parts were left out:
- range_slider, for a camera's speeds. Its steps are even and ISO's aren't, so a screen reader would announce positions and not speeds.
- combobox's MultiSelect, for choosing cameras. Most people have only a few, and checkboxes show each one's film without typing.

## Putting it online
Stet's pages are experimental, and `stet doc KNOWN.pages` lists their known bugs.

For a hosting service, run `stet release --verify --target x86_64-linux-gnu` and then `stet deploy docker`, which adds a Dockerfile and out/backup. Ship everything in out/, and give it these settings. `stet doc DEPLOY BACKUPS` has the rest.
- HOST=0.0.0.0 serves other machines, and PORT is 8080 by default. HOSTS lists the names that people call it by, separated by commas, such as notes.example.com or a router's nas.lan or nas.fritz.box. The server refuses any other, apart from an address or a local name such as localhost.
- STET_BEHIND_PROXY=https says that a proxy in front of it handles TLS. With no proxy, as on a local network, set it to `none`. Passwords and cookies then travel unencrypted.
- DATA is the folder that it saves in, which has to be on a disk that lasts. After the first start, set DATA_THERE=1, so that it won't start empty if that disk is missing. Back it up with `out/backup --from FOLDER --to NEW_FOLDER`, and never with cp.
- ADMIN_EMAIL and ADMIN_PASSWORD add an admin. Use an address that's yours, since its mail can reset the password. If no admin can sign in, a new address adds another.
- SMTP is the mail relay's HOST:PORT, and SMTP_LOGIN is user:password@HOST if it needs a login. MAIL_FROM is the sender's address, and SITE_URL is where a mail's links lead. The log says "gave up on an email" if one about a roll is dropped.

Once an account is disabled, a release that has no list of disabled accounts won't start on the data. Nor will one from before seconds could leave, once a second has been taken from the queue or has left, nor one from before the lab could correct a roll's frames, once it has done so. One from before emails were kept in order won't start once a first has been warned of a new address or the lab has changed a number of frames, or while an email is waiting. Take a backup before those upgrades. `stet doc STORE-MIGRATIONS.back` says how to go back.
