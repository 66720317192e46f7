# Two Photographers, One Roll

A film lab's double exposure exchange, written in Stet. Customers list their cameras and choose a turn, and the app pairs each with a stranger whose camera takes the same film. It follows the roll through both cameras to the lab. Each photographer keeps secret notes by frame, which appear side by side, with the lab's scans, once the roll is developed. NOTES.md has the rules.

    ADMIN_EMAIL=you@example.com ADMIN_PASSWORD=a-long-password stet run --watch

That serves it at http://127.0.0.1:8081, prints the mail that it would send, and needs Node 22.15 or later. The two settings are optional, and add the lab's first admin. To try a swap, join as two more people.

Staff and admins are the lab. Staff can invite members and disable them. Admins give roles, and can demote or disable each other.

## What's proved
`stet prove` shows these, taking the store's own code on trust.
- Every pairing has a film size and speed that both cameras accept, and gives nobody a turn that they ruled out. That's a condition on the saved type, so it's checked whenever one is made.
- The search pairs a newcomer with the first compatible person in the list that it's given, and finds nobody only if nobody there suits. That the list has every waiting stranger, in order, is only tested.
- A new roll has the caller and someone from the queue on it. That person gets a turn and a camera that they offered, and leaves the queue.
- No mutation skips or undoes a step, or changes a roll's people or cameras. Only the holder sends a roll on, only its addressee marks it arrived, and only the lab marks it developed.
- Only its author changes a note, and never once the roll is finished. Only its owner changes a camera or a photographer's address.
- The query that returns a roll's notes gives the same answer whatever anyone else has written, except on a developed roll of the caller's own. That no other call gives a note away is only tested, by comparing replies with the note and without it. That comparison leaves out the calls that change the film, add a scan and set a password.
- The one function that reads a partner's address answers only the first photographer, while they hold the roll.

## What's only tested
`stet test --thorough --scripts` covers the rest, including the screens, the email, the limits, who can see a roll or a scan, races, lost replies and restarts. The store checks on every change that two people aren't paired twice, and that only the lab changes its scans and its address.

Scans are served as they were uploaded, at up to 10 MB each, so upload copies that suit the web.

## Reading the code
Start with src/state.stet and src/roll_rules.stet, for the data and its rules. src/access.stet says who may see and do what, and src/pairing.stet is the search. The page starts in site/src/app.stet, and share/ has what both sides use. Run `stet accept` after changing a saved type.

The page uses Stet's look, data table, dialogs, tabs, toasts, uploads and zoomable picture. Two parts were left out:
- range_slider, for a camera's speeds. Its steps are even and ISO's aren't, so a screen reader would announce positions and not speeds.
- combobox's MultiSelect, for choosing cameras. Most people have only a few, and checkboxes show each one's film without typing.

## Putting it online
Stet's pages are experimental, and `stet doc KNOWN.pages` lists their known bugs.

For a hosting service, run `stet release --verify --target x86_64-linux-gnu` and then `stet deploy docker`, which adds a Dockerfile and out/backup. Ship everything in out/, and give it these settings. `stet doc DEPLOY BACKUPS` has the rest.
- HOST=0.0.0.0 serves other machines, and PORT is 8080 by default. HOSTS lists the names that people call it by, separated by commas, such as notes.example.com or a router's nas.lan or nas.fritz.box. The server refuses any other, apart from an address or a local name such as localhost.
- STET_BEHIND_PROXY=https says that a proxy in front of it handles TLS. With no proxy, as on a local network, set it to `none`. Passwords and cookies then travel unencrypted.
- DATA is the folder that it saves in, which has to be on a disk that lasts. After the first start, set DATA_THERE=1, so that it won't start empty if that disk is missing. Back it up with `out/backup --from FOLDER --to NEW_FOLDER`, and never with cp.
- ADMIN_EMAIL and ADMIN_PASSWORD add an admin. Use an address that's yours, since its mail can reset the password. If no admin can sign in, a new address adds another.
- SMTP is the mail relay's HOST:PORT, and SMTP_LOGIN is user:password@HOST if it needs a login. MAIL_FROM is the sender's address, and SITE_URL is where a mail's links lead.
