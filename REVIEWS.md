# Reviews

## 2027-01-09, of commit fdcf356
I read the server, the page and the claims, and tried these in scenes and on the built server with Chromium:
- Corrections: odd numbers, lost, late and repeated requests, and a colleague's correction, a scan, a note or development while the form was open.
- Scans: 72 of 10 MB each, replacing them, odd names, empty and oversized files, and killing the server during a batch. Each came back byte for byte, and they show in a real browser.
- Notes: slow saves, two devices, a reload, and a partner signing in on the same tab.
- 400 people trying 11,200 random writes, 16 at a time, of which a quarter were allowed, and then a kill and a restart. No note leaked or was lost, nobody got a fourth roll, and the slowest write took 32 ms.
- Invitations, disabled accounts, a clock that's set back, the desk's search over 582 rolls, and a mail relay that's down or refuses one person.

I didn't try a backup, an upgrade from older data, or a damaged data folder.

### Bugs
1. **After a mail outage, a first's last email can say to post the roll to someone who has left.**
   - Input: Bob is taken from the queue for Ann's roll. The mail relay goes down, and Bob confirms. The relay is back 20 seconds later, and Bob steps out.
   - Right answer: the last that Ann hears is not to post it. She may have copied Bob's address, and README.md says that a roll which goes to someone who has left has to be called off.
   - What it did: it sent "Roll 1: your partner has left, so don't post it", and 11 seconds later "Roll 1: your partner has confirmed, so you can post it". The second has the later date too, so it reads as if a new partner had confirmed. The roll had no partner, as its page rightly said.
   - The same happens if the lab disables Bob instead: "you can post it" follows "your partner is unavailable, so don't post it". With both changes inside a 130-second outage, the wrong email came two minutes after the right one. It happened in five tries of five, with the built server and a real SMTP connection.
2. **A correction from an old form is accepted if a colleague changed the number and changed it back.** This is minor.
   - Input: the roll is at the lab, and Kim opens the form, which shows 36. Lee corrects the number to 38, and then to 36. Kim saves 40.
   - Right answer: it's refused, and the roll has 36 frames. NOTES.md refuses "any number once a colleague has set a different one since the form was opened", as the ticket does.
   - What it did: it saved 40 over Lee's count, with no warning.

### For the owner to decide
I saw each of these. README.md or NOTES.md allows it, but it could hurt someone.
- **A scan can land on the wrong frame or roll with no warning.** On roll 1, "roll1-12 copy 2.jpg" became frame 2, "roll1-16-Edit-4.jpg" frame 4, "2027-01-09 roll1.jpg" frame 9, and "R9-05.jpg" frame 5. Should the lab see each file's frame before it's saved?
- **Staff who go first can drop a confirmed partner without a colleague.** Sam disabled Ann, released her and enabled her again, and was then shown the address of Cy, who asked next. That uses none of Sam's three rolls a week. Should disabling your own partner take a colleague?
- **An admin can read their partner's notes early.** A second account with the staff role, which any admin can make, was able to check in and develop a roll that was still in the post.
- **One mailbox can open many accounts,** such as me+1@ and me+2@. Each gets its own three rolls a week, and so more strangers' addresses.
- **A roll that was posted without being marked sent can't be checked in.** If its second has since been released, it can only be called off, even with the film on the lab's bench, and its notes never open.
- **A second isn't told that their first is disabled.** Bob could still confirm, and his page said "Ann has the roll, and will post it when it's shot." Stepping out counts toward his three a week.
- **A count that's below a note isn't the number on the photographers' label.** With Bob's note on frame 30 and a count of 24, it says "30 frames", with the lab's count beneath. Bob could also write a new note on frame 27. This is the open question in NOTES.md.
- **An old refusal stays beside the scan that has since been added.** After the ticket's first case, the lab's page has frame 37's scan, and still says "“roll1-37.jpg” wasn't added" until that's removed.

## 2027-01-09, a second review, of commit 668f39c
**I found no new bug.** The code hasn't changed since the review above, so its two bugs are still open. I looked where it didn't, mostly on the built server with Chromium:
- Upgrades from four earlier builds (104964e, d778ea8, 8688e4d and a8ebb11), with rolls at every stage, notes, scans, a queue, a disabled second and a tab left open. Nothing was lost or reordered. Each old build then refused the newer data, as README.md says.
- A data folder that's copied, linked, empty or in use, a journal that's missing, cut short or has a bit changed, and scans that are missing or cut short. Each time the server served the right data, refused, or logged what was wrong. A journal that's cut short after a kill starts without its last writes, and only the log says so.
- Accounts: two admins demoting each other at once, 40 times, staff demoted during an upload, inviting someone twice, a reset link used twice, markup in names, Back after signing out, and a session that ends while a note is being typed.
- Secrets by other ways: the first screen's HTML, the browser's storage and cache, a partner's request key, and watching for live updates while a partner writes.
- Uploads over a slow link, while the lab opens another roll or marks this one developed, and with quotes, backslashes and Japanese in their names.
- 5,052 rolls and 15,000 emails. The desk loaded its data in 22 ms, its search found four-digit rolls, and a restart after a kill took 0.1 seconds.

I couldn't try `out/backup` or the Dockerfile, since this copy of Stet lacks the part that `stet deploy` needs. So no review has restored a backup yet.

### For the owner to decide
I saw each of these. The rules allow it, but it could hurt someone.
- **An abandoned roll takes one second after another, and shows its first each address.** Ann asked once and never posted. Eight people in turn asked to go second, were given her roll, and stepped out. Ann was shown all eight addresses, and Eve waited to go first throughout. NOTES.md says that the limit of three a week is so that one account can't collect addresses, but this counts once for Ann, and once for each of the eight. Should a roll that's stalled, or that several have left, stop taking new seconds?
- **A first isn't told that their partner's address has changed.** Bea changed hers after Al had been shown it. He got no email, and could mark the roll sent as usual. If he had already written the label, the film goes to the old address.
- **The lab can release a second for not confirming, just after they've confirmed.** Kim opened the dialog while the page said that Fay had yet to confirm. Fay then confirmed, and her partner was shown her address. The dialog didn't change, and the release went through, so those two can never be paired again.
- **The turn and cameras that someone chose are forgotten when they go to add an address.** Cy chose "Go second" and unticked a camera, and was told to add an address to his kit. When he came back, the form had "Either turn" and every camera, with no notice, and pressing the button again queued him on those terms. Had someone suitable been waiting, he'd have been paired at once.
- **Large scans hold up the rest of a roll's page,** since even the small pictures are the whole files. With 24 scans of 5 MB on a 10 Mbit/s link, "Mark developed" waited over 15 seconds. With 12 of 10 MB at 4 Mbit/s, a photographer saw no picture for nearly two minutes, and "This page couldn't be brought up to date" for four. That was with no proxy in front. README.md asks for copies that suit the web, but the lab's page doesn't.
