# Notes

## Rules that must always hold
Who may see and do what:
- A **visitor** can only read the welcome page, join and sign in.
- A **photographer** is anyone who is signed in. They keep their own cameras and postal address, ask for a partner, and see only the rolls that they're on.
- The **lab** is the staff and the admins. They see the queue and where every roll is, release seconds, check rolls in, add scans, correct a roll's number of frames, mark rolls developed and call them off.
- Staff may shoot a roll too. They can still call it off, and are otherwise just its photographer.
- Whoever has left a roll is like anyone else who isn't on it.

Pairing:
- A roll's film has a size and a speed that both cameras accept, or the first's while it has no second.
- A roll starts with two different people, one willing to go first and one willing to go second.
- Nobody is paired unless they asked, or given a turn or a camera that they didn't offer. One request gets one roll.
- Nobody waits while a stranger who suits them is waiting too. Of several, the one who has waited longest is chosen.
- A request keeps its place in the queue until its owner withdraws it, is given a roll or is disabled.
- The same two people are never paired twice, even after a call-off or after one has left.
- A roll's first photographer, their camera, its number and its history so far never change, and no roll is erased.

Changing partners:
- A second who is taken from the queue has to confirm, and only they can. One who is paired on asking needn't.
- A second only leaves while the roll is unposted, and with a reason. They can step out, and staff who aren't on the roll can release them. The first can release them if they're disabled, or still unconfirmed seven days after joining.
- A roll that three seconds have left never gets another, whether they stepped out or were released. It no longer counts as needing a partner.
- Someone fits a roll that needs a partner if they'll go second, have never been paired with its first, and offered a camera that accepts the film that's loaded.
- No roll waits while someone who fits is in the queue, unless its first is disabled. It takes whoever has queued longest.
- Someone who asks gets a roll that they fit ahead of any person in the queue. Of several, they get the one that has been without a partner longest.
- A roll is only marked sent to a confirmed partner whom the sender was shown, and its photographers never change after that.
- Nothing is done to a roll's journey or partner from a page that showed an earlier partner.

The journey:
- A roll goes from the first photographer to the second and then to the lab. It never goes back. The lab can check it in once the first photographer has marked it sent, and no other move skips a step.
- Checking in a roll that wasn't marked sent to the lab takes a reason.
- Only the person who holds a roll can mark it as sent on, and its history never shows a step that nobody took. While it's in the post, nobody holds it.
- Only whoever it was sent to can mark it as arrived.
- Only the lab marks a roll developed, and only once it's there.
- Whoever checks a roll in or marks it developed isn't one of its photographers.
- A roll that's developed or called off stays that way.
- A roll is never shortened past a frame that has a note.
- Once a roll is posted, only staff who aren't on it change its number of frames, and only while it's at the lab or developed.

Secrets:
- Neither photographer sees the other's notes before development, or even which frames have one. If a roll is called off, they never do.
- Nobody else ever sees a roll's notes. The lab doesn't, even after development, and nor does someone who has left the roll.
- Only its author writes, changes or erases a note, and nobody does after development.
- A postal address is shown only to its owner, and to a partner who has a roll to post to them. The partner isn't shown it until its owner has confirmed, or while they're disabled.
- Only its owner, and a first who may see it at that moment, learn that an address has changed. No email contains it.
- Only staff who aren't on a roll add or remove its scans. Its two photographers, even if they're staff, see them once it's developed, and no other customer does.

Scans:
- No scan is replaced unless the lab agreed to replace that scan.
- Correcting a roll's number of frames never loses a scan, or moves one to another frame.

Email:
- Nobody is sent older news of a roll after newer. Each person's emails about rolls reach the relay in the order that things happened, even across an outage or a restart.
- Trouble with one person's mail holds up nobody else's, and an email that's refused for good doesn't hold up later ones.

## Other rules
- A camera has one film size. One that takes two is listed twice.
- Speeds are those that film is sold in, from ISO 25 to 3200. A range includes both its ends.
- A person lists up to 20 cameras, and has one request in the queue at a time.
- A camera can't be changed or removed while it's offered in the queue. Of two that are just alike, either can be the one that's offered. A roll keeps each camera as it was when its owner joined.
- Joining takes no approval. The address form warns that anyone can join and be the stranger who sees the address, and suggests a work address or a post office box.
- Anyone who may go second needs a postal address, and can't erase it while a partner may still need it.
- When a second changes their address, each first who may see it is emailed. Their page says so beside the label, and their dialog for marking the roll sent says so and shows the label, until the roll is sent or called off, or that second leaves. The warning stays if the address is changed back, and while the second is disabled. They can still mark it sent. Saving the very same text isn't a change.
- A first who was disabled when the address changed is warned on their page once they're enabled, and isn't emailed.
- The form for asking keeps its turn and cameras from page to page, until its owner is queued or paired, signs out or reloads. A camera that they add meanwhile is ticked.
- If both would take either turn, the one who waited goes first.
- A person starts at most three rolls in seven days, so that one account can't empty the queue or collect its addresses. A roll counts once for its first, and for a second from when they join it. If it's called off, it counts only for the photographer who called it off. It always counts for a second who stepped out, and never for one who was released.
- A new roll gets the shared speed that's nearest ISO 400. The first photographer supplies the film, and until they post it they can set its name, its number of frames and any shared speed. While there's no second, that's any speed that their own camera accepts.
- The lab corrects a roll's number of frames beside its scans, to anything from 1 to the most that the film's size allows. Anything else is refused with that range. So is a number that would leave a scan past the last frame, and any number once a colleague has set a different one since the form was opened, even if it has been changed back. Saving the number that a roll already has isn't a change. The lab can't change the film's name, size or speed.
- A frame that the lab adds is like any other. A correction sends no email, adds nothing to the history, and doesn't count as the roll moving.
- A correction below a note is accepted, and the lab never learns of the note. For each person, a corrected roll runs to the lab's number, or to the last note that they may see if that's further, and their page then gives the lab's number too. They can write on any of those frames until it's developed. The lab can only scan up to its own number.
- A new second uses the first of the cameras that they offered which accepts the film.
- Enabling an account gives partners to its waiting rolls in the order that they lost theirs.
- Whoever leaves a roll isn't put back in the queue.
- Once three seconds have left a roll, its page, the lab's desk and the first's email about the third say that no partner is coming, and to call it off. A first who releases the third themselves gets no email. The dialogs for stepping out and releasing say beforehand that it won't get another.
- The first's page says when they can release an unconfirmed second. Before they mark a roll sent to a new partner, it names that partner, and says to call the roll off if it has gone to someone else.
- A photographer can write notes from when the roll reaches them until it's developed, so paper notes can be typed up after posting.
- The message that goes with a parcel, and the reason for calling a roll off or checking it in, are shown at once to both photographers and the lab. The history shows them who joined, who left, who released them and why, so a later second reads that too. Someone who was released isn't shown the reason, unless they're staff.
- Before the lab checks in a roll that wasn't marked sent to it, the page warns of that. The history then names whoever did it, and the picture of the journey has the skipped stops as "Not marked". It's otherwise an ordinary roll at the lab.
- Only a roll's holder or the lab can call it off. Staff who go second can either step out of an unposted roll or call it off.
- A page that showed a roll as needing a partner can't call it off once it has one.
- Disabling an account takes it out of the queue. Its rolls stay, for the lab to call off or check in.
- While the second photographer is disabled and the roll is unposted, its page tells the first that their partner is unavailable, and not to post it. They can release them or call it off, or mark it sent if the second had confirmed. They're emailed once each time that the account is disabled, and not when it's enabled, which brings back the usual page.
- The lab's desk flags an unfinished roll that hasn't moved for 14 days, which a change of partner doesn't restart. Searching it for "Stalled" lists those, "Needs a partner" lists the rolls that do, "No partner is coming" those that three have left, and "Roll 7" finds just that roll.
- A called-off roll keeps its scans, which no customer ever sees. The lab can see and remove them, but can't add any.
- Each refusal of a scan names the file, and says what's wrong.
- The page asks before files replace scans, once for those that are added together. The other files are added either way. A file is refused if its frame has a scan that the question didn't cover, such as a colleague's that has just arrived, or another file's from the same batch.
- A photographer is emailed when someone else pairs with them, posts them the roll, checks it in when it wasn't marked sent, develops it or calls it off. A first is also emailed when their partner confirms, leaves or changes an address that they may see, and a second when they're released. No email has a note, an address or a reason in it, and none goes to a disabled account.
- One change sends each person one email at most, and none to whoever made it. An email about several rolls, or about one that its reader has left, links to their list of rolls.
- An email that can't be sent is tried for three days from when its turn comes, and that person's later ones wait behind it. One that the relay refuses outright, with a 5xx, is dropped. If the refusal may only mean a sending limit, as a 554 may, it's tried again until a later email is waiting.
- Escape, or a click outside a dialog, asks before it drops what was typed there. Cancel doesn't ask.
