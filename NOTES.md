# Notes

## Rules that must always hold
Who may see and do what:
- A **visitor** can only read the welcome page, join and sign in.
- A **photographer** is anyone who is signed in. They keep their own cameras and postal address, ask for a partner, and see only the rolls that they're on. Whoever has left a roll is like anyone else who isn't on it.
- The **lab** sees the queue and where every roll is, and can call off any unfinished roll.
- Only staff who aren't on a roll do the lab's other work on it: releasing its second, checking it in, adding or removing its scans, correcting its number of frames and marking it developed. Staff who are on it are otherwise just its photographers.

Pairing:
- A roll starts with two different people, one willing to go first and one willing to go second. Its film has a size and a speed that both cameras accept, or the first's while it has no second.
- Nobody is paired unless they asked, or given a turn or a camera that they didn't offer. A request gets one roll, and keeps its place in the queue until then, unless its owner withdraws it or is disabled.
- Nobody waits while a stranger who suits them is waiting too. Of several, the one who has waited longest is chosen.
- The same two people are never paired twice, even after a call-off or after one has left.
- A roll's first, their camera, its number and its history so far never change, and no roll is erased.

Changing partners:
- A second who is taken from the queue has to confirm, and only they can. One who is paired on asking needn't.
- A second only leaves while the roll is unposted, and with a reason. They can step out, or the lab can release them. The first can release them if they're disabled, or still unconfirmed seven days after joining.
- A roll that loses its second needs a partner, unless three have left it, whether they stepped out or were released. It then never gets another.
- Someone fits a roll that needs a partner if they'll go second, have never been paired with its first, and offered a camera that accepts the film that's loaded.
- No roll waits while someone who fits is in the queue, unless its first is disabled. It takes whoever has queued longest.
- Someone who asks gets a roll that they fit ahead of any person in the queue. Of several, they get the one that has been without a partner longest.
- A roll is only marked sent to a confirmed second, and its photographers never change after that.
- Nothing is done to a roll's journey or partner from a page that showed an earlier partner, or none when it now has one.

The journey:
- A roll goes from the first to the second and then to the lab, and never goes back. The lab can check it in once the first has marked it sent, with a reason if the second hasn't. No other move skips a step.
- Only the person who holds a roll can mark it as sent on, and only whoever it was sent to can mark it as arrived. While it's in the post, nobody holds it. Its history never shows a step that nobody took.
- A roll is only marked developed once it's at the lab. One that's developed or called off stays that way.

Frames and scans:
- A roll is never shortened past a frame that has a note, for those who may see that note.
- Once a roll is posted, only its number of frames can change, and only while it's at the lab or developed. That never loses a scan, or moves one to another frame.
- No scan is replaced unless the lab agreed to replace that scan.

Secrets:
- Neither photographer sees the other's notes before development, or even which frames have one. If a roll is called off, they never do. Nobody else ever sees them, not even the lab.
- Only its author writes, changes or erases a note, and nobody does once the roll is developed or called off.
- A postal address is shown only to its owner, and to a first who has a roll to post to them. That first isn't shown it until its owner has confirmed, or while they're disabled.
- Only its owner, and a first who may see it at that moment, learn that an address has changed. No email contains it.
- Staff who aren't on a roll see its scans. Its two photographers, even if they're staff, see them once it's developed, and no other customer does.

Email:
- Each person's emails about rolls reach the relay in the order that things happened, even across an outage or a restart.
- Trouble with one person's mail holds up nobody else's, and an email that's refused for good doesn't hold up later ones.

## Other rules
Cameras and asking:
- A person lists up to 20 cameras. Each has one film size, and a range of the speeds that film is sold in, from ISO 25 to 3200. A range includes both its ends.
- A person has one request in the queue at a time. A camera can't be changed or removed while it's offered there. Of two that are just alike, either can be the one that's offered. A roll keeps each camera as it was when its owner joined.
- The form for asking keeps its turn and cameras from page to page, until its owner is queued or paired, signs out or reloads. A camera that they add meanwhile is ticked.
- If both would take either turn, the one who waited goes first.
- A person starts at most three rolls in seven days. A roll counts once for its first, and for a second from when they join it. If it's called off, it counts only for the photographer who called it off. It always counts for a second who stepped out, and never for one who was released.

Addresses:
- Anyone who may go second needs a postal address, and can't erase it while a partner may still need it. The form warns that a stranger will see it, and suggests a work address or a post office box.
- When a second changes their address, each first who may see it is warned beside the label, and in their dialog for marking the roll sent, which then shows the label too. The warning lasts until the roll is sent or called off, or that second leaves, even if the address is changed back or the second is disabled. Saving the very same text isn't a change.
- A first who was disabled when the address changed is warned on their page once they're enabled, and isn't emailed.

Seconds:
- A roll keeps its number, film and notes when its second leaves, and whoever leaves isn't put back in the queue. A new second uses the first of the cameras that they offered which accepts the film.
- The first's page says when they can release an unconfirmed second. Before they mark a roll sent to a new partner, it names that partner, and says to call the roll off if it has gone to someone else.
- The dialogs for stepping out and releasing say if the roll won't get another second. Its page, the lab's desk and the first's email then say that no partner is coming, and to call it off. A roll that had lost three before there was a limit keeps any second that it has.

Disabled accounts:
- A disabled account's rolls stay, for the lab to call off or check in. Enabling it gives partners to its waiting rolls, in the order that they lost theirs.
- While an unposted roll's second is disabled, its page tells the first that their partner is unavailable, and not to post it. They can release them or call it off, or mark it sent if the second had confirmed.

The journey:
- Only a roll's holder or the lab can call it off, and they have to say why.
- The message that goes with a parcel, and the reason for calling a roll off or checking it in, are shown at once to both photographers and the lab. The history shows them who joined, who left, who released them and why, so a later second reads that too.
- Before the lab checks in a roll that wasn't marked sent to it, the page warns of that. The history then names whoever did it, and the picture of the journey has the skipped stops as "Not marked".
- The lab's desk flags an unfinished roll that hasn't moved for 14 days. Neither a change of partner nor a correction counts as moving. Searching the desk for "Stalled", "Needs a partner" or "No partner is coming" lists those rolls, and "Roll 7" finds just that one.

Film, notes and scans:
- A new roll gets the shared speed that's nearest ISO 400. The first supplies the film, and until they post it they can set its name, its number of frames and any speed that the roll's cameras accept.
- A photographer can write notes from when the roll reaches them, and go on after they've posted it.
- The lab corrects a roll's number of frames beside its scans, which adds nothing to its history. A number outside 1 to the most that the film's size allows is refused with that range. So is one that would leave a scan past the last frame, and any number once a colleague has changed it since the form was opened, even if it has been changed back. Saving the number that a roll already has isn't a change.
- A correction below a note is accepted. Each photographer can still write on any frame up to their own last note, but the lab can only scan up to its number.
- Each refusal of a scan names the file, and says what's wrong.
- The page asks before files replace scans, once for those that are added together. The other files are added either way. A file is refused if its frame has a scan that the question didn't cover, such as a colleague's that has just arrived, or another file's from the same batch.
- A called-off roll keeps its scans. The lab can remove them, but can't add any.

Email:
- A photographer is emailed when someone pairs with them, posts them the roll, checks it in when it wasn't marked sent, develops it or calls it off. A first is also emailed when their partner confirms or leaves, and when the second on their unposted roll is disabled or changes an address that they may see. A second is emailed when they're released. Nothing else about a roll sends an email.
- One change sends each person one email at most, and none to whoever made it or to a disabled account. No email has a note or a reason in it. One about several rolls, or about a roll that its reader has left, links to their list of rolls.
- An email that can't be sent is tried for three days from when its turn comes, and that person's later ones wait behind it. One that the relay refuses outright, with a 5xx, is dropped. If the refusal may only mean a sending limit, as a 554 may, it's tried again until a later email is waiting.

Dialogs:
- Escape, or a click outside a dialog, asks before it drops what was typed there. Cancel doesn't ask.
