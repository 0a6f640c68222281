# Playlists Inside Playlists

This web page deals a music queue for your commute. You nest tracks in folders and give each folder
its own way of playing, so a symphony can sit in a shuffle without being scattered among the pop
songs. The page plans the queue and doesn't play sound. Everything stays in your browser.

Every queue keeps three rules:

1. A *work,* which is a folder that you mark as unbroken, appears whole and in order, or not at all.
2. No track occurs twice, even if you've filed it in two places.
3. The queue never runs past the length of your commute.

## Deal a first queue

The page is written in Stet. Run `stet run --watch` in this folder, and open http://127.0.0.1:8080.

1. The page opens on a sample. Press **Start your own** to clear it.
2. Press **Paste tracks,** and paste this. It has an unbroken work, and it files Kiss twice.

   ```
   Cello Suite No. 1 [unbroken]
     Prelude - Bach - 2:31
     Allemande - Bach - 4:38
   Pop [shuffle]
     Heroes - David Bowie - 6:11
     Kiss - Prince - 3:46
     Dreams - Fleetwood Mac - 4:17
   Favorites [shuffle]
     Kiss - Prince - 3:46
     Waterloo - ABBA - 2:46
   ```

3. Press **Add 7 tracks and 3 folders.**
4. Type 25 after **My commute is,** and press Enter.

This queue comes, with the time at which each track starts. The suite is in one piece, Kiss plays
once, and there are 51 seconds to spare.

| Starts | Track | Artist |
|-|-|-|
| 0:00 | Heroes | David Bowie |
| 6:11 | Dreams | Fleetwood Mac |
| 10:28 | Prelude | Bach |
| 12:59 | Allemande | Bach |
| 17:37 | Kiss | Prince |
| 21:23 | Waterloo | ABBA |

Each work or single track in a queue is an *entry,* and the line under it opens to say why it was
chosen. Press **Copy** to take the queue with you. After the trip, press **Heard it, deal the
next,** which lists the queue under **Earlier.** **Reshuffle** deals again without counting the
queue as heard.

Your folders and tracks are the *outline,* in which each is a *row.* Drag rows to nest them. What's
straight inside a folder is its *child.* Select a folder to choose its way of playing:

| Way | What the folder does |
|-|-|
| In order | It plays from top to bottom, and passes over what has played or no longer fits. Music from other folders may come in between. With **Resume** on, it carries on from the last queue. |
| Shuffle | It mixes all that it holds. The folders inside keep their own ways. |
| Alternate | It takes one entry from each child, one child after another. |
| Pick | It chooses a set number of its children. A chosen folder plays in its own way. |
| Unbroken | It plays all that it holds as one entry, whatever the folders inside say. |

You can also select a track and press **Play first,** which makes a *request* for it to open the
queue. And if your tracks have *locations,* which are the paths or addresses that your player knows
them by, **Save playlist** downloads the queue for that player.

## What is proved, and what is only tested

`stet prove` checks the proofs, which hold for every input. `stet test` runs the tests, some of
which need Chromium. Below, a track or a work *can play* if it isn't empty or inside a work, and a
queue of it alone would keep the three rules.

### Proved

**The dealer,** which makes the queue (dealer.stet), keeps these for every outline, length, history,
shuffle and request:

- **The three rules hold.** Nothing comes between a work's tracks, and a work is whole or absent
  even if its tracks are filed elsewhere too.
- **The queue is filled.** It doesn't end while something that can play would still fit without
  repeating a track, unless a Pick folder has spent its picks on other children. It's empty only if
  nothing can play.
- A Pick folder never plays more of its children than it's told to.
- Each entry is a track or a work that can play, with just the tracks that are filed there.
- **A request opens the queue,** by itself or in its work, if that can play. If not, another work
  that has the track does, if one can play. That entry, and no other, is marked as asked for.
- Dealing always comes to an end.

**The outline marks a row *can't play*** (standing.stet) exactly when it has tracks, isn't inside a
work, and neither it nor anything in it can play. The dealer never takes an entry from such a row.

**Once you've copied a queue, Heard it counts no other unless you choose it** (copying.stet and
app.stet). It asks exactly when the copy's tracks differ from those on the screen. The page only
remembers a copy after the browser has written to the clipboard, or has been given a file to
download. It's only tested that the page remembers the same tracks as it gave, keeps them, and
follows the proved decision.

**A request stays with its row** through an edit, and ends then only if that row has gone
(request.stet). A heard queue ends it exactly when that queue has the track. A name that the track
has had since you asked counts too, unless another row has that name now. It's only tested that the
page makes those two decisions at every change and hearing.

**A saved playlist has the queue's entries in order** (saving.stet), and leaves out just those in
which a track has no location or shares one. So no location comes twice, and a work is whole and in
order or absent. Every other entry is on the list of what's left out. The reasons on that list, that
the page shows it and waits for your answer, and the text of the file are only tested.

**Filling in locations** from a playlist (filling.stet) changes nothing but the locations of tracks
that had none, and takes each from the same track in the playlist. It's only tested that it fills
all that it can, from the one that's nearest in length.

**Adding, copying, deleting or moving a row keeps every other row,** in its order and in its folder
(editing.stet and namesakes.stet).

- Added rows go at the end of their folder, and a copy goes just after its original. A move puts the
  row where you asked, unless that's inside itself or a track. A row that's copied, moved or deleted
  takes all that it holds with it, and the top folder stays put.
- Changing a track or a folder changes no other row, and takes effect exactly when its row still has
  what you saw there.
- **Tell them apart by their lengths,** which renames tracks that share a name, moves no row and
  changes no folder, artist or length. Which titles it changes, and that it keeps locations, are
  only tested.

All of those rest on two more proofs (outline.stet and track.stet). A folder's tracks are those in
the rows that are indented under it, from top to bottom. And two tracks are the same exactly when
their titles match and their artists match.

The proofs cover calls that return, and don't rule out a panic. That the dealer finds a winner among
what's on offer is checked each time, and an outline's shape is checked on every edit and when it's
loaded. No claim covers how pasted text is read, what the page passes to the proved functions, or
what it draws. The rules for edits don't cover **Edit as text,** which replaces the whole outline.

### Only tested

Which names match is only tested, and so is the one line that says whether a folder is unbroken
(`Row.is_work`), which the claims share with the code. So are the order of a queue and all of
Resume.

- **A slow model** (referee.tests), which shares no helper with the dealer, follows it from queue to
  queue on random outlines. It checks each way of playing, Resume, requests, the spacing of artists,
  the favoring of left-out tracks, and each entry's reason and chance.
- **A second model** (needle.tests) only knows its place, as a needle on a record does. It checks
  that a resuming folder of tracks, works and in-order folders goes round in order, whatever the
  lengths of its tracks and trips, and whatever is asked for or left unsaved. It tries Pick folders
  and tracks that are filed twice only with entries of one length, on trips too short for them all.
- **Random outlines** also check the outline's marks and figures, edits, and that neither locations
  nor what a playlist left out change a later queue. They check that a resuming folder's tracks keep
  coming round, but for those that an Alternate folder or the spacing of artists shuts out.
- **Random actions in two tabs** check the copied queue and how long a request lasts, and random
  text checks pasting and playlists. A digest (dealer.tests) pins 720 queues.
- **Examples** check the first queue above, reasons, undo, storage, what earlier versions stored, a
  playlist of 5,000 tracks, small windows and what the page draws, including the three rules.

## The rules in detail

### Dealing

A commute lasts from 1 to 600 minutes, and the queue is dealt again at every change. Only a queue
that you say you've heard counts as an earlier one.

Wherever the folders leave a choice, the dealer first tries to put three tracks between two by one
artist. For a work, only its first track's artist is kept apart from what came before. The dealer
then draws among what's left, and favors what the last 50 heard queues left out. A track that one
queue left out counts four times over, one that two did counts nine times, and so on.

**Gets a turn** shows how many of 100 trial queues had something from a row, as if each were heard
and nothing were asked for. A folder that's in fewer than 10 is marked *seldom.* The rows inside a
work are never marked *can't play,* even if the work is. Select a marked row to see why.

### Which tracks are the same

Two tracks are the same if their titles and artists match, ignoring case, spacing, invisible
characters, and whether quotes, dashes and dots are typed or typeset. Lengths don't count, since
sources differ by a second or two. Each row that has the track is a *filing* of it.

A work's track may also have a *loose* filing, outside the work. That never plays by itself, since
the work would then appear in part. For the same reason, two works that partly overlap both stay
out, and the outline flags them.

If two tracks of a work are both "Allegro", the outline flags the work and offers **Tell them apart
by their lengths.** That puts the length in the titles of just the tracks that keep the work from
playing, and of their filings that are within two seconds of them.

### Requests

**Play first** opens the queue with a track, however lately you heard it. The page names it above
the queue, where **Never mind** takes it back, and asking for another replaces it. Asking changes
nothing in the outline, the earlier queues or the copied queue.

The three rules come before a request, and the page says when they get in its way. A track of a work
brings the whole work, and so does a loose filing of it. If that work is filed twice, the track's
own filing comes first, and then the topmost. If the track or its work is too long or can't play,
the request waits, and the queue is dealt as if nothing were asked for.

The rest is dealt as usual, with artists spaced from the request. An in-order folder that holds it
begins where it would have, and passes over the track on reaching it. An Alternate folder goes on
with the next child, and a Pick folder counts its child as one of the picks.

A request follows its row when that's renamed or moved. It lasts through Reshuffle, a change of
length and a reload, and is the same in every tab. It ends when you do one of these:

- You hear a queue that has the track, from any filing. That includes a copy made under a name that
  the track has had since you asked, unless another row has that name now.
- You delete its row, or a folder that holds it.
- You replace the outline with **Edit as text.** Text that you haven't changed replaces nothing.
- You start over.

Undo takes back asking and Never mind, and brings back a request along with whatever ended it.

### Resume

These words are needed here:

- An *album* is a folder that plays in order, along with the in-order folders straight inside it,
  which are its *sides.* They resume with it. It's *plain* if it holds only tracks, works and sides.
- A *round* is one pass through a resuming folder. Once nothing more below its place can play, it
  goes on from its top. All the folders inside are part of its round, so a side doesn't start again
  before the album does.
- A track or a work has its *turn* when it plays in a heard queue, with two exceptions that follow.
- A folder's *first entry* is the first that it deals in a queue, not counting a request. Sides only
  carry on from one another, so they have none of their own. An in-order folder that's filed in a
  Shuffle, Alternate or Pick does have one.

**A resuming folder begins at whatever has waited longest for a turn,** however many queues you've
heard. What has never had one has waited longest of all, and of those the topmost comes first. Of
two that had their turns in one queue, the earlier has waited longer. But if all of the folder that
can play had its last turn in one queue, it begins at its top. A queue with nothing from the folder
moves nothing.

**So a plain album carries on from where it had got to, and goes round in order,** whatever the
lengths of its tracks and your trips. After a whole round in one queue, it goes on in order from its
top, wherever that queue began and whether or not a request opened it.

**A track or a work that plays early keeps its place.** It plays early in two ways:

- You ask for it. That counts in every in-order folder that has the track. If it's all that a Pick
  folder played, the children that weren't chosen are treated along with it.
- It only fills the trip. A plain album has got as far as the first thing that it passes over for
  lack of room, after its first entry, and whatever it plays after that is early. What's too long
  for the whole commute, or can't play at all, doesn't stop the album.

Either way it has been heard, so it's in Earlier and counts for a shuffle. A track that fills a trip
has had its turn in every other folder too. But in its album, its turn is still to come, even if
Resume is only turned on afterwards:

- If the album comes to a request in the queue that it opens, it has its turn there. With a to f, at
  three tracks to a trip, asking for b gives bac, def, abc.
- If a later queue would begin at it, the album skips it and begins at the one after. That happens
  once, until it plays early again, and asking for it just as it's skipped earns no second skip.
  With a to l, asking for f gives fab, cde, ghi, jkl, abc, def. With a to j at 12 minutes, where c
  and d last 6:00 and the rest 4:00, the queues are abe, cd, fgh, ija, bc, de.
- Otherwise it plays in its place, even if it comes first because what's before it has no room.

**Some things miss their turn,** and wait for the next round as if they had played:

- Whatever a folder passes over between where it began and its first entry misses it, and counts as
  coming just before that entry, in the order it was passed. In a Shuffle, Alternate or Pick on the
  way, that's whatever had no room. If a Pick or an Alternate comes to an in-order folder in which
  only what's behind its place has room, the rest is passed over.
- The children that a Pick folder didn't choose miss it, if that Pick played. They count as coming
  with its first entry. An in-order folder among them keeps its own place.
- The very thing that the folder began for misses it if it was never in a draw, as when an Alternate
  folder or the spacing of artists always puts something else first.

Anything else that's passed over is still waiting. Nothing is passed over on the way to a request,
so what a folder began for is still waiting if the request took or jumped its place in an Alternate
folder.

Missing a turn isn't being heard, so a shuffle still favors the track, and its reason counts that
queue as having left it out. A turn is missed only in the folder where it happened, and only if
Resume was on when the queue was dealt. The page knows that folder again after it's moved or
renamed, and by its name after **Edit as text,** so long as no other folder has the same name.

Earlier lists 50 queues, but each track's latest turn is kept until you press **Forget them** or
start over. That takes about 55 characters of the browser's storage for each track that you've
heard.

### The copied queue

The page remembers the queue that you last took with **Copy** or **Save playlist,** through edits,
Reshuffle and reloads, and in every tab. Copying an earlier queue doesn't count, and nor does a copy
that fails. While its tracks differ from those on the screen, the page says so, and **Heard it**
asks which you heard. The copied one counts as it would have when you copied it, whatever has become
of its tracks.

Hearing either queue forgets the copy, and so does starting over. Undoing those brings it back,
unless you've copied another since, for Undo never takes back a copy. If another tab hears, forgets
or replaces the copy while the question is open, your answer counts nothing, and the page says so.

### Locations, and saving a playlist

A location is one line that doesn't begin with #, and it's kept exactly but for spaces at its ends.
**Edit** sets or clears one. It belongs to its row, and not to the track's other filings. It never
affects which queue is dealt, which tracks are the same, whether the queue differs from the copied
one, or Copy's text.

**Save playlist** downloads the queue as `Queue 1.m3u8`, in UTF-8, with the artists first. A track
can't be saved if the row that it was dealt from has no location. If two tracks in the queue have
the same one, neither can. A work with such a track is left out whole. The page first lists what
would be left out, and why. You can then cancel, or save the rest of the queue that it listed,
whatever another tab does meanwhile. If nothing would remain, nothing is saved.

Only what was saved counts as copied. Once you've heard it, a shuffle, a pick and Resume go on just
as if the whole queue had been heard, in every folder where those tracks are filed. But what was
left out hasn't been heard. It isn't in Earlier, it doesn't end a request, and its reason counts
that queue as having left it out.

### Pasting tracks

Each line has a title, an artist if you like, and a length. A line that ends with a way in brackets
starts a folder. The folder holds the lines that are indented under it. If its tracks aren't
indented, it ends at the next blank line, at the next heading that isn't indented under it, or at a
line that's indented less than it is. A file that you open is read by the same rules.

A spreadsheet gives the same tracks and folders whether it's pasted with tabs or saved with commas.
The length may be in any column, and the first two names are the title and the artist. Empty columns
at the start of a line indent it, and a line of empty columns is blank. A first column of one to
three digits and a full stop, such as `2.`, is a track number, and is dropped whenever a name
follows it. So a track that really is called "2." needs a number before it, and is saved with one.

A line with no tabs between its columns is cut at each comma that has no space after it, and quotes
keep a column together. It's read as those columns if there are several and one is just a length, or
if the only one that isn't empty is a folder's heading. So is a line that ends with a comma and
can't be read otherwise, such as `,,`. Any other line, such as `Hello, Goodbye, The Beatles, 3:27`,
is read as a typed one.

### Playlists from your player

**Paste tracks** reads text as an M3U playlist if a line begins with `#EXTM3U` or `#EXTINF:`, even
after spaces. **Open playlists** takes several files in place of the text, chosen or dropped on the
button, and each becomes an in-order folder that's named after it. One Undo takes it all back.

- A track's *listing* is `#EXTINF:371,David Bowie - Heroes` and then its location. Blank lines and
  other # lines are ignored. Lines end with LF, CRLF or CR.
- The length is in seconds, up to a day's, and fractions round up.
- The artist comes before the first " - ". With **The title comes first,** it follows the last.
- A listing without a usable length, title or location is shown as unread, with its file and line. A
  file that isn't UTF-8, or has no readable listing, is named and skipped.
- A listing whose location is already in the outline, or in an earlier listing that was read, takes
  the title and artist of the first track that has it. It keeps its own length.

With **Only fill in locations,** no rows are added. Listings are renamed as above, and then each row
in the whole outline that has no location takes one from a listing of the same track. Of several, it
takes the nearest in length, and then the first.

### Editing, tabs and small windows

Changes to the outline and the queues can be undone. After **Delete,** the row's folder is shown in
its place, but can't be deleted until you select it, so a double click takes just one row.

The ⋯ menu saves the outline as a text file, which comes back the same whatever its names. The text
leaves out a count of picks or a Resume that a folder's present way doesn't use. A location ends its
track's line after two spaces, as below. One with a character that would end the line, such as a
form feed, is percent-encoded in `%<…>`.

    Heroes - David Bowie - 6:11  at <Bowie/03 Heroes.mp3>

Tabs share one outline. If another tab changes it while a dialog is open, **Edit** won't save over a
row that has changed, and **Edit as text** asks first.

However many notices stand above it, you can scroll until the queue, or Earlier, has at least half
of the window. On a phone, the whole page scrolls.

## Limits

**Resume** can lose an album's order in these ways, and the album then stays jumbled until you press
**Forget them:**

- It holds a Shuffle, Alternate or Pick, or is filed in one that's inside a resuming folder.
- It's edited, or its tracks are heard from another filing.
- One of its tracks is renamed, even to mend a typo, since that track then counts as never heard.
- Another folder has its name, and you rename it or use **Edit as text,** since the page may then
  take the other folder for it.
- Something in it is too long for some of your trips, but not for all.
- It was heard with Resume off, as on a long trip and then a short one.
- An earlier version of the page had already jumbled it, or had dropped its turns from before the
  last 50 queues.

**Dealing and hearing** have these limits:

- A row that isn't marked *can't play* may still never be dealt, as at the end of a long folder that
  plays in order, and only Gets a turn shows that.
- An Alternate folder always starts with its first child, so a long one can hold up a resuming album
  for days with the same few tracks, while its later ones never play.
- A Pick folder may never choose a side whose next track is always held back for its artist, and the
  reason that the page gives doesn't say so.
- In a shuffle that's nearly all by one artist, spacing can bring the same few other songs every
  day.
- Two different tracks with the same title and artist, outside any work, count as one, so the second
  may never play and gets no mark.
- **Tell them apart by their lengths** can let a work's track play outside it, from a loose filing
  whose length differs, even if both have the same location.
- A request isn't ended by a copy that has the track's old name, if you renamed it before you asked.
- A double click on **Heard it** counts two queues, the second of which you never saw.

**Pasting** guesses at columns, and only the preview shows a wrong guess. The rules take a misread
track for another one, so a song can then come twice, or a work's track play outside it.

- With **The artist comes first,** a title that has a dash or a comma gives part of itself to the
  artist, so `Prince - Kiss - Single Version - 3:46` is "Single Version" by "Prince - Kiss".
- A title that has a comma and no artist is cut in two, so `Hello, Goodbye - 3:27` is by "Goodbye".
- Any line with a length is a track, so `Total time: 45:12` is one, and `Suite [unbroken] 12:00`
  doesn't start a work.
- If two columns look like times, the last is the length, so `Smile,4:49,JAY-Z,4:44` is by "4:49".
- A title of up to three digits is taken for a track number when two more names follow, so
  `22,Taylor Swift,Red,3:52` is "Taylor Swift" by "Red", though `22,Taylor Swift,3:52` is "22".
- A track number is taken for the title if it has no full stop and only one name follows, as in
  `1,Dreams,4:17`, or if it has four digits, as from a spreadsheet's 1,000th line.
- Empty columns are skipped, so if the artist's is empty, the next name is taken for the artist.
- With commas, a column that begins with a space is joined to the one before it.
- With commas, a line that has no column of just a length, and fills its last column, looks like a
  typed one, so `Bach,Suite [unbroken]` is a folder called "Bach,Suite".
- Semicolons and bars don't divide columns, so `Dreams;Fleetwood Mac;Rumours;4:17` is by "Rumours".
- A track can leave its folder or work with no warning, if tabs and spaces are mixed (each indents
  by one), if track numbers are lined up on the right, or if a blank line comes between a heading
  and its unindented tracks.

**Playlists** have these:

- Locations aren't checked or adjusted, so relative ones only work from the original playlist's
  folder.
- If playlists from two folders use the same relative location, such as `01.mp3`, both tracks get
  the first one's title and artist, with no warning.
- The page can't tell if you cancel a download in the browser's own dialog, so that counts as a
  copy.

**The browser** adds these:

- Stet's pages are experimental, and this one has only been tried in Chromium.
- Undo and a dialog's unsaved text don't outlast a reload, and a browser that's killed can lose its
  last minute of saves.
- Any change that another tab makes to the outline or the queues ends Undo, even a Reshuffle.
- With some 20,000 tracks and a commute of 600 minutes, Gets a turn can take over 25 seconds.

## The code

site/src/music has the rules and their claims, with no vars or views, and the longer proofs are in
site/src/music/proofs. Start at dealer.stet. The top of resuming.stet tells how an album keeps its
place, and history.stet has what's stored of a heard queue. In site/src, library.stet,
selection.stet and outlook.stet have the page's state, views/ draws it, and the .tests files are the
page tests. `stet release` writes the site to site/dist.

The page uses Stet's look, tree_view, data_table, undo, uploads, icons, dialog, menus, tabs, toasts,
tooltips and shortcuts. It leaves extra/panes, since the two halves need no resizing and a phone
shows one at a time. It leaves extra/sortable, since tree_view does the dragging and the queue's
order is the dealer's. And it leaves combobox, since a plain select is enough to choose a folder.
