# Playlists Inside Playlists

A web page that deals a music queue for your commute. You nest tracks in folders and give each
folder its own way of playing, so a symphony can sit in a shuffle without being scattered among the
pop songs. It plans the queue and doesn't play sound. Everything stays in your browser.

It's written in Stet, whose pages are experimental. It has only been tried in Chromium.

    stet run --watch                  # serves it at http://127.0.0.1:8080
    stet prove && stet test           # the page tests need Chromium
    stet release                      # writes the site to site/dist

## Using it

1. **Paste tracks,** one to a line, as `Heroes - David Bowie - 6:11`. Commas and spreadsheet rows
   work too, and a line such as `Cello Suite [unbroken]` starts a folder. Or paste or open
   [your player's playlists](#playlists-from-your-player).
2. **Drag rows** to nest them, and select a folder to choose how it plays.
3. **Set your commute,** from 1 to 600 minutes. The queue is dealt again at every change. Open the
   line under an entry to see why it was chosen. To choose how it opens, select a track and press
   [**Play first**](#asking-for-a-track).
4. **Copy** the queue or [**Save playlist**](#saving-a-playlist) to take it with you, and press
   **Heard it, deal the next** after the trip. **Reshuffle** deals again without counting the queue
   as heard.

| Way | What the folder does |
|-|-|
| In order | Plays from top to bottom, passing over what has played or no longer fits. Music from other folders may come in between. With **Resume,** it [carries on from where it had got to](#where-resume-begins), and once nothing more below that can play, goes on from its top |
| Shuffle | Mixes all that it holds. The folders inside keep their own ways |
| Alternate | Takes one track or work from each child in turn |
| Pick | Chooses that many of its children. A chosen folder plays in its own way |
| Unbroken | Plays all that it holds as one piece, whatever the folders inside say |

The folders inside a resuming folder are part of its round, so a side doesn't start again before the
album does. A queue doesn't end while a track or work that can play would still fit, unless a Pick
folder leaves it out.

Wherever the folders leave a choice, the dealer first tries to put three tracks between two by one
artist, and then favors what the last 50 heard queues left out. A track that one queue left out
counts four times over, one that two did nine times, and so on. One that was dealt, and only
[left out of the saved playlist,](#saving-a-playlist) has had its turn. A work is spaced by the
artist of its first track.

**Gets a turn** comes from dealing 100 trial queues, as if each were heard in turn. A folder that's
in fewer than 10 is marked *seldom*, and a row in which nothing can play is marked *can't play*.
Select either to see why. Changes to the outline and the queues can be undone, and the ⋯ menu saves
the outline as a text file, which comes back the same whatever its names. The text leaves out a
count of picks or a Resume that a folder's present way doesn't use.

After **Delete,** the row's folder is shown in its place, but can't be deleted until you select it.
So a double click takes just one row.

However many notices stand above it, you can scroll until the queue, or Earlier, has at least half
of the window. On a phone, the whole page scrolls.

Tabs share one outline. If another tab changes it while a dialog is open, **Edit** won't save over a
row that has changed, and **Edit as text** asks first.

## Where Resume begins

**A plain album carries on from where it had got to, and goes round in order,** whatever the lengths
of its tracks and your trips. An album is a folder that plays in order, along with the in-order
folders straight inside it, which are its sides. It's plain if it holds only tracks, works and
sides.

It has got as far as the first track or work that it passes over for lack of room, after its first
entry in the queue. What's too long for the whole commute, or can't play at all, doesn't stop it.
Whatever it plays after that only fills the trip, and keeps its place, as
[a request](#asking-for-a-track) does:

- If the album next comes to it where a queue would begin, it begins at the one after. That happens
  once at most, until it fills a trip again. With a to j at 12 minutes, where c and d last 6:00 and
  the rest 4:00, the queues are abe, cd, fgh, ija, bc, de.
- Otherwise it plays in its place.

That holds even if Resume is only turned on afterwards. A track that fills a trip has still been
heard: it's in Earlier, and counts for a shuffle and in every other folder.

If all of a folder that can play last had its turn in one queue, it begins at its top. A plain album
goes round in order from there, wherever that queue began, and whether or not a request opened it.

Apart from those rules, a folder begins at whatever has waited longest, however many queues you've
heard. What has never had a turn has waited longest of all, and of those the topmost comes first. Of
the tracks that were last heard in the same queue, it's the one that was heard first. For this
purpose, these have had their turn in a heard queue, though they didn't play, and come up again with
the next round:

- Whatever the folder passed over between where it began and its first entry, as if heard just
  before that entry, in the order it was passed. In a Shuffle, Alternate or Pick folder that's on
  the way, that's whatever had no room.
- The children that a Pick folder inside it didn't choose, if that Pick played, as if heard with the
  Pick's first entry. An in-order folder among them keeps its own place.
- The very thing that it began for, if that was never in a draw, as when an Alternate folder or the
  spacing of artists always puts something else first.

Anything else that's passed over keeps its claim, and a queue with nothing from the folder moves
nothing.

Earlier lists 50 queues, but each track's latest turn is kept until you press **Forget them** or
start over. That takes about 55 characters of the browser's storage for each track that you've
heard. A library from when the page kept just 50 has no turns from before those.

An album's sides carry on from one another, so only the album has a first entry. An in-order folder
that's filed in a Shuffle, Alternate or Pick has its own too. If a Pick or an Alternate comes to
such a folder, and only what's behind its place has room, it passes over the rest.

Missing a turn isn't being heard: a shuffle still favors such a track, and its reason still counts
the queues that left it out. A turn is missed only in the folder where it happened, and only if
Resume was on when the queue was dealt. The page knows that folder again after it's moved or
renamed, and by its name after **Edit as text.**

In all of this, a track that was [left out of a saved playlist](#saving-a-playlist) counts as heard
where it stood in its queue.

These limits remain. An album can lose its order, and then stays jumbled until you press **Forget
them,** if:

- it holds a Shuffle, Alternate or Pick, or is filed in one that's inside a resuming folder.
- it's edited, or its tracks are heard from another filing.
- something in it is too long for some of your trips, but not for all.
- it was heard with Resume off, as on a long trip and then a short one.
- it was already jumbled before these rules.

## Asking for a track

**Play first** puts the selected track at the start of the queue, however lately you heard it. The
page names it above the queue, where **Never mind** takes it back. Asking for another replaces it,
and asking changes nothing in the outline, the earlier queues or the copied queue.

The three rules come before a request, and the page says when they get in its way:

- A track in an unbroken work brings the whole work, from its first track. So does a loose copy of
  one. If that work is filed twice, the track's own filing comes first, and then the topmost.
- If the track or its work is too long for the commute, or can't play at all, the request waits, and
  the queue is dealt as if nothing were asked for.

The rest is dealt as usual, with artists spaced from it, and **Gets a turn** takes no notice of it.

| A folder that holds it | What it does |
|-|-|
| In order | Begins where it would have, and passes over the track on reaching it |
| Alternate | Counts it as its child's turn, so the next child follows |
| Pick | Counts its child as one of the picks |

**A request doesn't change a resuming album's order.** The album carries on from where it had got
to, and the track keeps its place until the album next comes to it:

- If that's in the request's own queue, the track has its turn there. With a to f, asking for b
  gives bac, def, abc.
- If it's where a later queue would begin, the album begins at the one after. That happens just
  once. With a to l, asking for f gives fab, cde, ghi, jkl, abc, def. Asking for it again just
  then earns no second skip.
- Otherwise it plays in its place.

That holds in every folder that plays in order and has the track, even if its Resume is only turned
on afterwards. If the request is all that a Pick folder played, the children that it didn't choose
are treated along with it. An album that a request put out of order before this rule stays so until
you press **Forget them.**

Nothing counts as passed over on the way to a request. So what a folder began for keeps its claim if
the request took or jumped its turn in an Alternate folder. A folder's *first entry* is then the
first that it deals after the request, and what it passes over on the way to that has had its turn
as usual.

The request belongs to the row, and follows it when it's renamed or moved. It lasts through
Reshuffle, a change of length and a reload, and is the same in every tab. It ends when you:

- hear a queue that has the track, from any of its filings. That includes a copy made before you
  renamed it, unless another row still has the old name. It doesn't include a saved playlist that
  left the track out.
- delete its row, or a folder that holds it.
- replace the outline with **Edit as text.** Text that you haven't changed replaces nothing.
- start over.

Undo takes back asking and Never mind, and brings back a request along with whatever ended it.

## The copied queue

The page remembers the queue that you last took with **Copy** or **Save playlist,** through edits,
Reshuffle and reloads, and in every tab. Copying an earlier queue doesn't count, and nor does a copy
that fails. While its tracks differ from those on the screen, the page says so, and **Heard it**
asks which you heard. The copied one counts as it would have when you copied it, whatever has become
of its tracks.

Hearing either queue forgets the copy, and so does starting over. Undoing those brings it back,
unless you've copied another since, for Undo never takes back a copy. If another tab hears, forgets
or replaces the copy while the question is open, your answer counts nothing, and the page says so.

## Locations

A track may have a location, which is the path or address that your player knows it by. It's one
line that doesn't begin with #, and is kept exactly but for spaces at its ends. **Locations aren't
checked or adjusted, so relative ones only work from the original playlist's folder.** They never
affect which queue is dealt, which tracks are the same, whether the queue differs from the copied
one, or Copy's text.

**Edit** sets or clears one. In the outline's text it ends its track's line, after two spaces:

    Heroes - David Bowie - 6:11  at <Bowie/03 Heroes.mp3>

One with a character that would end a line there, such as a form feed, is percent-encoded in `%<…>`.

## Playlists from your player

**Paste tracks** reads text as an M3U playlist if a line begins with `#EXTM3U` or `#EXTINF:`, even
after spaces. **Open playlists** takes several files in place of the text, chosen or dropped on the
button, and each becomes an in-order folder that's named after it. One Undo takes it all back.

- An entry is `#EXTINF:371,David Bowie - Heroes` and then its location. Blank lines and other #
  lines are ignored. Lines end with LF, CRLF or CR.
- The length is in seconds, up to a day's, and fractions round up.
- The artist comes before the first " - ". With **The title comes first,** it follows the last.
- An entry without a usable length, title or location is listed as unread, with its file and line.
  A file that isn't UTF-8, or has no readable entry, is named and skipped.
- An entry whose location is already in the outline, or in an earlier entry that was read, takes the
  title and artist of the first track that has it. It keeps its own length.

With **Only fill in locations,** no rows are added. Each track in the whole outline that has no
location takes that of the entry that's the same track: of several, the nearest in length, and then
the first. Entries are renamed as above before they're matched.

## Saving a playlist

**Save playlist** downloads the queue as `Queue 1.m3u8`, in UTF-8, with the artists first. A track
can't be saved if the row that it was dealt from has no location, or if another track in the queue
has the same one, in which case neither is. An unbroken work with such a track is left out whole.
The page first lists what would be left out, and why, and you cancel or save the rest of the queue
that it listed, whatever another tab does meanwhile. If nothing would remain, nothing is saved.

Only what was saved counts as copied. Once you've heard it, what was left out has had its turn: a
shuffle, a pick and Resume go on just as if the whole queue had been heard, in every folder where
those tracks are filed. But it hasn't been heard, so it isn't in Earlier, it doesn't end a request,
and its reason counts that queue as having left it out. The page can't tell if you cancel the
download in the browser's own dialog, so that still counts as a copy.

## Pasting a table

A spreadsheet gives the same tracks and folders whether it's pasted with tabs or saved with commas,
within the limits below. In a row, the length may be in any column, and the first two names are the
title and the artist. A file that you open is read by the same rules.

**Commas.** A line with no tabs between its columns is cut at each comma that has no space after it.
If that gives several columns, and one is just a length, or the only one that isn't empty is a
folder's heading, the line is a row, and is read as those columns would be with tabs between them.
So is a line that ends with a comma and can't be read otherwise, which makes `,,` a blank line.
Quotes keep a column together. Any other line, such as `Hello, Goodbye, The Beatles, 3:27`, is read
as a typed one.

**Track numbers.** A row's first column of one to three digits and a full stop, such as `2.`, is a
track number, and is dropped whenever a name follows it. So a track that really is called "2." needs
a number before it, and is saved with one.

**Where a folder ends.** A folder holds the lines that are indented under it, and empty columns at
the start of a row indent it. If its tracks aren't indented, it ends at the next blank line or blank
row, at the next heading that isn't indented under it, or at a line that's indented less than it is.

These limits remain:

- A title of digits alone, up to three, is taken for a track number when two more names follow. So
  `22,Taylor Swift,3:52` is "22", but `22,Taylor Swift,Red,3:52` is "Taylor Swift" by "Red". And
  `1,Dreams,4:17` is "1" by "Dreams".
- Empty columns are skipped, so if a row's artist is empty, the next name is taken for the artist.
- With commas, a column that begins with a space is joined to the one before it.
- With commas, a row that has no column of just a length, and fills its last column, looks like a
  typed line. So `Bach,Suite [unbroken]` is a folder called "Bach,Suite".
- Semicolons and bars don't divide a row into columns, so in `Dreams;Fleetwood Mac;Rumours;4:17` the
  artist is "Rumours".
- A line with a length is a track, so `Suite [unbroken] 12:00` doesn't start a work.
- Each tab or space indents by one, so a line can leave its folder if the two are mixed, or if track
  numbers are lined up on the right.

## The rules

A track or an unbroken work *can play* if it isn't empty or inside a work, and a queue of it alone
would keep the first three rules below.

### What's proved

**Of the dealer** (`deal` in dealer.stet), for every outline, length, history, shuffle and request:

- **An unbroken work appears whole and in order, with nothing in between, or none of its tracks
  appears.** That holds even if its tracks are filed elsewhere too.
- **No track occurs twice in a queue,** however often it's filed.
- **The queue never runs past the length that it's dealt for.**
- **The queue is filled.** It doesn't end while something that can play would still fit without
  repeating a track, unless a Pick folder has spent its picks on other children. It's empty only if
  nothing can play.
- A Pick folder never plays more of its children than it's told to.
- Each entry is a track or a work that can play, with just the tracks that are filed there.
- **A track that you ask for opens the queue,** by itself or in its work, if that can play. If not,
  another work that has the track does, if one can play. That entry, and no other, is marked as
  asked for. The order of the rest is only tested.
- Dealing always comes to an end.

**Of the mark *can't play*** (`standings` in standing.stet):

- A row has it exactly when it has tracks, isn't inside a work, and neither it nor anything in it
  can play. So the rows inside a work never have it, even if the work does.
- The dealer never takes an entry from a row that has it.

**Of the copied queue** (copying.stet and app.stet):

- Once you've copied a queue, **Heard it** counts no other unless you choose it. It asks exactly
  when the copy's tracks differ from those on the screen. The decision is proved, but that the page
  keeps the copy and follows that decision is only tested.
- The page only remembers a copy after the browser has written to the clipboard, or has been given
  a file to download. That it remembers the same tracks as it gave is only tested.

**Of a request** (request.stet):

- When the outline is edited, the request stays with its row, and ends only if that row has gone.
- A heard queue ends it exactly when that queue has the track. A name that the track has had since
  you asked for it counts too, unless another row has that name now.
- Both decisions are proved, but that the page makes them at every change and hearing is only tested.

**Of the tracks that are chosen for a playlist** (`sort_out` in saving.stet):

- **They're the queue's entries, in order, leaving out just those in which a track has no location
  or shares one. No location comes twice.**
- **An unbroken work is among them whole and in order, or not at all.**
- Every other entry of the queue is on the list of what's left out, and if that's empty, nothing is
  missing. The reasons on that list, that the page shows it and waits for your answer, and the text
  of the file are only tested.

**Of filling in locations** (filling.stet):

- It changes nothing but the locations of tracks that had none, and takes each from an entry that's
  the same track. That it fills all that it can, from the nearest entry, is only tested.

**Of edits** (editing.stet and namesakes.stet):

- **Adding, copying, deleting or moving keeps every other row, in its order and in its folder.**
- Added rows go at the end of their folder, and a copy goes just after its original, with all that
  it holds. A move puts the row where it was asked for, with all that it holds, unless that's inside
  itself or a track. A deleted row goes with all that it holds. The top folder stays put.
- Changing a track or a folder changes no other row, and takes effect exactly when its row still has
  what you saw there.
- **Tell them apart by their lengths** moves no row, and changes no folder, artist or length. Which
  titles it changes is only tested. It keeps locations too, but no claim or test checks that.

**Of what those rest on** (outline.stet and track.stet):

- A folder's tracks are those in the rows that are indented under it, from top to bottom.
- Two tracks are the same exactly when their titles match and their artists match.

### Where the proofs stop

- They cover calls that return, and don't rule out a panic. That the draw finds a winner among
  what's on offer is checked on every draw. An outline's shape is checked on every edit and when
  it's loaded.
- Which names match, whatever their case, spacing and punctuation, is only tested. So is the one
  line that says whether a folder is unbroken (`Row.is_work`), which the claims share with the code.
- A row that isn't marked *can't play* may still never be dealt, as at the end of a long folder that
  plays in order. Only the forecast shows that.
- **Edit as text** replaces the whole outline, so the rules for edits don't cover it.
- No claim covers how pasted text is read. If a title or an artist is misread, the rules take it for
  another track, so a song can come twice, or a movement play outside its work.
- No claim covers what the page passes to these functions, such as which row to delete, or what it
  draws.

### What's only tested

- **Against a slow model,** on drawn, nested outlines with a history (referee.tests): the order of
  each way of playing, Resume with its missed turns, whole rounds, tracks that fill a trip and
  unsaved tracks from queue to queue, the spacing of artists, the favoring of left-out tracks, each
  entry's reason and chance, and how a request bears on those. The model works on plain trees, and
  shares no helper with the dealer. The forecast's counts, the marks, the edits and the three rules
  are compared with such trees too, and so are deals with and without locations.
- **Against a digest** (dealer.tests): the entries and missed turns of 720 drawn queues with nothing
  asked for, so that they only change when a rule does.
- **Against a needle** that only knows its place and what has played early (needle.tests,
  resuming.tests and opening.tests): that a plain album carries on from where it had got to,
  whatever the lengths of its tracks and trips, with sides, works, requests, unsaved tracks and
  other music around it, and beyond 50 queues. Requests are also tried on albums with Pick folders,
  if the entries are of one length and no trip holds them all. After a renaming an album can skip
  and repeat, as REVIEWS.md shows.
- **On drawn albums** (resuming.tests): that every track of a plain album keeps coming round. It's
  also tested that a track or a work that never gets room doesn't keep the others from coming round.
  That leaves out the tracks in an Alternate folder, which always starts with its first child, and a
  side that a Pick never chooses because its next track is always held back for its artist.
- **On drawn outlines** (saving.tests): that what a playlist left out changes no later queue.
- **On drawn deeds in two tabs:** when the copied queue is remembered, asked about and counted, and
  how long a request lasts.
- **On drawn text:** reading what's pasted, saving as text with locations, reading and writing
  playlists, and which names match.
- **On examples:** the wording of the reasons, why a row is said to get few turns, undo, storage,
  two tabs at once, the names that entries take from the outline, a playlist of 5,000 entries, that
  asking for a track changes nothing else that's stored, pressing Delete twice, a phone's width,
  scrolling in small windows, and what the page draws. The three rules are also read back from the
  page, for a few drawn outlines.

## Decisions where the brief was silent

- **Two tracks are the same if their title and artist match,** ignoring case, spacing, invisible
  characters, and whether quotes, dashes and dots are typed or typeset. Lengths don't count, since
  sources differ by a second or two. If two movements are both "Allegro", the outline flags their
  work and offers to tell them apart. That puts the length in the titles of just the tracks that
  keep the work from playing, and of their copies, which are the filings within two seconds of them.
- **A loose copy of a movement never plays by itself,** since its work would then appear in part.
- **Two unbroken works that partly overlap both stay out,** since playing one would play part of the
  other. The outline flags them.
- **A work is spaced by its first artist.** Only its first track's artist is kept apart from what
  came before.
- **Columns are guessed,** within the limits under [Pasting a table](#pasting-a-table). A wrong
  guess makes a copy look like another track, so a song can then come twice, or a movement play
  outside its work. Only the preview shows it.
- **A location belongs to its row.** If a track is filed twice and dealt from the row that has none,
  it can't be saved. Filling in gives every such row one.
- **Only a queue that you say you've heard** counts as an earlier one.
- **Undo and a dialog's unsaved text don't outlast a reload,** and a browser that's killed can lose
  its last minute of saves.

## The code

site/src/music has the rules and their claims, with no vars or views, and the longer proofs are in
site/src/music/proofs. library.stet, selection.stet and outlook.stet have the page's state, and
site/src/views draws it. The page tests are in site/src.

It uses Stet's look, tree_view, data_table, undo, uploads, icons, dialog, menus, tabs, toasts,
tooltips and shortcuts. It leaves extra/panes, since the two halves need no resizing and a phone
shows one at a time; extra/sortable, since tree_view does the dragging and the queue's order is the
dealer's; and combobox, since a plain select is enough to choose a folder.
