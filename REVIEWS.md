# Reviews

These have since been fixed: bugs 1 and 2 of the first review, bugs 1 to 3 of the second, and tracks
with no location crowding out the saved playlist. The rest are open.

## 2027-01-09, of 0693d57

**Tried,** in page tests and on the built site in Chromium: requests and edits during Resume, folders
that share a name, odd pasted lines, playlists that share locations, double clicks, full storage, and
Undo in a tab that was frozen or left and come back to. The three rules and the filling of the queue
held on the screen in 1,000 queues from drawn outlines, half of them with a request, and so did a
request's coming first. With up to 20,000 tracks, no step took over two seconds, though at 600
minutes Gets a turn was sometimes still working after 25.

Below, each lettered track lasts 4:00 and has no artist, unless it says otherwise.

### Bugs

**1. One request puts a resuming album out of order for good.**

- Input: the top folder is in order with Resume on, and holds a to f. At 12 minutes, ask for b, and
  then only press Heard it.
- Right: after bac and def, the album goes round in order again, as abc, def, abc, def. The request
  is over, and the page tells her that Resume begins "where earlier queues left off".
- Seen: bac, def, and then **bcd, abc, efa, def** over and over, still so at the 70th queue. From
  def it jumps over a, b and c come two days running, and d is skipped after abc. With a to l and a
  request for c, it's cab, def, ghi, jkl, cde, abc, fgh, ijk, lab, def.
- Each step keeps to the letter of "the one that was heard first", so mending it may change that
  rule. But it's the fault that the owner once reported as "Resume loses its place".

**2. A double click on Delete also deletes the folder that held the track.**

- Input: in the sample, open Pop, select Waterloo, and double-click Delete. The window was 1300
  pixels wide.
- Right: only Waterloo goes, since she never selected Pop.
- Seen: Waterloo goes, and then Pop with its nine other tracks, with no question. There's a toast for
  each, and two Undos bring them back, but not after a reload.

**3. Resume loses its place if another folder has the same name.**

- Input: this outline, at 30 minutes. Hear News with ab, cd and ef, so that the screen has gh. Then
  rename the second Hits to "Hits 2". Or instead, add a track under `long` with Edit as text.

      All [in order]
        Hits [in order]
          long 50:00
        News 20:00
        Hits [in order, resuming]
          a 5:00
          b 5:00
          W [unbroken]
            v 12:30
            w 12:30
          c 5:00
          d 5:00
          e 5:00
          f 5:00
          g 5:00
          h 5:00

- Right: gh, ab, cd, ef, which is what comes if the first folder is called "Other". README.md says
  that the page knows a folder again after it's renamed, and after Edit as text.
- Seen: either way, the queue changes to cd, and the album goes on **cd, gh, ab, ef,** cd, gh, ab, ef.

**4. With "The artist comes first", a title that has a dash gives half of itself to the artist.**

- Input: paste `Kiss - Single Version - Prince - 3:46`. Then paste
  `Prince - Kiss - Single Version - 3:46` with The artist comes first.
- Right: both are "Kiss - Single Version" by Prince, and it plays once. The artist comes first, and a
  playlist's entry is read that way. It's not among README.md's limits of pasting.
- Seen: the second is "Single Version" by "Prince - Kiss", and one queue has both. Likewise
  `The Beatles, Hello, Goodbye, 3:27` is "Goodbye" by "The Beatles, Hello". Only the preview shows it.

**5. Hearing a copy from before a track was renamed doesn't always end its request.**

- Input: a to f in order, at 12 minutes. Copy abc, rename b to z, and then ask for z. Press Heard it,
  and choose the copied one.
- Right: nothing is asked for. README.md says that a request ends with "a copy made before you
  renamed it, unless another row still has the old name".
- Seen: z is still asked for, and opens the next queue, zac.

### For the owner to decide

These are known gaps, or could be meant, but each could hurt a listener.

- **An Alternate folder holds up a resuming album.** With a, b, c, an Alternate of eight tracks, and
  d, e, f, at 12 minutes, the Alternate's first three are the whole queue six days running. Its other
  five never play.
- **A renamed track counts as never heard,** so mending a typo moves Resume. With a to l at 12
  minutes, hear six queues and rename b to z. The queue changes from ghi to zcd, and goes on ghi,
  jkl, azc, efg, def, hij.
- **Playlists from two folders can share a relative location.** Open A.m3u, with SOS by ABBA at
  `01.mp3`, and B.m3u, with Kiss by Prince at `01.mp3`. Both rows become SOS by ABBA, with no warning.
- **A wrong guess at columns lets a movement out of its work.** Beside an unbroken Suite with Gigue by
  Bach, `Gigue;Bach;Suites;1:31` plays as well. `Hello, Goodbye - 3:27` is "Hello" by "Goodbye", and
  `Total time: 45:12` is a track.
- **Two different tracks with one name, outside any work, count as one.** Of `Interlude 1:00` and
  `Interlude 2:00` in an in-order folder, the second never plays. It shows 0%, but has no mark.
- **A double click on Heard it counts two queues,** the second of which she never saw.

## 2027-01-09, a second review, of a940fe8

**Tried,** on the built site in Chromium: Resume over hundreds of queues and with a full history,
short phone screens, spreadsheets with extra columns, telling namesakes apart, and limits in
README.md that the first review didn't list. These held: 120 drags with Undo and Redo, Ctrl+Z and
Escape in dialogs, a stored library that was cut short, accents typed in two ways, and a saved
playlist with odd names opened back into its outline. With 2,000 works and 10,000 other tracks, no
step took over two seconds. I didn't try the first review's bugs again, and the code hasn't changed.

Below, each track lasts 4:00 and has no artist, unless it says otherwise.

### Bugs

**1. A long resuming folder never plays a whole stretch of its tracks.**

- Input: the top folder is in order with Resume on, and holds t1 to t500, of which t250 lasts 1:00.
  At 13 minutes, only press Heard it. Each queue has three tracks, and t250 in the spare minute.
- Right: after t148 to t150, the 51st queue begins at t151. README.md says that Resume "begins at
  whatever has waited longest", and that anything else that's passed over "keeps its claim".
- Seen: the 51st begins at t251. After t500 it plays t1 to t5, and jumps to t251 again. **t151 to
  t249 hadn't played after 400 queues,** though t251 to t500 had come round four times. Selecting
  t200 says only that the folder "takes many queues to come round to it".
- It takes no odd lengths. With 1,000 tracks of drawn lengths from 2:30 to 5:30, at 45 minutes, 127
  hadn't played after 300 queues, 95 of them in a row, and the queues had begun to repeat.

**2. Once 49 queues have been heard, a request makes a new album skip all that's before the track.**

- Input: hear 49 or more queues of the sample. With Edit as text, make the top folder a to l, in
  order with Resume on. At 12 minutes, ask for j, and then only press Heard it.
- Right: jab, cde, fgh, ijk, lab, which is what comes after 48 queues, or none. TICKET.md says that
  Resume "counts nothing as passed over on the way to it".
- Seen: jab, **kla,** cde, fgh, ijk, bcd, lab. It jumps over c to i, which she has never heard, and
  plays a again. Two trips each working day make 49 queues in five weeks.
- It happens without a request too. Take a to f, of which c lasts 6:00, after 50 queues of other
  music. Hear abd at 12 minutes, and set 14. The queue is **efa,** where case 8 of the ticket in
  4d1880b gives cde. And if she has heard 50 queues of h alone, a new album of a to l begins at i.
- This and bug 1 keep to one sentence of README.md, "it goes on after the latest queue's", which a
  test in resuming.tests pins. But they break the owner's rules, so that sentence may have to change.

**3. On a small phone, the notices push the queue out of sight, and scrolling doesn't bring it back.**

- Input: in the sample, press Copy, and ask for "Symphony No. 5: II. Andante con moto". Look at the
  queue in a window of 360 by 640 pixels.
- Right: she can read the queue that she has asked for, by scrolling if need be.
- Seen: the pane ends 13 pixels below its tabs, and shows no track. At 375 by 553 there are 21
  pixels, and at 390 by 664 there are 96. To get the room back she has to be rid of a notice, as by
  Never mind or by replacing her copy.

**4. A row with a second column that looks like a time gets the wrong length and artist.**

- Input: paste `Smile - JAY-Z - 4:49`, and then `Smile,4:49,JAY-Z,4:44`, whose album is called
  "4:44". Tabs give the same.
- Right: both are "Smile" by JAY-Z, of 4:49, or else the row is flagged. README.md says that the
  length may be in any column, and this isn't among its limits.
- Seen: the second is "Smile" by "4:49", of 4:44, and one queue has both. With a last column for the
  time it was played, `Dreams⇥Fleetwood Mac⇥4:17⇥21:35` lasts 21:35. Only the preview shows it.

### For the owner to decide

- **Tracks with no location slowly crowd out the saved playlist.** They're never heard, so they're
  favored more each day. In a shuffle of 100 where 12 have none, at 45 minutes, I saved each queue and
  heard the copy. The playlists fell from 11 tracks to about 5 by the 30th day.
- **A change in another tab ends Undo, even a Reshuffle.** Delete Pop in one tab, and press Reshuffle
  in a second. Neither can bring Pop back, though the page said "Undo brings it back".
- **Tell them apart can let a movement out of its work.** It's offered for a loose Gigue of 1:32
  beside a Suite's Gigue of 1:31, even with the same location, and then one queue has both. And when
  a work's Allegros of 5:09 and 7:22 are told apart, a loose 5:12 with the first one's location
  plays by itself too.
- **Some pasted works lose their movements, with no line listed as unread.** With numbers lined up
  on the right, movements 8 and 9 stay in the work, and 10 and 11 are shuffled loose. All are loose
  after `Suite [unbroken] 12:00`, or if a blank line comes between a heading and unindented tracks.
- **A numbered spreadsheet is misread from its 1,000th row.** `999⇥Kiss⇥Prince⇥3:46` is right, but
  `1000⇥Dreams⇥Fleetwood Mac⇥4:17` is "1000" by "Dreams", far down the preview.
- **Spacing can shut out a side for good.** A resuming album has a track by X, and then a Pick 1 of
  a side by X and a side by Y, of two tracks each. At 12 minutes, X's side was in none of 60 queues.
  The page's only reason is that the folder "picks 1 of its 2 at a time".
- **Spacing can repeat the same few songs every day.** In a shuffle of 100 by one artist and three
  by others, at 45 minutes, those three were second to fourth in each of five queues running.
