# Reviews

## 2027-01-09, of 0693d57

**Tried,** in page tests and on the built site in Chromium: requests and edits during Resume, folders
that share a name, odd pasted lines, playlists that share locations, double clicks, full storage, and
Undo in a tab that was frozen or left and come back to. The three rules and the filling of the queue
held on the screen in 1,000 queues from drawn outlines, half of them with a request, and so did a
request's coming first. With up to 20,000 tracks, no step took over two seconds, though at 600
minutes Gets a turn was sometimes still working after 25.

Below, each lettered track lasts 4:00 and has no artist, unless it says otherwise.

### Bugs

**1. One request puts a resuming album out of order for good.**

- Input: the top folder is in order with Resume on, and holds a to f. At 12 minutes, ask for b, and
  then only press Heard it.
- Right: after bac and def, the album goes round in order again, as abc, def, abc, def. The request
  is over, and the page tells her that Resume begins "where earlier queues left off".
- Seen: bac, def, and then **bcd, abc, efa, def** over and over, still so at the 70th queue. From
  def it jumps over a, b and c come two days running, and d is skipped after abc. With a to l and a
  request for c, it's cab, def, ghi, jkl, cde, abc, fgh, ijk, lab, def.
- Each step keeps to the letter of "the one that was heard first", so mending it may change that
  rule. But it's the fault that the owner once reported as "Resume loses its place".

**2. A double click on Delete also deletes the folder that held the track.**

- Input: in the sample, open Pop, select Waterloo, and double-click Delete. The window was 1300
  pixels wide.
- Right: only Waterloo goes, since she never selected Pop.
- Seen: Waterloo goes, and then Pop with its nine other tracks, with no question. There's a toast for
  each, and two Undos bring them back, but not after a reload.

**3. Resume loses its place if another folder has the same name.**

- Input: this outline, at 30 minutes. Hear News with ab, cd and ef, so that the screen has gh. Then
  rename the second Hits to "Hits 2". Or instead, add a track under `long` with Edit as text.

      All [in order]
        Hits [in order]
          long 50:00
        News 20:00
        Hits [in order, resuming]
          a 5:00
          b 5:00
          W [unbroken]
            v 12:30
            w 12:30
          c 5:00
          d 5:00
          e 5:00
          f 5:00
          g 5:00
          h 5:00

- Right: gh, ab, cd, ef, which is what comes if the first folder is called "Other". README.md says
  that the page knows a folder again after it's renamed, and after Edit as text.
- Seen: either way, the queue changes to cd, and the album goes on **cd, gh, ab, ef,** cd, gh, ab, ef.

**4. With "The artist comes first", a title that has a dash gives half of itself to the artist.**

- Input: paste `Kiss - Single Version - Prince - 3:46`. Then paste
  `Prince - Kiss - Single Version - 3:46` with The artist comes first.
- Right: both are "Kiss - Single Version" by Prince, and it plays once. The artist comes first, and a
  playlist's entry is read that way. It's not among README.md's limits of pasting.
- Seen: the second is "Single Version" by "Prince - Kiss", and one queue has both. Likewise
  `The Beatles, Hello, Goodbye, 3:27` is "Goodbye" by "The Beatles, Hello". Only the preview shows it.

**5. Hearing a copy from before a track was renamed doesn't always end its request.**

- Input: a to f in order, at 12 minutes. Copy abc, rename b to z, and then ask for z. Press Heard it,
  and choose the copied one.
- Right: nothing is asked for. README.md says that a request ends with "a copy made before you
  renamed it, unless another row still has the old name".
- Seen: z is still asked for, and opens the next queue, zac.

### For the owner to decide

These are known gaps, or could be meant, but each could hurt a listener.

- **An Alternate folder holds up a resuming album.** With a, b, c, an Alternate of eight tracks, and
  d, e, f, at 12 minutes, the Alternate's first three are the whole queue six days running. Its other
  five never play.
- **A renamed track counts as never heard,** so mending a typo moves Resume. With a to l at 12
  minutes, hear six queues and rename b to z. The queue changes from ghi to zcd, and goes on ghi,
  jkl, azc, efg, def, hij.
- **Playlists from two folders can share a relative location.** Open A.m3u, with SOS by ABBA at
  `01.mp3`, and B.m3u, with Kiss by Prince at `01.mp3`. Both rows become SOS by ABBA, with no warning.
- **A wrong guess at columns lets a movement out of its work.** Beside an unbroken Suite with Gigue by
  Bach, `Gigue;Bach;Suites;1:31` plays as well. `Hello, Goodbye - 3:27` is "Hello" by "Goodbye", and
  `Total time: 45:12` is a track.
- **Two different tracks with one name, outside any work, count as one.** Of `Interlude 1:00` and
  `Interlude 2:00` in an in-order folder, the second never plays. It shows 0%, but has no mark.
- **A double click on Heard it counts two queues,** the second of which she never saw.
