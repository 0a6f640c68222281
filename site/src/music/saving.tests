import ./dealer { deal }
import ./fixtures { outline_of }
import ./history
import ./outline_text { read_outline }
import ./pieces { Crate }
import ./trees { drawn_commutes }

fn saving_of(text: Str) -> Saving {
  sort_out(
    deal(Crate(outline_of(:in_order, read_outline(text).filings)), 3600, Waits(), 0).queue.pieces
  )
}

fn faults(saving: Saving) -> List<Text> {
  saving.omissions.map(omission => {
    "{omission.at}: {omission.faults.map(it => "{it.track.title}={it.sharer?.title else ""}").join(" ")}"
  })
}

test "a work is left out whole, and each track that's at fault is named" {
  saving = saving_of(
    "a 1:00  at <a>\nW:\n V [unbroken]\n  v 1:00\n  w 1:00  at <w>\n  x 1:00  at <b>\nb 1:00  at <b>\nc 1:00  at <B>"
  )
  expect saving.tracks.map(it => it.title) == ["a", "c"]
  expect faults(saving) == ["3: v= x=b", "7: b=x"]
  expect saving.unsaved.into_list() == [1, 2, 3, 4]
}

test "a location is only shared with what's in the queue" {
  saving = saving_of("a 1:00  at <a>\na 1:00  at <a>\nlong 2:00:00  at <a>")
  expect saving.tracks.size == 1 and saving.omissions.is_empty()
}

test "what's saved keeps the three rules, and with what isn't, it makes up the queue" (seed: Int) {
  for commute in drawn_commutes(seed, 6) {
    top = commute.top.located(seed)
    dealt = deal(Crate(top.outline()), commute.limit, Waits(commute.earlier), seed)
    (queue, saving) = (dealt.queue, sort_out(dealt.queue.pieces))
    expect top.allows(saving.tracks, commute.limit)

    copied = dealt.hearing.without(saving.unsaved)
    expect copied.tracks == saving.tracks.map(track => track.without_location())
    var keys = saving.tracks.map(track => track.key())
    for it in copied.unlisted { keys.insert(it.place, it.key) }
    expect keys == queue.keys

    for piece in queue.pieces {
      wrong = piece.tracks.filter(track => {
        track.location is none
          or queue.tracks.any(it => it != track and it.location == track.location)
      })

      listed = saving.omissions.filter(it => it.at == piece.at).flat_map(it => it.faults)
      expect listed.map(it => it.track) == wrong
      expect listed.all(it => it.sharer != it.track and it.sharer?.location == it.track.location)
      expect piece.tracks.all(track => saving.tracks.has(track) == wrong.is_empty())
    }
  }
}

test "whatever a playlist left out, later queues are dealt as if the whole queue had been heard" (
  seed: Int,
) {
  set_time_limit(120s)
  for commute in drawn_commutes(seed, 3) {
    crate = Crate(commute.top.located(seed).outline())
    var whole = copy commute.earlier, saved = copy commute.earlier
    for day in 0..6 {
      asked = if day % 2 == 0 { none } else { crate.outline.rows.last()?.id }
      dealt = deal(crate, commute.limit, Waits(saved), day, asked: asked)
      expected = deal(crate, commute.limit, Waits(whole), day, asked: asked)
      expect dealt.queue == expected.queue
      expect dealt.reasons.map(it => it.chance) == expected.reasons.map(it => it.chance)

      saving = sort_out(dealt.queue.pieces)
      history.remember(edit whole, dealt.hearing, crate.outline)
      history.remember(edit saved, dealt.hearing.without(saving.unsaved), crate.outline)
    }
  }
}
